test "the event that holds the first byte after the gap isn't skipped" {
  var countdown = Countdown.new(10)
  expect countdown.skip(4) and countdown.skip(6) and countdown.skip(0)
  expect not countdown.skip(1)
}

test "a gap that's beyond an Int is counted to the byte" {
  var countdown = Countdown.new((i128(1) << 64) + 5)
  expect countdown.skip(3)
  for _ in 0..256 { expect countdown.skip(1 << 56) }
  expect countdown.skip(2) and not countdown.skip(1)
}
