// Counts down the unmarked bytes before the next mark.
import ./odds { Volume }

const longest_stretch = 1 << 62

// At a very coarse rate a gap doesn't fit in an Int, but counting down an i128 takes twice as long.
// So a gap is counted in stretches, and in practice the first one is the whole of it.
pub type Countdown { stretch: Int, beyond: Volume } where stretch >= 0 and beyond >= 0

pub spec fn Countdown.remaining(self) -> Int { @stretch + @beyond }

pub inline fn Countdown.new(gap: Volume) -> Countdown {
  require gap >= 0

  claim result.remaining() == gap

  if Int.of(gap) is some(stretch) { return Countdown { stretch, beyond: 0 } }
  Countdown { stretch: longest_stretch, beyond: gap - longest_stretch }
}

// Counts off an event and returns true, unless the mark is inside it.
pub inline fn Countdown.skip(edit self, size: Size) -> Bool {
  claim result == (size <= (old self).remaining())
  claim @remaining() == (old self).remaining() - if result { size } else { 0 }

  // The usual case comes first, which saves the caller's loop a jump.
  if size <= @stretch {
    @stretch -= size
    return true
  }

  @beyond != 0 and @skip_past_stretch(size)
}

fn Countdown.skip_past_stretch(edit self, size: Size) -> Bool {
  left = @beyond + @stretch - size
  if left < 0 { return false }
  self = Countdown.new(left)
  true
}
