fn expect_found(names: [Text]) {
  var labels = Labels()
  for row, name in names {
    expect labels.find(name) is none
    labels.add(name)
    expect labels.find(name) == row
  }

  expect labels.names.count() == names.size
  for row, name in names {
    expect labels.find(name) == row and labels.names.at(row) == name
  }
}

test "each label is found at its own row" (names: Set<Text>) { expect_found(names.keys()) }

fn changed_at(size: Size, at: Size) -> Text { "a".repeat(at) + "b" + "a".repeat(size - at - 1) }

test "labels that differ in any one byte are told apart" {
  size = each(1, 7, 8, 9, 31, 32, 33, 63, 64, 65, 95, 96, 97, 128, 129)
  names = List.filled_by(size, at => changed_at(size, at))
  expect_found(names)
  expect names.all(name => not is_same(name, "a".repeat(size)))
  expect Set.of(names.map(name => hash(name))).size == size
}

test "labels whose hashes collide are still found" {
  var names = List<Text>()
  for n in 0..10_000 {
    if hash("site {n}") >> 56 == 0 { names.push("site {n}") }
  }

  expect names.size > 20
  expect_found(names)
}

test "few labels of a usual kind miss both of their slots" {
  var labels = Labels()
  prefix = each("", "site ", "main;server::run;dispatch;handler_")
  for n in 0..2000 { labels.add("{prefix}{n}") }
  expect labels.index.others.size < 100
}

test "names only start with others if each label is the same" {
  var split = Labels(), joined = Labels()
  for name in ["a", "b"] { split.add(name) }
  joined.add("ab")
  expect split.names.starts_with(Labels().names) and split.names.starts_with(split.names)
  expect not split.names.starts_with(joined.names) and not joined.names.starts_with(split.names)
}
