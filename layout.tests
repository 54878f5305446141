import ./slack { Slack }

test "size groups double" {
  expect [0, 1, 2, 3, 4, 7, 8, 1023, 1024].map(size => group_of(size))
    == [0, 1, 2, 2, 3, 3, 4, 10, 11]
}

// A slack of 2/9 makes each buffer a tenth of its payload. So group 7 has 100 + 10 bytes from 0,
// group 8 has 200 + 20 from 110, and group 10 has 1000 + 100 from 330.
fn three_groups() -> Layout {
  var layout = Layout(100_000, Slack(2, 9))
  for size in [100, 200, 1000] { _ = layout.add(size) }
  layout
}

test "groups lie from small to large, each followed by its buffer" {
  layout = three_groups()
  expect [7, 8, 9, 10].map(number => layout.groups[number].start) == [0, 110, 330, 330]
  expect layout.span() == 1430 and layout.live == 1300
}

test "a new block takes the earliest buffer that has room" {
  var layout = three_groups()
  expect layout.add(10) == :buffered(7, 100)
  expect layout.add(10) == :buffered(8, 310)
  expect layout.add(11) == :buffered(10, 1330)
  expect layout.add(10) == :buffered(8, 320)
}

test "a block doesn't take a smaller group's buffer, even if that has room" {
  var layout = Layout(100_000, Slack(2, 9))
  for _ in 0..100 { _ = layout.add(100) }
  expect layout.groups[7].room() >= 128
  expect layout.add(128) is :rebuilt(rebuild, _) and rebuild.first == 8
}

test "an overflow rebuilds its own group and those above" {
  var layout = three_groups()
  _ = layout.add(10)
  before = layout.groups[7]
  expect layout.add(150) == :rebuilt(Rebuild { first: 8, old_span: 1430 }, 310)
  expect layout.groups[7] == before and layout.groups[10].start == 495
}

test "a rebuild reaches down through each buffer that it empties" {
  var layout = three_groups()
  expect layout.add(5) is :buffered(7, _)
  expect layout.add(70) is :buffered(10, _)
  expect layout.add(1000) is :rebuilt(rebuild, _) and rebuild.first == 3
}

test "a hole is recorded while a buffer has room, and then closed" {
  var layout = three_groups()
  expect layout.remove(100, :payload(7), cut: 100) is none
  expect layout.span() == 1430 and layout.groups[10].room() == 0
  expect layout.remove(200, :payload(8), cut: 200) == Rebuild { first: 7, old_span: 1430 }
  expect layout.span() == 1100
  expect layout.remove(1000, :payload(10), cut: 1000) == Rebuild { first: 10, old_span: 1100 }
  expect layout.span() == 0
}

test "a buffered block needs no more room when it's removed" {
  var layout = three_groups()
  _ = layout.add(10)
  expect layout.remove(10, :buffer(7), cut: 10) is none
  expect layout.live == 1300 and layout.groups[7].room() == 0 and layout.groups[8].room() == 20
}
