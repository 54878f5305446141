test "a freed handle doesn't find the block that takes its slot" {
  var blocks = Blocks()
  first = blocks.add(0, 10, :payload(4))
  expect blocks.remove(first)?.size == 10
  second = blocks.add(0, 20, :buffer(7))
  expect second.index == first.index
  expect not blocks.has(first) and blocks.remove(first) is none
  expect blocks.get(second)?.size == 20 and blocks.count == 1
}

test "a handle from another table never finds a vacant slot" {
  var ours = Blocks(), theirs = Blocks()
  _ = ours.remove(ours.add(0, 1, :payload(1)))
  for _ in 0..4 {
    stranger = theirs.add(0, 1, :payload(1))
    expect ours.remove(stranger) is none
    _ = theirs.remove(stranger)
  }
}

test "a slot is retired before its generation can start over" {
  var blocks = Blocks()
  _ = blocks.remove(blocks.add(0, 1, :payload(1)))
  blocks.slots[0].generation = last_generation - 2
  last = blocks.add(0, 1, :payload(1))
  expect last.index == 0 and blocks.remove(last) is not none
  expect blocks.add(0, 1, :payload(1)).index == 1 and not blocks.has(last)
}

test "a blank handle finds nothing, even in a retired slot" {
  var blocks = Blocks()
  _ = blocks.add(0, 1, :payload(1))
  blocks.slots[0].generation = each(u32(0), 1, last_generation - 1, last_generation)
  expect not blocks.has(LocalHandle.blank())
}
