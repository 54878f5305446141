// A plain version of the heap, which shares no code with it. It works out every offset afresh from
// the order of the blocks. It holds none of their bytes, so they can be of any size.

pub data Item { id: Int, size: Int }

// The id of room that a block has left behind in a resize.
const nobody = -1

// What takes up a buffer's room: a block, live or not, or the record of a hole in a payload.
// `group` is the size group of the block that it came from.
data Entry { item: Item, group: Int, is_hole: Bool = false }

fn Entry.block(item: Item) -> Entry { Entry { item, group: size_group(item.size) } }
fn Entry.hole(item: Item) -> Entry { Entry { ..Entry.block(item), is_hole: true } }

pub type Group {
  payload: List<Item> = [],
  buffer: List<Entry> = [],
  pub buffer_size: Int = 0,
  pub moves: Int = 0,
  pub bytes_copied: Int = 0,
  pub rebuilds: Int = 0,
}

pub fn Group.payload_size(self) -> Int { @payload.sum(item => item.size) }
pub fn Group.buffer_used(self) -> Int { @buffer.sum(entry => entry.item.size) }

pub data Spot { offset: Int, buffered_in: Int? }

pub data Fraction { numerator: u32, denominator: u32 } where denominator > 0

// Returns this fraction of `bytes`, rounded up.
pub fn Fraction.of_bytes(self, bytes: Int) -> Int {
  Int((i128(bytes) * @numerator + @denominator - 1) / @denominator)
}

// `sizes` has the live blocks, by id.
pub type Model { slack: Fraction, pub groups: List<Group>, pub sizes: Map<Int, Int> }

pub fn Model.new(slack: Fraction, group_count: Size) -> Model {
  Model { slack, groups: List.filled(group_count, Group {}), sizes: Map() }
}

pub fn Model.live_bytes(self) -> Int { @sizes.values().sum() }

pub fn Model.has_room(self, size: Int, region_size: Int) -> Bool {
  live = @live_bytes() + size
  live + @slack.of_bytes(live) <= region_size
}

pub fn Model.allows(self, span: Int) -> Bool {
  i128(span - @live_bytes()) * @slack.denominator <= i128(@live_bytes()) * @slack.numerator
}

pub fn size_group(size: Int) -> Int {
  var number = 0, limit = 1
  while size >= limit {
    number += 1
    limit *= 2
  }

  number
}

// Returns where each block lies, by id. That includes freed ones whose room hasn't been reclaimed.
pub fn Model.spots(self) -> Map<Int, Spot> {
  var spots = Map<Int, Spot>(), offset = 0
  for number, group in @groups {
    for item in group.payload {
      spots[item.id] = Spot { offset, buffered_in: none }
      offset += item.size
    }

    end = offset + group.buffer_size
    for entry in group.buffer {
      if entry.is_hole { continue }
      spots[entry.item.id] = Spot { offset, buffered_in: number }
      offset += entry.item.size
    }

    offset = end
  }

  spots
}

pub fn Model.add(edit self, id: Int, size: Int) {
  @sizes[id] = size
  item = Item { id, size }
  if not @absorb(Entry.block(item)) { @rebuild(size_group(item.size), [item]) }
}

pub fn Model.remove(edit self, id: Int) -> Bool {
  size = @sizes.swap_remove(id) else return false
  item = Item { id, size }
  own = size_group(item.size)
  if @groups[own].payload.has(item) and not @absorb(Entry.hole(item)) { @rebuild(own, []) }
  true
}

// It's then as good as new. It returns how many blocks there were.
pub fn Model.clear(edit self) -> Int {
  count = @sizes.size
  self = Model(@slack, @groups.size)
  count
}

pub fn Model.resize(edit self, id: Int, size: Int) -> Bool {
  was = Item { id, size: @sizes.get(id) else return false }
  now = Item { id, size }
  @sizes[id] = size
  if size == was.size { return true }

  keeps_group = size_group(size) == size_group(was.size)
  if keeps_group and size < was.size {
    @shrink_in_place(was, now)
  } else if not (keeps_group and @grow_in_place(was, now)) and not @move_to_buffer(was, now) {
    if @can_free_and_add(was, now) { @free_and_add(was, now) } else { @move_by_rebuild(was, now) }
  }

  true
}

// Puts other items in a block's place, in its payload or buffer.
fn Model.substitute(edit self, was: Item, items: [Item]) {
  for edit group in @groups {
    group.payload = group.payload.flat_map(item => if item == was { copy items } else { [item] })
    group.buffer = group.buffer.flat_map(entry => {
      if entry == Entry.block(was) { items.map(item => Entry { ..entry, item }) } else { [entry] }
    })
  }
}

fn Model.shrink_in_place(edit self, was: Item, now: Item) {
  own = size_group(was.size)
  cut = Item { id: nobody, size: was.size - now.size }
  @substitute(was, [now, cut])
  if @groups[own].payload.has(now) and not @absorb(Entry { item: cut, group: own, is_hole: true }) {
    @rebuild(own, [])
  }
}

// It tries every buffer, and returns false if the block can't grow into any.
fn Model.grow_in_place(edit self, was: Item, now: Item) -> Bool {
  spot = @spots()[was.id]
  growth = now.size - was.size
  for number in 0..@groups.size {
    group = @groups[number]
    handed_out = group.buffer.sum(entry => if entry.is_hole { 0 } else { entry.item.size })
    if spot.offset + was.size == @payload_end(number) + handed_out
        and group.buffer_used() + growth <= group.buffer_size {
      if spot.buffered_in is none { @groups[number].buffer_size -= growth }
      @substitute(was, [now])
      return true
    }
  }

  false
}

// It tries the move on a copy, and returns false if the buffers had no room.
fn Model.move_to_buffer(edit self, was: Item, now: Item) -> Bool {
  var moved = copy self
  moved.substitute(was, [Item { id: nobody, size: was.size }])
  if @groups[size_group(was.size)].payload.has(was) and not moved.absorb(Entry.hole(was)) {
    return false
  }

  if not moved.absorb(Entry.block(now)) { return false }
  kept = min(was.size, now.size)
  if kept > 0 { moved.groups[size_group(now.size)].count(1, kept) }
  self = moved
  true
}

// Whether a buffer can take the smaller size, before where a rebuild for the larger would start.
fn Model.can_free_and_add(self, was: Item, now: Item) -> Bool {
  (smaller, larger) = (min(was.size, now.size), max(was.size, now.size))
  smaller > 0 and any number in size_group(smaller)..@first_rebuilt(size_group(larger)) {
    group = @groups[number]
    group.buffer_used() + smaller <= group.buffer_size
      or (was.size < now.size and group.buffer.has(Entry.block(was)))
  }
}

fn Model.free_and_add(edit self, was: Item, now: Item) {
  @sizes[was.id] = was.size
  _ = @remove(was.id)
  @substitute(was, [Item { id: nobody, size: was.size }])
  @add(now.id, now.size)
  @groups[size_group(now.size)].count(1, min(was.size, now.size))
}

fn Model.move_by_rebuild(edit self, was: Item, now: Item) {
  kept = min(was.size, now.size)
  before = @spots()
  seam = @payload_end(size_group(now.size))
  payload_blocks = @groups.flat_map(group => group.payload.filter(item => @sizes.has(item.id)))
  @substitute(was, [Item { id: nobody, size: was.size }])
  if now.size == 0 {
    @groups[0].buffer.push(Entry.block(now))
    @rebuild(size_group(was.size), [])
    return
  }

  // The block is to come after the payload blocks of its new group and below, and before the rest.
  from = before[was.id]
  passed = payload_blocks.filter(item => {
    is_above = before[item.id].offset > from.offset
    from.buffered_in is none
      and item != was
      and is_above == (size_group(item.size) <= size_group(now.size))
  })

  // It first swaps places with any that are in its way, as README.md describes.
  var swapped = Map<Int, Int>(), offset = from.offset
  for item in passed {
    is_above = before[item.id].offset > from.offset
    swapped[item.id] = before[item.id].offset + if is_above { -kept } else { kept }
    offset = if is_above { seam - kept } else { seam }
  }

  @rebuild(size_group(if kept > 0 { kept } else { now.size }), [now], swapped)
  slides = Int(@spots()[now.id].offset != offset)
  copies = if from.buffered_in is not none {
    2
  } else if passed.is_empty() {
    slides
  } else {
    2 + slides
  }

  if kept > 0 { @groups[size_group(now.size)].count(copies, kept) }
}

fn Model.payload_end(self, number: Int) -> Int {
  @groups[..number].sum(group => group.payload_size() + group.buffer_size)
    + @groups[number].payload_size()
}

fn Group.count(edit self, copies: Int, size: Int) {
  @moves += copies
  @bytes_copied += copies * size
}

fn Model.absorb(edit self, entry: Entry) -> Bool {
  for edit group in @groups[entry.group..] {
    if group.buffer_used() + entry.item.size <= group.buffer_size {
      group.buffer.push(entry)
      return true
    }
  }

  false
}

fn Model.first_rebuilt(self, overflowed: Int) -> Int {
  var first = overflowed
  while @groups[first..].any(g => g.buffer.any(entry => entry.group < first)) { first -= 1 }
  first
}

// `swapped` has the offsets of any blocks that have just been passed by a resized one.
fn Model.rebuild(edit self, overflowed: Int, incoming: [Item], swapped: Map<Int, Int> = Map()) {
  first = @first_rebuilt(overflowed)
  before = @spots()
  var arrivals = List<Item>()
  for edit group in @groups[first..] {
    for entry in group.buffer {
      if not entry.is_hole { arrivals.push(entry.item) }
    }

    group.buffer = []
  }

  arrivals.extend(incoming)
  for number in first..@groups.size {
    edit group = @groups[number]
    group.payload.append(arrivals.filter(item => size_group(item.size) == number))
    group.payload.retain(item => @sizes.has(item.id))
    group.buffer_size = Int(
      i128(group.payload_size()) * @slack.numerator
        / (2 * i128(@slack.denominator) + @slack.numerator)
    )
    group.rebuilds += 1
  }

  after = @spots()
  for edit group in @groups[first..] {
    for item in copy group.payload {
      was = before.get(item.id) else continue
      copies = if was.buffered_in is not none {
        2
      } else if swapped.get(item.id) is some(offset) {
        2 + Int(after[item.id].offset != offset)
      } else {
        Int(after.get(item.id) != was)
      }

      group.count(copies, item.size)
    }
  }
}
