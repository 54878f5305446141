// Drives a heap through its public calls, and after each one checks the rules in NOTES.md and
// compares it with the plain version.

import random
import tightheap { GroupReport, Handle, Location, Slack, TightHeap }
import ./helpers { expect_nothing }
import ./model { Fraction, Model, size_group }

type Bits = Int where 0 <= it <= 20

// A pick chooses among the live blocks, or for `free_again` and `resize_any` among all that there
// have been.
type Step =
  | store(bits: Bits, seed: u16)
  | allocate(bits: Bits, seed: u16)
  | overwrite(pick: u16, seed: u16)
  | free(pick: u16)
  | free_again(pick: u16)
  | resize(pick: u16, bits: Bits, seed: u16)
  | resize_any(pick: u16, bits: Bits, seed: u16)
  | nudge(pick: u16, change: i8)
  | fill_up(pick: u16)

// A block's id in the model is its position in `handles`.
type Trial {
  heap: TightHeap,
  model: Model,
  contents: Map<Int, List<u8>>,
  handles: List<Handle>,
  region_size: Int,
}

fn Trial.new(region_size: Size, slack: Fraction, heap_id: u64) -> Trial {
  heap = TightHeap(region_size, Slack(slack.numerator, slack.denominator), heap_id)
  model = Model(slack, heap.groups().size)
  Trial { heap, model, contents: Map(), handles: [], region_size }
}

// Spreads the seeds over all the sizes that take up to `bits` bits to write.
fn size_of(bits: Bits, seed: u16) -> Size { Int(seed) * 17 % (1 << bits) }

fn noise(size: Size, seed: u16) -> List<u8> {
  var rng = random.new(seed)
  rng.bytes(size)
}

fn Trial.pick_live(self, pick: u16) -> Int? {
  ids = @contents.keys()
  if ids.is_empty() { none } else { ids[pick % ids.size] }
}

fn Trial.add(edit self, bytes: [u8], is_stored: Bool) {
  fits = @model.has_room(bytes.size, @region_size)
  handle = (if is_stored { @heap.store(bytes) } else { @heap.allocate(bytes.size) }) catch _ {
    expect not fits
    return
  }

  expect fits and not @handles.has(handle)
  @model.add(@handles.size, bytes.size)
  @contents[@handles.size] = copy bytes
  @handles.push(handle)
}

fn Trial.free(edit self, id: Int) {
  expect @heap.free(@handles[id]) == @model.remove(id)
  _ = @contents.swap_remove(id)
}

fn Trial.resize(edit self, id: Int, size: Size) {
  growth = size - (@contents.get(id)?.size else size)
  (fits, available) = (@model.has_room(growth, @region_size), @heap.available_bytes())
  is_found = @heap.resize(@handles[id], size) catch refusal {
    expect not fits and refusal == :no_room(growth, available)
    return
  }

  expect fits and is_found == @model.resize(id, size)
  edit contents = @contents.get(id) else return
  contents.truncate(size)
  contents.grow_to(size, 0)
  edit bytes = @heap.bytes(@handles[id]) else panic("a live block is missing")
  expect bytes == contents[..]

  // Zeros would hide a later slip.
  contents = noise(size, u16.wrap(id + size))
  bytes.copy_from(contents)
}

// Returns the handles that had been given out. Ids then start again, as in a new trial.
fn Trial.clear(edit self) -> List<Handle> {
  expect @heap.clear() == @model.clear()
  @contents = Map()
  @check_against_model()
  replace(edit @handles, [])
}

fn Trial.run(edit self, step: Step) {
  groups = @heap.groups()
  locations = @handles.map(handle => @heap.location(handle))
  match step {
    :store(bits, seed) => @add(noise(size_of(bits, seed), seed), is_stored: true)
    :allocate(bits, seed) => @add(List.filled(size_of(bits, seed), u8(0)), is_stored: false)
    :overwrite(pick, seed) => if @pick_live(pick) is some(id) {
      edit bytes = @heap.bytes(@handles[id]) else panic("a live block is missing")
      bytes.copy_from(noise(bytes.size, seed))
      @contents[id] = noise(bytes.size, seed)
    }
    :free(pick) => if @pick_live(pick) is some(id) { @free(id) }
    :free_again(pick) => if not @handles.is_empty() { @free(pick % @handles.size) }
    :resize(pick, bits, seed) => if @pick_live(pick) is some(id) {
      @resize(id, size_of(bits, seed))
    }
    :resize_any(pick, bits, seed) => if not @handles.is_empty() {
      @resize(pick % @handles.size, size_of(bits, seed))
    }
    :nudge(pick, change) => if @pick_live(pick) is some(id) {
      @resize(id, max(0, @contents[id].size + change))
    }
    :fill_up(pick) => if @pick_live(pick) is some(id) {
      @resize(id, @contents[id].size + @heap.available_bytes())
    }
  }

  @check_packing()
  @check_earlier_groups(groups, locations)
  @check_against_model()
}

// The span is tight, and the blocks lie apart inside it, each where its size allows.
fn Trial.check_packing(self) {
  expect @model.allows(@heap.span())
  groups = @heap.groups()
  var end = 0
  for at in @handles.filter_map(h => @heap.location(h)).sorted_by(at => (at.offset, at.size)) {
    expect at.offset >= end and at.group == size_group(at.size)
    end = at.offset + at.size
    holder = groups[at.buffered_in else at.group]
    buffer_start = holder.start + holder.payload_size
    if at.buffered_in is some(number) {
      expect number >= at.group
      expect buffer_start <= at.offset and end <= buffer_start + holder.buffer_size
    } else {
      expect holder.start <= at.offset and end <= buffer_start
    }
  }

  expect end <= @heap.span()
}

// No block of a group that wasn't rebuilt has moved, unless it was resized. After a rebuild, those
// groups are as they were, but for a resized block's own move.
fn Trial.check_earlier_groups(self, groups: [GroupReport], locations: [Location?]) {
  now = @heap.groups()
  var first = now.size
  while first > 0 and now[first - 1].counts.rebuilds > groups[first - 1].counts.rebuilds {
    first -= 1
  }

  var expected = copy groups[..first]
  for id, location in locations {
    was = location else continue
    at = @heap.location(@handles[id]) else continue
    if was.size == at.size {
      if at.group < first { expect was == at }
    } else if at.size > 0 and at.group < first <= was.group {
      note_cropped_into(edit expected, at)
    } else if was.size > 0 and was.group < first <= at.group {
      note_grown_out_of(edit expected, was)
    }
  }

  if first < now.size { expect now[..first] == expected }
}

// A block that's cropped out of the rebuilt groups enters an earlier buffer, with one move.
fn note_cropped_into(edit earlier: [GroupReport], at: Location) {
  edit own = earlier[at.group]
  own.live_bytes += at.size
  own.counts.moves += 1
  own.counts.bytes_copied += at.size
  earlier[at.buffered_in else at.group].buffer_used += at.size
}

// A block that grows into the rebuilt groups leaves an earlier one. If it was in a payload, the
// earliest buffer with room records its hole.
fn note_grown_out_of(edit earlier: [GroupReport], was: Location) {
  earlier[was.group].live_bytes -= was.size
  if was.buffered_in is not none { return }
  edit holder = earlier[was.group..].first_where(group => {
    group.buffer_used + was.size <= group.buffer_size
  }) else panic("no earlier buffer had room for the hole")

  holder.buffer_used += was.size
}

fn Trial.check_against_model(self) {
  expect @heap.live_bytes() == @model.live_bytes() and @heap.block_count() == @contents.size
  spots = @model.spots()
  for id, handle in @handles {
    if @contents.get(id) is some(bytes) {
      expect @heap.bytes(handle) == bytes[..]
      expect @heap.location(handle) is some(at)
        and spots.get(id) is some(spot)
        and at.offset == spot.offset
        and at.buffered_in == spot.buffered_in
    } else {
      expect @heap.bytes(handle) is none and @heap.location(handle) is none
    }
  }

  for number, group in @heap.groups() {
    plain = @model.groups[number]
    expect (group.payload_size, group.buffer_size, group.buffer_used)
      == (plain.payload_size(), plain.buffer_size, plain.buffer_used())
    expect (group.counts.moves, group.counts.bytes_copied, group.counts.rebuilds)
      == (plain.moves, plain.bytes_copied, plain.rebuilds)
  }
}

test "any calls keep the rules" (region_size: u16, percent: u8, heap_id: u64, steps: List<Step>) {
  var trial = Trial(region_size, Fraction { numerator: percent, denominator: 100 }, heap_id)
  for step in steps { trial.run(step) }
}

type LargerRegion = Int where 0 <= it <= 8 << 20

test "any calls keep the rules, at any fraction" (
  region_size: LargerRegion,
  slack: Fraction,
  heap_id: u64,
  steps: List<Step>,
) {
  var trial = Trial(region_size, slack, heap_id)
  for step in steps { trial.run(step) }
}

// Each of these handles, from another heap or from before a clear, finds nothing here and changes
// nothing.
fn Trial.try_strangers(edit self, strangers: [Handle]) {
  expect not strangers.any(handle => @handles.has(handle))
  expect_nothing(edit @heap, strangers)
  @check_against_model()
}

type Side = ours | theirs | both
type IdBit = Int where 0 <= it < 64

// The ids differ in just one bit, which can be any of them. The plain version has no id, so this
// also shows that an id has no effect on places, counts or refusals.
test "two heaps keep the rules, however their handles are mixed up" (
  region_size: u16,
  percent: u8,
  heap_id: u64,
  bit: IdBit,
  steps: List<(Side, Step)>,
) {
  slack = Fraction { numerator: percent, denominator: 100 }
  var ours = Trial(region_size, slack, heap_id)
  var theirs = Trial(region_size, slack, heap_id ^ (u64(1) << bit))
  for (side, step) in steps {
    if side is not :theirs { ours.run(step) }
    if side is not :ours { theirs.run(step) }
    ours.try_strangers(theirs.handles)
    theirs.try_strangers(ours.handles)
  }
}

// Generated runs are short, so this fills the region, churns while it's full, and then empties it.
fn run_long(slack: Fraction, most_bits: Bits) {
  capacity = 4 << most_bits
  var trial = Trial(capacity + slack.of_bytes(capacity), slack, heap_id: 1)
  var rng = random.new(slack.numerator)
  for _ in 0..400 {
    seed = u16(rng.below(1 << 16))
    trial.run(if rng.chance(0.6) { :store(rng.between(1, most_bits), seed) } else { :free(seed) })
  }

  while trial.heap.block_count() > 0 { trial.run(:free(u16(rng.below(1 << 16)))) }
  expect trial.heap.span() == 0
}

test "long runs in a full region keep the rules" {
  percent = u32(each(0, 1, 10, 50, 100, 1000))
  run_long(Fraction { numerator: percent, denominator: 100 }, each(3, 7, 11))
}

test "so do long runs at odd fractions, with blocks of up to a megabyte" {
  most = Int(u32.max_value())
  (numerator, denominator) =
    each((1, 3), (1, 1001), (7, 2), (1, most), (most, most - 1), (most / 7, most))
  run_long(Fraction { numerator: u32(numerator), denominator: u32(denominator) }, each(5, 20))
}

// Resizes at every scale, among blocks that come and go. Some of them take all the room that's
// left.
fn resize_long(slack: Fraction, most_bits: Bits) {
  capacity = 8 << most_bits
  var trial = Trial(capacity + slack.of_bytes(capacity), slack, heap_id: 1)
  var rng = random.new(slack.numerator)
  for _ in 0..500 { trial.run(draw_step(edit rng, most_bits)) }
}

fn draw_step(edit rng: random.Rng, most_bits: Bits) -> Step {
  (pick, seed) = (u16(rng.below(1 << 16)), u16(rng.below(1 << 16)))
  match rng.below(20) {
    0..=4 => :store(rng.between(0, most_bits), seed)
    5..=7 => :free(pick)
    8..=13 => :resize(pick, rng.between(0, most_bits), seed)
    14..=18 => :nudge(pick, i8(rng.between(-4, 4)))
    else => :fill_up(pick)
  }
}

test "long runs of resizes keep the rules, in a full region too" {
  percent = u32(each(0, 1, 10, 50, 100, 1000))
  resize_long(Fraction { numerator: percent, denominator: 100 }, each(3, 7, 11))
}

// What a caller can tell of a heap, other than its handles and its blocks' bytes.
fn Trial.view(self) -> (Int, Int, List<GroupReport>, List<Location?>) {
  locations = @handles.map(handle => @heap.location(handle))
  (@heap.span(), @heap.available_bytes(), @heap.groups(), locations)
}

// Runs each study in a new heap, and in one that has been cleared of the earlier studies. A clear
// isn't a Step, since the other tests' runs would then seldom get far.
fn run_studies(region_size: Size, slack: Fraction, heap_id: u64, studies: [List<Step>]) {
  var reused = Trial(region_size, slack, heap_id), closed = List<Handle>()
  for steps in studies {
    var fresh = Trial(region_size, slack, heap_id)
    for step in steps {
      reused.run(step)
      fresh.run(step)
      expect reused.view() == fresh.view()
      reused.try_strangers(closed)
    }

    closed.append(reused.clear())
    expect reused.view() == Trial(region_size, slack, heap_id).view()
  }
}

test "after a clear, any calls go as they do in a new heap" (
  region_size: u16,
  slack: Fraction,
  heap_id: u64,
  studies: List<List<Step>>,
) {
  run_studies(region_size, slack, heap_id, studies)
}

test "so do long studies that fill the region" {
  slack = Fraction { numerator: u32(each(0, 1, 10, 100, 1000)), denominator: 100 }
  most_bits = each(3, 11)
  capacity = 8 << most_bits
  var rng = random.new(slack.numerator)
  studies =
    [200, 20, 0, 200].map(steps => List.filled_by(steps, _ => draw_step(edit rng, most_bits)))
  run_studies(capacity + slack.of_bytes(capacity), slack, heap_id: 1, studies)
}
