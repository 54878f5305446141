// Compares a heap with the plain version after every call, where sizes, offsets and counts of bytes
// don't fit in 32 bits. It needs 6 GB.

import tightheap { Handle, Slack, TightHeap }
import ../tests/checks { Broken, check }
import ../tests/model { Fraction, Model }

const mib = 1 << 20
const gib = 1 << 30

// Only one byte in this many is marked. It's prime, so no power of two leads from a mark to
// another.
const mark_spacing = 65_521

// A block's id in the model is its position in `handles`.
type Trial { heap: TightHeap, model: Model, handles: List<Handle> = [] }

fn marked_places(size: Size) -> List<Int> {
  List.filled_by(size.ceil_div(mark_spacing), n => n * mark_spacing) + [size - 1]
}

fn mark(id: Int, at: Int) -> u8 { u8(1 + (31 * id + at) % 251) }

fn Trial.add(edit self, size: Size) -> Int {
  id = @handles.size
  @handles.push(@heap.allocate(size))
  @model.add(id, size)
  edit bytes = @heap.bytes(@handles[id]) else fail Broken { rule: "a new block is found" }
  places = marked_places(size)
  check(places.all(at => bytes[at] == 0), "a new block is zeros")
  for at in places { bytes[at] = mark(id, at) }
  @compare()
  id
}

fn Trial.free(edit self, id: Int) {
  check(@heap.free(@handles[id]) and @model.remove(id), "a live block can be freed")
  @compare()
}

// It keeps its marks, and gets new ones where it has grown.
fn Trial.resize(edit self, id: Int, size: Size) {
  kept = min(@model.sizes[id], size)
  check(@heap.resize(@handles[id], size) and @model.resize(id, size), "a live block can be resized")
  edit bytes = @heap.bytes(@handles[id]) else fail Broken { rule: "a resized block is found" }
  for at in marked_places(size) {
    if at >= kept { check(bytes[at] == 0, "added bytes are zeros") }
  }

  // A block's last byte is always marked, so a new last byte has to be.
  for at in marked_places(size) {
    if at >= min(kept, size - 1) { bytes[at] = mark(id, at) }
  }

  @compare()
}

fn Trial.clear(edit self) {
  check(@heap.clear() == @model.clear(), "a clear counts the live blocks")
  check(@handles.all(handle => @heap.bytes(handle) is none), "a clear frees every block")
  @compare()
}

fn Trial.offset(self, id: Int) -> Int {
  @heap.location(@handles[id])?.offset else fail Broken { rule: "a live block is found" }
}

fn Trial.compare(self) {
  check(@heap.live_bytes() == @model.live_bytes(), "the live bytes are exact")
  check(@model.allows(@heap.span()), "the span is within the slack")
  spots = @model.spots()
  for id, size in @model.sizes {
    bytes = @heap.bytes(@handles[id]) else fail Broken { rule: "a live block is found" }
    check(spots.get(id)?.offset == @offset(id), "a block is where the plain version has it")
    check(bytes.size == size, "a block keeps its size")
    check(marked_places(size).all(at => bytes[at] == mark(id, at)), "a block keeps its contents")
  }

  for number, group in @heap.groups() {
    plain = @model.groups[number]
    check(
      (group.counts.moves, group.counts.bytes_copied, group.counts.rebuilds)
        == (plain.moves, plain.bytes_copied, plain.rebuilds),
      "the counts are exact",
    )
  }
}

// One block of over 4 GiB slides up and down, and others are lifted out of the buffer past it.
fn move_a_huge_block(edit trial: Trial) {
  huge = trial.add(4 * gib + 12_345)
  small = trial.add(1000)
  middling = trial.add(150 * mib)
  check(trial.offset(small) > 4 * gib, "a block is buffered past 4 GiB")

  other = trial.add(100 * mib)
  check(trial.offset(huge) > 250 * mib, "the huge block has moved up")
  trial.free(middling)
  trial.free(other)
  check(trial.offset(huge) < mib, "the huge block has moved down")
  trial.free(huge)
  trial.free(small)
}

// A payload's last block starts past 4 GiB, and slides down when the first is freed.
fn move_from_a_high_offset(edit trial: Trial) {
  ids = List.filled_by(5, n => trial.add(gib + n))
  check(trial.offset(ids[4]) > 4 * gib, "a payload has a block past 4 GiB")
  trial.free(ids[0])
  check(trial.offset(ids[4]) < 4 * gib, "that block has moved down")
}

// One block passes the others, and grows until the heap is full. It's then cropped, and passes
// back.
fn resize_past_the_others(edit trial: Trial) {
  volume = trial.add(900 * mib)
  trial.resize(volume, 900 * mib + trial.heap.available_bytes())
  check(trial.offset(volume) > 4 * gib, "the volume has passed the others")
  trial.resize(volume, 300 * mib)
  check(trial.offset(volume) == 0, "the volume has passed back")
}

// A block grows out of the volume's buffer until the heap is full, and is cropped back into it.
fn resize_from_an_earlier_buffer(edit trial: Trial) {
  scratch = trial.add(10 * mib)
  check(trial.offset(scratch) == 300 * mib, "the block is in the volume's buffer")
  trial.resize(scratch, 10 * mib + trial.heap.available_bytes())
  check(trial.offset(scratch) > 4 * gib, "the block has moved past 4 GiB")
  trial.resize(scratch, mib)
  check(trial.offset(scratch) == 310 * mib, "the block is back in that buffer")
}

// The full heap is cleared, and then one block takes all of its room.
fn clear_and_refill(edit trial: Trial, capacity: Size) {
  _ = trial.add(trial.heap.available_bytes())
  trial.clear()
  check(trial.offset(trial.add(capacity)) == 0, "the whole capacity is available again")
}

fn main() {
  heap = TightHeap(6 * gib, Slack(1, 9), id: 1)
  model = Model(Fraction { numerator: 1, denominator: 9 }, heap.groups().size)
  capacity = heap.available_bytes()
  var trial = Trial { heap, model }
  move_a_huge_block(edit trial)
  move_from_a_high_offset(edit trial)
  resize_past_the_others(edit trial)
  resize_from_an_earlier_buffer(edit trial)
  clear_and_refill(edit trial, capacity)
}
