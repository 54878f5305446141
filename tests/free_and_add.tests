// Weighs each resize against freeing the block and adding one of the new size, in a twin heap.
// Which resizes have to match is read off what the twin did, and not off the rules for resizing.

import random
import tightheap { GroupReport, Handle, Location, Slack, TightHeap }

// A block is named by the order in which it was added.
type Call = add(size: Size) | free(block: Int) | resize(block: Int, size: Size)

type Run { heap: TightHeap, handles: List<Handle> = [] }

// A heap can't be copied, so a twin is made by repeating its calls.
fn Run.new(region_size: Size, slack: Slack, calls: [Call]) -> Run {
  var run = Run { heap: TightHeap(region_size, slack, id: 1) }
  for call in calls { run.make(call) }
  run
}

fn Run.make(edit self, call: Call) {
  match call {
    :add(size) => @handles.push(@heap.allocate(size))
    :free(block) => expect @heap.free(@handles[block])
    :resize(block, size) => expect @heap.resize(@handles[block], size)
  }
}

fn Run.locations(self) -> List<Location?> { @handles.map(handle => @heap.location(handle)) }

fn Run.location(self, block: Int) -> Location {
  @heap.location(@handles[block]) else panic("a live block is missing")
}

// Frees a block and adds one of `size` under its name. If a buffer before the groups that this
// rebuilt has taken the smaller size, it returns the reports that a resize should leave.
fn Run.free_and_add(edit self, block: Int, size: Size) -> List<GroupReport>? {
  (was, before) = (@location(block), @heap.groups())
  expect @heap.free(@handles[block])
  @handles[block] = @heap.allocate(size)
  now = @location(block)
  var reports = @heap.groups()
  rebuilds =
    List.filled_by(reports.size, n => reports[n].counts.rebuilds - before[n].counts.rebuilds)
  first = try rebuilds.find_where(count => count > 0)

  // A hole that was recorded in a rebuilt buffer would have brought its own group into the rebuild.
  smaller = if size < was.size { now } else { was }
  if smaller.size == 0 or (smaller.buffered_in else smaller.group) >= first { return none }

  reports[now.group].counts.moves += 1
  reports[now.group].counts.bytes_copied += smaller.size
  reports
}

type Kind = crop | growth_from_buffer | growth_from_payload

// Makes random calls, some of which fill the heap, and lists the resizes that had to match.
fn weigh_resizes(slack: Slack, most_bits: Int, seed: u64) -> List<Kind> {
  region_size = 16 << most_bits
  var rng = random.new(seed), calls = List<Call>(), live = List<Int>(), matched = List<Kind>()
  var run = Run(region_size, slack, [])
  for _ in 0..120 {
    drawn = rng.below(1 << rng.between(0, most_bits))
    roll = rng.below(10)
    if live.is_empty() or roll < 4 {
      live.push(run.handles.size)
      calls.push(:add(min(drawn, run.heap.available_bytes())))
      run.make(calls[calls.size - 1])
    } else if roll < 5 {
      calls.push(:free(live.swap_remove(rng.below(live.size))))
      run.make(calls[calls.size - 1])
    } else {
      block = live[rng.below(live.size)]
      was = run.location(block)
      most = was.size + run.heap.available_bytes()
      size = if rng.chance(0.03) { most } else { min(drawn, most) }
      var twin = Run(region_size, slack, calls)
      calls.push(:resize(block, size))
      run.make(calls[calls.size - 1])
      if twin.free_and_add(block, size) is some(reports) {
        expect run.heap.groups() == reports and run.locations() == twin.locations()
        growth: Kind = if was.buffered_in is none {
          :growth_from_payload
        } else {
          :growth_from_buffer
        }

        matched.push(if size < was.size { :crop } else { growth })
      }
    }
  }

  matched
}

type Bits = Int where 0 <= it <= 12

test "if an earlier buffer takes the smaller size, a resize is a free, an add and one move" (
  percent: u8,
  most_bits: Bits,
  seed: u64,
) {
  _ = weigh_resizes(Slack.percent(percent), most_bits, seed)
}

test "each kind of those comes up often, at any slack that leaves room in the buffers" {
  slack = Slack.percent(u32(each(5, 10, 50, 200)))
  var matched = List<Kind>()
  for seed in 0..60 {
    matched.append(weigh_resizes(slack, most_bits: 12, u64(seed)))
  }

  for kind in Kind.all { expect matched.count(one => one == kind) >= 10 }
}
