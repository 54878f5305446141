// The handle that a caller holds. Its fields are private to this small module, so a heap can't get
// at a handle's block without showing that it has the right id.

must only panic explicitly

import ./blocks { LocalHandle }

// Names a block for as long as it's live, and only in a heap with the id of the one that it came
// from.
pub type Handle { heap_id: u64, local: LocalHandle }

Handle is Equal

internal fn Handle.new(heap_id: u64, local: LocalHandle) -> Handle { Handle { heap_id, local } }

// Returns none if the handle came from a heap with another id.
internal fn Handle.within(self, heap_id: u64) -> LocalHandle? {
  if @heap_id == heap_id { @local } else { none }
}
