// One place in an arena, which is either in use or empty.

part of arena

// A slot that's in use has its id's stamp, and an empty one has a mark, which gaps.stet explains.
// They share a field to save memory, and the code goes by the methods below. A variant would say
// this more plainly, but it makes removing and reusing a slot slower.
type Slot<T: Owned> { stamp_or_mark: Int, value: T? }

fn Slot.used(stamp: Int, take value: T) -> Slot<T> { Slot { stamp_or_mark: stamp, value } }

// This is only for a slot that's in use.
fn Slot.stamp(self) -> Int { @stamp_or_mark }

// These two are only for an empty slot.
fn Slot.mark(self) -> Int { @stamp_or_mark }
fn Slot.set_mark(edit self, mark: Int) { @stamp_or_mark = mark }
