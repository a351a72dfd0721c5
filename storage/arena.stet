// Keeps values in reusable slots, and names each by an id that's never issued twice.

part slot, gaps, moves, stock

import ./gap_model { mark_of, marks_cross_gaps, split_undoes_join }
import ./high_water { HighWater }

// Every id gets a stamp of its own. One counter serves the whole arena, and not one for each slot,
// so that slots can be given back without forgetting which ids they've had.
pub type Id { pub readonly slot: Size, pub readonly stamp: Int }

Id is Equal, Ordered

pub type Arena<T: Owned> {
  slots: List<Slot<T>>,
  vacant: List<Size>,
  pub readonly next_stamp: Int,
  high_water: HighWater = HighWater.new(),
}
  claim every slot in @slots {
    if slot.value is none { 0 <= slot.mark() < @slots.size } else { slot.stamp() < @next_stamp }
  }
  // The vacant list has just the empty slots, and has none twice.
  claim every slot in @vacant { slot < @slots.size and @slots[slot].value is none }
  claim every j in 0..@vacant.size {
    every i in 0..j { @vacant[i] != @vacant[j] }
  }
  claim @vacant.size == @slots.count(slot => slot.value is none)
  // The last slot isn't kept if it would be the last to be reused.
  claim @vacant.get(0) != @slots.size - 1
  claim has_right_marks(@slots, @vacant)

pub fn Arena.new() -> Arena<T> {
  claim result.size() == 0
  claim every slot: Size { result.id_at(slot) is none }
  claim identical(result.stock(), Stock.empty())

  Arena { slots: [], vacant: [], next_stamp: 0 }
}

pub fn Arena.size(self) -> Size { @slots.size - @vacant.size }

// The number of slots, whether or not they're in use.
pub fn Arena.slot_count(self) -> Size { @slots.size }

pub fn Arena.id_at(self, slot: Size) -> Id? {
  held = try @slots.get(slot)
  if held.value is none { none } else { Id { slot, stamp: held.stamp() } }
}

spec fn has_right_marks<T: Owned>(slots: [Slot<T>], vacant: [Size]) -> Bool {
  opaque

  every slot: Int { empty_mark(slots, slot) == mark_of(vacant, slot) }
}

// The ids in the slots from this one on, in order.
pub spec fn Arena.ids_from(self, start: Size) -> List<Id> {
  decreases @slots.size - start
  claim if start <= @slots.size {
    result.size == @slots.size - start - @slots[start..].count(slot => slot.value is none)
  }

  claim result.size <= max(@slots.size - start, 0)
  claim every id in result { id.slot >= start and @has(id) }
  claim every i in 1..result.size { result[i - 1].slot < result[i].slot }

  if start >= @slots.size { return [] }
  if @id_at(start) is some(id) { [id] + @ids_from(start + 1) } else { @ids_from(start + 1) }
}

// The id in a slot. For an empty slot, it's one that names nothing.
pub spec fn Arena.id_in(self, slot: Size) -> Id { @id_at(slot) else Id { slot, stamp: -1 } }

// Whether a search can start at this slot, which it can unless the one before is empty.
pub fn Arena.is_start(self, slot: Size) -> Bool { empty_mark(@slots, slot - 1) is none }

// The id in the first slot that's in use, at or after this one. It takes constant time.
pub inline fn Arena.first_from(self, start: Size) -> Id? {
  require @is_start(start)
  claim if result is some(id) { id.slot >= start and @has(id) }
  claim every slot: Size {
    if slot >= start and @id_at(slot) is not none { result is some(id) and id.slot <= slot }
  }

  claim if result is some(id) {
    @ids_from(start) == [id] + @ids_from(id.slot + 1)
  } else {
    @ids_from(start) == []
  }

  held = try @slots.get(start)
  if held.value is not none { return Id { slot: start, stamp: held.stamp() } }

  proof marks_cross_gaps(@vacant, start)
  proof skips_empty_slots(self, start, held.mark() + 1)
  @id_at(held.mark() + 1)
}

proof fn skips_empty_slots<T: Owned>(arena: Arena<T>, start: Size, end: Size) {
  require start <= end, every slot in start..end { empty_mark(arena.slots, slot) is not none }
  decreases end - start
  claim arena.ids_from(start) == arena.ids_from(end)

  if start < end { skips_empty_slots(arena, start + 1, end) }
}

pub fn Arena.has(self, id: Id) -> Bool { @id_at(id.slot) == id }

pub fn Arena.get(self, id: Id) -> edit T? {
  edit slot = try @slots.get(id.slot)
  if slot.value is none or slot.stamp() != id.stamp { return none }
  edit value = try slot.value
  value
}

pub fn Arena.add(edit self, take value: T) -> Id {
  claim @has(result) and identical(@get(result), some(value))
  claim (old self).id_at(result.slot) is none
  claim result.stamp == old @next_stamp and @next_stamp == old @next_stamp + 1
  claim @size() == (old self).size() + 1
  claim @is_unchanged_apart_from(old self, result.slot)
  claim @stock().adds((old self).stock(), result, value)
  claim if (old self).is_full() { @is_full() }

  stamp = @next_stamp
  @next_stamp = stamp_after(stamp, 1)
  @fill(stamp, value)
}

// What `restore` needs to know of a value that was removed.
pub data Removed<T: Owned> { stamp: Int, item: T }

// Puts a value back under the stamp that it had. Slots are reused latest first, so if removals and
// additions are taken back latest first too, it gets its old slot, and so its old id.
pub fn Arena.restore(edit self, take removed: Removed<T>) -> Id {
  require removed.stamp < @next_stamp
  claim result == (old self).stock().next_id(removed.stamp)
  claim @has(result) and (old self).id_at(result.slot) is none and @next_stamp == old @next_stamp
  claim @is_unchanged_apart_from(old self, result.slot)
  claim @stock().adds((old self).stock(), result, removed.item)

  @fill(removed.stamp, take removed.item)
}

inline fn Arena.fill(edit self, stamp: Int, take value: T) -> Id {
  proved require stamp < @next_stamp
  claim result.slot == ((old @vacant).last() else old @slots.size) and result.stamp == stamp
  claim @stock().adds((old self).stock(), result, value)

  if not @vacant.is_empty() { return @reuse_and_split_gap(stamp, value) }

  @slots.push(Slot.used(stamp, value))
  Id { slot: @slots.size - 1, stamp }
}

// The next stamp, once this many have been issued. Reusing one could revive a stale id, so an arena
// that has used all 2^63, which takes centuries, stops the program as a full List does.
fn stamp_after(first: Int, issued: Size) -> Int { first.checked_add(issued) else out_of_memory() }

pub fn Arena.remove(edit self, id: Id) -> T {
  require @has(id)
  claim identical(some(result), (old self).get(id)) and @id_at(id.slot) is none
  claim @next_stamp == old @next_stamp and @size() == (old self).size() - 1
  claim @is_unchanged_apart_from(old self, id.slot)
  claim (old self).stock().adds(@stock(), id, result)

  if not @vacant.is_empty() or id.slot != @slots.size - 1 { return @empty_and_join_gaps(id) }

  // This slot isn't kept, since the next value gets its number either way.
  @high_water.note(@slots.size)
  var last = @slots.pop() else never
  last.value.take() else never
}

pub fn Arena.is_mostly_spare(self) -> Bool { @high_water.is_far_above(@slots.size) }

// Gives back the memory of slots that have gone.
pub fn Arena.shrink(edit self) {
  claim @is_same_but_for_spare_memory(old self) and identical(@stock(), (old self).stock())

  @slots.shrink_to_fit()
  @vacant.shrink_to_fit()
  @high_water = HighWater.new()
}

pub spec fn Arena.is_same_but_for_spare_memory(self, other: Arena<T>) -> Bool {
  identical(self, Arena { ..other, high_water: @high_water })
}

// Gives an id the value in a box, and returns that box with the one that it had.
pub fn Arena.exchange(edit self, id: Id, take box: Box<T>) -> Box<T> {
  require @has(id)
  claim identical(some(result.value), (old self).get(id)) and identical(@get(id), some(box.value))
  claim @next_stamp == old @next_stamp and @size() == (old self).size()
  claim @is_unchanged_apart_from(old self, id.slot)
  claim identical(@stock(), (old self).stock().with_value(id, box.value))
  claim identical(@stock().with_value(id, result.value), (old self).stock())

  var reused = take box
  edit value = @slots[id.slot].value else never
  swap(edit value, edit reused.value)
  reused
}

// Hands over every value and slot, and is left as a new arena, except that it still never issues an
// id twice.
pub fn Arena.take_all(edit self) -> Arena<T> {
  claim identical(result, old self)
  claim @slot_count() == 0 and @next_stamp == old @next_stamp
  claim identical(@stock(), Stock.empty())

  emptied = Arena<T> { slots: [], vacant: [], next_stamp: @next_stamp }
  replace(edit self, emptied)
}

// Goes back to what `take_all` handed over, without forgetting the ids that were issued since.
pub fn Arena.restore_all(edit self, take earlier: Arena<T>) {
  require earlier.next_stamp <= @next_stamp
  claim identical(self, Arena { ..earlier, next_stamp: old @next_stamp })
  claim identical(@stock(), earlier.stock())

  Arena { slots, vacant, high_water, .. } = take earlier
  @slots = slots
  @vacant = vacant
  @high_water = high_water
}

pub spec fn Arena.is_unchanged_apart_from(self, before: Arena<T>, changed: Size) -> Bool {
  every slot: Size {
    slot == changed
      or (@id_at(slot) == before.id_at(slot) and identical(@entry_at(slot), before.entry_at(slot)))
  }
}

// Whether every slot is in use, so that the next value gets a new one, after all the others.
pub spec fn Arena.is_full(self) -> Bool { @vacant.size == 0 }

// Whether an id names nothing, and is too old to be issued from now on.
pub spec fn Arena.has_retired(self, id: Id) -> Bool { id.stamp < @next_stamp and not @has(id) }
