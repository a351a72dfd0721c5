// Keeps values in reusable slots, and names each by an id that's never issued twice.

// Every id gets a stamp of its own. One counter serves the whole arena, and not one for each slot,
// so that slots can be given back without forgetting which ids they've had.
pub type Id { pub readonly slot: Size, pub readonly stamp: Int }

Id is Equal, Ordered

type Entry<T: Owned> { stamp: Int, value: T }

pub type Arena<T: Owned> {
  slots: List<Entry<T>?>,
  vacant: List<Size>,
  pub readonly next_stamp: Int,
}
  claim every slot in @slots {
    if slot is some(entry) { entry.stamp < @next_stamp }
  }
  // The vacant list has just the empty slots, and has none twice.
  claim every slot in @vacant { slot < @slots.size and @slots[slot] is none }
  claim every j in 0..@vacant.size {
    every i in 0..j { @vacant[i] != @vacant[j] }
  }
  claim @vacant.size == @slots.count(slot => slot is none)

pub fn Arena.new() -> Arena<T> {
  claim result.size() == 0
  claim every slot: Size { result.id_at(slot) is none }

  Arena { slots: [], vacant: [], next_stamp: 0 }
}

pub fn Arena.size(self) -> Size { @slots.size - @vacant.size }

// The number of slots, whether or not they're in use.
pub fn Arena.slot_count(self) -> Size { @slots.size }

pub fn Arena.id_at(self, slot: Size) -> Id? {
  entry = try (try @slots.get(slot))
  Id { slot, stamp: entry.stamp }
}

// The id in the first slot that's in use, at or after this one.
pub fn Arena.first_from(self, start: Size) -> Id? {
  claim if result is some(id) { id.slot >= start and @has(id) }
  claim every slot: Size {
    if slot >= start and @id_at(slot) is not none { result is some(id) and id.slot <= slot }
  }

  for slot in start..@slots.size {
    if @id_at(slot) is some(id) { return id }
  }

  none
}

pub fn Arena.has(self, id: Id) -> Bool { @id_at(id.slot) == id }

pub fn Arena.get(self, id: Id) -> edit T? {
  edit slot = try @slots.get(id.slot)
  edit entry = try slot
  if entry.stamp == id.stamp { entry.value } else { none }
}

pub fn Arena.add(edit self, take value: T) -> Id {
  claim @has(result) and identical(@get(result), some(value))
  claim (old self).id_at(result.slot) is none
  claim result.stamp == old @next_stamp and @next_stamp == old @next_stamp + 1
  claim @size() == (old self).size() + 1
  claim @is_unchanged_apart_from(old self, result.slot)

  stamp = @next_stamp
  @next_stamp += 1
  if @vacant.pop() is some(slot) {
    @slots[slot] = Entry { stamp, value }
    return Id { slot, stamp }
  }

  @slots.push(Entry { stamp, value })
  Id { slot: @slots.size - 1, stamp }
}

pub fn Arena.remove(edit self, id: Id) -> T {
  require @has(id)
  claim identical(some(result), (old self).get(id)) and @id_at(id.slot) is none
  claim @next_stamp == old @next_stamp and @size() == (old self).size() - 1
  claim @is_unchanged_apart_from(old self, id.slot)

  entry = @slots[id.slot].take() else never
  @vacant.push(id.slot)
  entry.value
}

pub spec fn Arena.is_unchanged_apart_from(self, before: Arena<T>, changed: Size) -> Bool {
  every slot: Size {
    slot == changed or identical(@slots.get(slot), before.slots.get(slot))
  }
}

// Whether an id names nothing, and is too old to be issued from now on.
pub spec fn Arena.has_retired(self, id: Id) -> Bool { id.stamp < @next_stamp and not @has(id) }
