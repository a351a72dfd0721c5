// Compacting an arena, and the table of where its values went.

part of arena

// Where `compact` put each value.
pub type Moves {
  // The id that each value had, by its new slot.
  pub readonly old_ids: List<Id>,
  // The slot that each value has now, by its old one.
  new_slots: List<Size?>,
  first_stamp: Int,
}
  // The two lists are each other's inverse.
  claim every slot, id in @old_ids { id.slot < @new_slots.size and @new_slots[id.slot] == slot }
  claim every old_slot, moved in @new_slots {
    if moved is some(slot) { slot < @old_ids.size and @old_ids[slot].slot == old_slot }
  }
  claim @first_stamp + @old_ids.size <= Int.max_value()

pub fn Moves.new_slot(self, old_slot: Size) -> Size? { try @new_slots.get(old_slot) }

pub fn Moves.new_id(self, id: Id) -> Id? {
  slot = try @new_slot(id.slot)
  if @old_ids[slot] == id { Id { slot, stamp: @first_stamp + slot } } else { none }
}

// Moves the values into the first slots, in the same order, and frees the rest. Every value gets a
// new id, even if it didn't move.
pub fn Arena.compact(edit self) -> Moves {
  claim @size() == (old self).size() and @slot_count() == @size() and result.old_ids.size == @size()
  claim @next_stamp >= old @next_stamp
  claim every id: Id { (result.new_id(id) is not none) == (old self).has(id) }
  claim every id: Id {
    if result.new_id(id) is some(moved) { identical(@get(moved), (old self).get(id)) }
  }

  claim every slot: Size {
    (result.new_slot(slot) is none) == ((old self).id_at(slot) is none)
  }

  claim every slot, id in result.old_ids {
    @id_at(slot) is some(moved) and moved == result.new_id(id) and moved.stamp >= old @next_stamp
  }

  claim every j in 0..result.old_ids.size {
    every i in 0..j { result.old_ids[i].slot < result.old_ids[j].slot }
  }

  size = @size()
  first_stamp = @next_stamp
  @next_stamp = stamp_after(first_stamp, size)

  var slots = List<Slot<T>>(), old_ids = List<Id>(), new_slots = List<Size?>()
  slots.reserve(size)
  old_ids.reserve(size)
  new_slots.reserve(@slots.size)

  spec was = @slots
  for old_slot, held in take replace(edit @slots, []) {
    invariant new_slots.size == old_slot and old_ids.size == slots.size
    invariant slots.size == old_slot - was[..old_slot].count(slot => slot.value is none)
    invariant every slot, id in old_ids {
      id.slot < old_slot
        and new_slots[id.slot] == slot
        and was[id.slot].value is not none
        and was[id.slot].stamp() == id.stamp
        and slots[slot].stamp() == first_stamp + slot
        and identical(slots[slot].value, was[id.slot].value)
    }

    // The values keep their order.
    invariant every j in 0..old_ids.size {
      every i in 0..j { old_ids[i].slot < old_ids[j].slot }
    }

    invariant every from, moved in new_slots {
      if moved is some(slot) {
        slot < old_ids.size and old_ids[slot].slot == from
      } else {
        was[from].value is none
      }
    }

    if held.value is not none {
      new_slots.push(slots.size)
      old_ids.push(Id { slot: old_slot, stamp: held.stamp() })
      value = take held.value else never
      slots.push(Slot.used(stamp_after(first_stamp, slots.size), value))
    } else {
      new_slots.push(none)
    }
  }

  @slots = slots
  @vacant = []
  @high_water = HighWater.new()
  Moves { old_ids, new_slots, first_stamp }
}
