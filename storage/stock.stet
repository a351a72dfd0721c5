// An arena as a plain value, so that a proof can say that an undo restores it exactly. None of this
// is compiled.

part of arena

// How many slots there could ever be.
pub spec fn slot_limit() -> Int { (1 << 56) + 1 }

type Entry<T: Owned> { stamp: Int, value: T }

// What an arena holds, and the order in which it will fill its empty slots. It covers every slot
// that there could be, so it's the same whether or not the arena has grown to have one.
pub spec data Stock<T: Owned> { entries: List<Entry<T>?>, free: List<Int> }

pub spec fn Arena.stock(self) -> Stock<T> {
  opaque

  claim every slot: Size { result.id_at(slot) == @id_at(slot) }
  claim every id: Id {
    result.fills_next(id) == (id.slot == (@vacant.last() else @slots.size))
  }

  Stock {
    entries: range_list(0, slot_limit()).map(slot => @entry_at(slot)),
    free: @vacant.reversed() + range_list(@slots.size, slot_limit()),
  }
}

// If this called `Slot.stamp`, which is ordinary code, a program that says `must not panic`
// couldn't prove a history's guards.
spec fn Arena.entry_at(self, slot: Int) -> Entry<T>? {
  held = try @slots.get(slot)
  Entry { stamp: held.stamp_or_mark, value: try held.value }
}

pub spec fn Stock.empty() -> Stock<T> {
  Stock { entries: range_list(0, slot_limit()).map(_ => none), free: range_list(0, slot_limit()) }
}

pub spec fn Stock.id_at(self, slot: Size) -> Id? {
  Id { slot, stamp: (try (try @entries.get(slot))).stamp }
}

pub spec fn Stock.has(self, id: Id) -> Bool { @id_at(id.slot) == id }
pub spec fn Stock.fills_next(self, id: Id) -> Bool { @free.get(0) == id.slot }

// The id that a stamp makes with the slot that's filled next.
pub spec fn Stock.next_id(self, stamp: Int) -> Id {
  Id { slot: Size.of(@free.get(0) else 0) else 0, stamp }
}

pub spec fn Stock.with_value(self, id: Id, value: T) -> Stock<T> {
  Stock { ..self, entries: @entries_with(id.slot, Entry { stamp: id.stamp, value }) }
}

pub spec fn Stock.with_added(self, id: Id, value: T) -> Stock<T> {
  Stock { ..@with_value(id, value), free: @free[min(1, @free.size)..] }
}

pub spec fn Stock.without(self, id: Id) -> Stock<T> {
  Stock { entries: @entries_with(id.slot, none), free: [id.slot] + @free }
}

spec fn Stock.entries_with(self, slot: Size, entry: Entry<T>?) -> List<Entry<T>?> {
  if slot < @entries.size { @entries.with_item_at(slot, entry) } else { @entries }
}

// Whether adding this value to the other stock gives this one, and removing it gives that one back.
pub spec fn Stock.adds(self, other: Stock<T>, id: Id, value: T) -> Bool {
  opaque

  other.fills_next(id)
    and identical(self, other.with_added(id, value))
    and identical(other, @without(id))
}

// Arenas with the same stock have the same ids and values, in the same order, and as many slots.
pub proof fn same_stock<T: Owned>(a: Arena<T>, b: Arena<T>) {
  require identical(a.stock(), b.stock())
  claim every slot: Size { a.id_at(slot) == b.id_at(slot) }
  claim every id: Id { identical(a.get(id), b.get(id)) }
  claim a.size() == b.size() and a.ids_from(0) == b.ids_from(0)
  claim a.slot_count() == b.slot_count()

  same_ids_from(a, b, 0)
}

proof fn same_ids_from<T: Owned>(a: Arena<T>, b: Arena<T>, start: Size) {
  require every slot: Size { a.id_at(slot) == b.id_at(slot) }
  decreases slot_limit() - start
  claim a.ids_from(start) == b.ids_from(start)

  if start < max(a.slots.size, b.slots.size) { same_ids_from(a, b, start + 1) }
}
