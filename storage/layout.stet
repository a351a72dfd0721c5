// The chains as a plain value, so that a proof can say that an undo restores them exactly. None of
// this is compiled.

part of chains

// Each chain's members. It covers every chain that there could be, so it's the same whether or not
// room has been made for one.
pub spec data Layout { lists: List<List<Size>> }

pub spec fn Chains.layout(self) -> Layout {
  opaque

  claim result.lists.size == slot_limit()
  claim every chain: Size { result.members(chain) == @members(chain) }

  Layout { lists: range_list(0, slot_limit()).map(chain => @chains.get(chain)?.members else []) }
}

pub spec fn Layout.empty() -> Layout { Layout { lists: range_list(0, slot_limit()).map(_ => []) } }

pub spec fn Layout.members(self, chain: Size) -> [Size] { @lists.get(chain) else [] }

pub spec fn Layout.has_place(self, place: Place) -> Bool {
  if place.previous is some(previous) { @members(place.chain).has(previous) } else { true }
}

pub spec fn Layout.without(self, member: Size) -> Layout {
  Layout { lists: @lists.map(members => members.filter(other => other != member)) }
}

pub spec fn Layout.with_member(self, member: Size, place: Place) -> Layout {
  members = @lists.get(place.chain) else return self
  Layout { lists: @lists.with_item_at(place.chain, inserted(members, member, place.previous)) }
}

// Chains with the same layout have the same members, in the same order.
pub proof fn same_chains(a: Chains, b: Chains) {
  require a.layout() == b.layout()
  claim every chain: Size { a.members(chain) == b.members(chain) }
  claim every member: Size { a.chain_of(member) == b.chain_of(member) }

  prove every chain: Size { a.members(chain) == b.members(chain) }
  prove every member: Size {
    if a.chain_of(member) is some(chain) { b.members(chain).has(member) }
  }
}

// A place that's there without some member comes after another member of its chain, if any.
pub proof fn place_is_there(chains: Chains, member: Size, place: Place) {
  claim chains.layout().without(member).has_place(place)
    == if place.previous is some(previous) {
      previous != member and chains.chain_of(previous) == place.chain
    } else {
      true
    }
}

// Taking a member out and putting it back in its place changes nothing.
pub proof fn goes_back(chains: Chains, member: Size) {
  require chains.chain_of(member) is not none
  claim chains.layout().without(member).has_place(chains.place_of(member))
  claim chains.layout().without(member).with_member(member, chains.place_of(member))
    == chains.layout()

  place = chains.place_of(member)
  prove every chain: Size {
    chains.layout().without(member).members(chain)
      == chains.members(chain).filter(other => other != member)
  }

  prove every chain: Size {
    chain == place.chain or chains.layout().without(member).members(chain) == chains.members(chain)
  } by {
    filtered_out(chains.members(chain), member)
  }

  members = chains.members(place.chain)
  at = members.find(member) else 0
  filtered_out(members, member)
  prove place.previous == members.get(at - 1)
  prove position_after(members.without(at), place.previous) == at
  prove inserted(members.without(at), member, place.previous) == members
  same_layout(chains.layout().without(member).with_member(member, place), chains.layout())
}

pub proof fn layout_after_drop(before: Chains, after: Chains, member: Size) {
  require after.drops(before, member)
  claim after.layout() == before.layout().without(member)
}

pub proof fn layout_after_insert(before: Chains, after: Chains, member: Size, place: Place) {
  require before.chain_of(member) is none
  require after.members(place.chain)
    == inserted(before.members(place.chain), member, place.previous)
  require every other: Size {
    other == place.chain or after.members(other) == before.members(other)
  }

  claim after.layout() == before.layout().with_member(member, place)
  claim before.layout() == after.layout().without(member)

  same_layout(after.layout(), before.layout().with_member(member, place))
  insert_is_filtered_out(before.members(place.chain), member, place.previous)
  prove every chain: Size {
    before.members(chain) == after.members(chain).filter(other => other != member)
  } by {
    filtered_out(before.members(chain), member)
  }
}

// Whether a member has been added at the end of a chain, and the rest are as they were.
pub spec fn Chains.appends(self, before: Chains, chain: Size, member: Size) -> Bool {
  @members(chain) == before.members(chain) + [member]
    and every other: Size { other == chain or @members(other) == before.members(other) }
}

pub proof fn layout_after_push(before: Chains, after: Chains, chain: Size, member: Size) {
  require before.chain_of(member) is none
  require after.appends(before, chain, member)
  claim before.layout() == after.layout().without(member)

  prove every number: Size {
    before.members(number) == after.members(number).filter(other => other != member)
  } by {
    each_is_listed_once(before, number, member)
    prove before.members(number).filter(other => other != member) == before.members(number)
  }
}

pub proof fn layout_after_move(before: Chains, after: Chains, chain: Size, member: Size) {
  require after.moves(before, chain, member)
  claim after.layout().without(member) == before.layout().without(member)

  prove every number: Size {
    after.members(number).filter(other => other != member)
      == before.members(number).filter(other => other != member)
  } by {
    cases number == chain
  }

  same_layout(after.layout().without(member), before.layout().without(member))
}

proof fn same_layout(a: Layout, b: Layout) {
  require a.lists.size == slot_limit(), b.lists.size == slot_limit()
  require every chain: Size { a.members(chain) == b.members(chain) }
  claim a == b
}

proof fn insert_is_filtered_out(members: [Size], member: Size, previous: Size?) {
  require not members.has(member)
  claim inserted(members, member, previous).filter(other => other != member) == members
}
