// Puts numbered members into numbered chains, each of which keeps its members in the order that
// they joined it. A member is in one chain at most, and joins or leaves in constant time.
//
// A graph has one Chains for its outgoing edges and one for its incoming ones. There a chain's
// number is a node's slot, and a member's is an edge's.

// stablegraph.stet's line covers this too, but `stet add` only goes by this module's own.
must not panic

part layout

import ./arena { Moves, slot_limit }

type Link { chain: Size, previous: Size?, next: Size? }

type Chain {
  first: Size? = none,
  last: Size? = none,
  size: Size = 0,
  members: ProofOnly<List<Size>> = proof_only([]),
}

pub type Chains { chains: List<Chain>, links: List<Link?> }
  // A chain's ends and size agree with its members, of which it has none twice.
  claim every chain in @chains {
    chain.size == chain.members.size
      and chain.first == chain.members.get(0)
      and chain.last == chain.members.get(chain.members.size - 1)
  }
  claim every chain in @chains {
    every j in 0..chain.members.size {
      every i in 0..j { chain.members[i] != chain.members[j] }
    }
  }
  // Each member links to its chain and its neighbors there, and nothing else has a link.
  claim every number, chain in @chains {
    every i, member in chain.members {
      member < @links.size
        and @links[member] is some(link)
        and link.chain == number
        and link.previous == chain.members.get(i - 1)
        and link.next == chain.members.get(i + 1)
    }
  }
  claim every member, slot in @links {
    if slot is some(link) {
      link.chain < @chains.size and @chains[link.chain].members.has(member)
    }
  }

pub fn Chains.new() -> Chains {
  claim every member: Size { result.chain_of(member) is none }
  claim result.layout() == Layout.empty()

  Chains { chains: [], links: [] }
}

pub spec fn Chains.members(self, chain: Size) -> [Size] {
  if chain < @chains.size { @chains[chain].members } else { [] }
}

// Whether the chains are as they were before, in the same order, but without one member.
pub spec fn Chains.drops(self, before: Chains, member: Size) -> Bool {
  every chain: Size {
    @members(chain) == before.members(chain).filter(other => other != member)
  }
}

// Whether a member has gone to the end of a chain, unless it was in it, and the rest are in order.
pub spec fn Chains.moves(self, before: Chains, chain: Size, member: Size) -> Bool {
  @members(chain)
      == before.members(chain) + (if before.chain_of(member) == chain { [] } else { [member] })
    and every number: Size {
      number == chain or @members(number) == before.members(number).filter(other => other != member)
    }
}

pub fn Chains.chain_of(self, member: Size) -> Size? { (try @links.get(member))?.chain }

pub fn Chains.size(self, chain: Size) -> Size {
  claim result == @members(chain).size

  if chain < @chains.size { @chains[chain].size } else { 0 }
}

pub fn Chains.first(self, chain: Size) -> Size? {
  claim result == @members(chain).get(0)
  claim if result is some(member) {
    @chain_of(member) == chain
  } else {
    every member: Size { @chain_of(member) != chain }
  }

  (try @chains.get(chain)).first
}

fn Chains.after(self, member: Size) -> Size? { (try (try @links.get(member))).next }

// Adds a member at the end of a chain.
pub fn Chains.push(edit self, chain: Size, member: Size) {
  require @chain_of(member) is none
  claim @chain_of(member) == chain
  claim every other: Size {
    other == member or @chain_of(other) == (old self).chain_of(other)
  }

  claim @members(chain) == (old self).members(chain) + [member]
  claim every other: Size {
    other == chain or @members(other) == (old self).members(other)
  }

  // A chain has no more members than there are links, so its size can't overflow.
  proof pigeonhole_in_range(@members(chain), other => other, 0, @links.size)

  @chains.grow_to(chain + 1, Chain {})
  @links.grow_to(member + 1, none)

  edit ends = @chains[chain]
  @links[member] = Link { chain, previous: ends.last, next: none }
  if ends.last is some(last) {
    edit link = @links[last] else never
    link.next = member
  } else {
    ends.first = member
  }

  ends.last = member
  ends.size += 1
  ends.members = proof_only(ends.members + [member])
}

// Takes a member out of its chain, and leaves the others in their order.
pub fn Chains.remove(edit self, member: Size) {
  require @chain_of(member) is not none
  claim @chain_of(member) is none
  claim every other: Size {
    other == member or @chain_of(other) == (old self).chain_of(other)
  }

  claim every chain: Size {
    @size(chain) == (old self).size(chain) - Int((old self).chain_of(member) == chain)
  }

  claim @drops(old self, member)

  Link { chain, previous, next } = @links[member].take() else never
  edit ends = @chains[chain]
  spec was = ends.members
  spec at = was.find(member) else 0
  prove was[at] == member and previous == was.get(at - 1) and next == was.get(at + 1)

  if previous is some(before) {
    edit link = @links[before] else never
    link.next = next
  } else {
    ends.first = next
  }

  if next is some(after) {
    edit link = @links[after] else never
    link.previous = previous
  } else {
    ends.last = previous
  }

  ends.size -= 1
  ends.members = proof_only(was.without(at))

  prove every i, other in ends.members {
    @links[other] is some(link) and link.next == ends.members.get(i + 1)
  }

  prove every number: Size {
    (old self).members(number).filter(other => other != member)
      == if number == chain { was.without(at) } else { (old self).members(number) }
  } by {
    filtered_out((old self).members(number), member)
  }
}

// Where a member stands: in which chain, and after which other member, unless it's the first.
pub data Place { chain: Size, previous: Size? }

pub fn Chains.place_of(self, member: Size) -> Place {
  require @chain_of(member) is not none

  link = @links[member] else never
  Place { chain: link.chain, previous: link.previous }
}

// Adds a member at any place in a chain, such as the one that it was removed from.
pub fn Chains.insert(edit self, member: Size, place: Place) {
  require @chain_of(member) is none
  require if place.previous is some(previous) { @chain_of(previous) == place.chain }
  claim @chain_of(member) == place.chain
  claim every other: Size {
    other == member or @chain_of(other) == (old self).chain_of(other)
  }

  claim @members(place.chain) == inserted((old self).members(place.chain), member, place.previous)
  claim every other: Size {
    other == place.chain or @members(other) == (old self).members(other)
  }

  proof pigeonhole_in_range(@members(place.chain), other => other, 0, @links.size)

  Place { chain, previous } = place
  @chains.grow_to(chain + 1, Chain {})
  @links.grow_to(member + 1, none)

  edit ends = @chains[chain]
  spec was = ends.members
  spec at = position_after(was, previous)
  prove previous == was.get(at - 1)

  var next = ends.first
  if previous is some(before) {
    edit link = @links[before] else never
    next = replace(edit link.next, member)
  } else {
    ends.first = member
  }

  prove next == was.get(at)
  if next is some(after) {
    edit link = @links[after] else never
    link.previous = member
  } else {
    ends.last = member
  }

  @links[member] = Link { chain, previous, next }
  ends.size += 1
  ends.members = proof_only(inserted(ends.members, member, previous))
}

// Moves a member to any place, and returns the one that it left.
pub fn Chains.exchange_place(edit self, member: Size, place: Place) -> Place {
  require @chain_of(member) is not none
  require if place.previous is some(previous) {
    previous != member and @chain_of(previous) == place.chain
  }

  claim @chain_of(member) == place.chain and result.chain == (old self).chain_of(member)
  claim every other: Size {
    other == member or @chain_of(other) == (old self).chain_of(other)
  }

  claim @layout() == (old self).layout().without(member).with_member(member, place)
  claim @layout().without(member).has_place(result)
  claim @layout().without(member).with_member(member, result) == (old self).layout()

  spec before = self
  left = @place_of(member)
  @remove(member)
  spec between = self
  proof layout_after_drop(before, between, member)
  proof goes_back(before, member)
  @insert(member, place)
  proof layout_after_insert(between, self, member, place)
  left
}

// The position that follows a member, or else the first.
spec fn position_after(members: [Size], previous: Size?) -> Int {
  if previous is some(before) and members.find(before) is some(at) { at + 1 } else { 0 }
}

spec fn inserted(members: [Size], member: Size, previous: Size?) -> List<Size> {
  at = position_after(members, previous)
  members[..at] + [member] + members[at..]
}

// Moves a member to the end of another chain. If it's in that chain already, it keeps its place.
pub fn Chains.move_to_end(edit self, chain: Size, member: Size) {
  require @chain_of(member) is not none
  claim @chain_of(member) == chain
  claim every other: Size {
    other == member or @chain_of(other) == (old self).chain_of(other)
  }

  claim @moves(old self, chain, member)

  if @chain_of(member) == chain { return }
  @remove(member)
  @push(chain, member)
}

// Moves every member of one chain to the end of another, in their order.
pub fn Chains.move_all(edit self, from: Size, to: Size) {
  require from != to
  claim every member: Size {
    @chain_of(member)
      == if (old self).chain_of(member) == from { some(to) } else { (old self).chain_of(member) }
  }

  claim @members(to) == (old self).members(to) + (old self).members(from)
  claim every other: Size {
    other == from or other == to or @members(other) == (old self).members(other)
  }

  for moved in 0..@size(from) {
    // What has left the front of one chain is at the back of the other.
    invariant @members(to) == (old self).members(to) + (old self).members(from)[..moved]
    invariant @members(from) == (old self).members(from)[moved..]

    invariant every other: Size {
      @chain_of(other) == (old self).chain_of(other)
        or ((old self).chain_of(other) == from and @chain_of(other) == to)
    }

    member = @first(from) else never
    @remove(member)
    @push(to, member)
  }
}

// Gives back the memory of the chains after the last one that has members, or of the links after
// the last member's, or both.
pub fn Chains.shrink(edit self, has_spare_chains: Bool, has_spare_links: Bool) {
  claim every member: Size { @chain_of(member) == (old self).chain_of(member) }
  claim every chain: Size { @members(chain) == (old self).members(chain) }
  claim @layout() == (old self).layout()

  if has_spare_chains {
    @chains.truncate((@chains.find_last_where(chain => chain.size > 0) else -1) + 1)
    @chains.shrink_to_fit()
  }

  if has_spare_links {
    @links.truncate((@links.find_last_where(link => link is not none) else -1) + 1)
    @links.shrink_to_fit()
  }
}

// The same chains in the same order, once the arenas that number them have been compacted. It has
// just the chains and members that were given new numbers.
pub fn Chains.renumbered(self, chain_moves: Moves, member_moves: Moves) -> Chains {
  claim every member: Size {
    result.chain_of(member) == @moved_chain_of(member, chain_moves, member_moves)
  }

  spec moves_all = every member: Size {
    @chain_of(member) is none or member_moves.new_slot(member) is not none
  }

  claim if moves_all {
    every chain, id in chain_moves.old_ids {
      result.members(chain) == new_numbers(@members(id.slot), member_moves)
    }
  }

  var moved = Chains.new()
  moved.chains.reserve(chain_moves.old_ids.size)
  moved.links.reserve(member_moves.old_ids.size)
  for chain, id in chain_moves.old_ids {
    invariant every member: Size {
      wanted = @moved_chain_of(member, chain_moves, member_moves)
      moved.chain_of(member)
        == if wanted is some(number) and number < chain { wanted } else { none }
    }

    invariant if moves_all {
      @is_renumbered_up_to(chain, moved, chain_moves, member_moves)
    }

    invariant every later: Size { later < chain or moved.members(later) == [] }

    var walk = @walk(id.slot)
    for done in 0..@size(id.slot) {
      invariant walk.rest == @members(id.slot)[done..]
      invariant every member: Size {
        if walk.rest.has(member) { @chain_of(member) == id.slot }
      }

      invariant every member: Size {
        wanted = @moved_chain_of(member, chain_moves, member_moves)
        moved.chain_of(member)
          == if wanted is some(number)
              and number <= chain
              and not walk.rest.has(member_moves.old_ids[member].slot) {
                wanted
              } else {
                none
              }
      }

      invariant if moves_all {
        @is_renumbered_up_to(chain, moved, chain_moves, member_moves)
          and moved.members(chain) == new_numbers(@members(id.slot)[..done], member_moves)
      }

      invariant every later: Size { later <= chain or moved.members(later) == [] }

      old_member = walk.next() else never
      if member_moves.new_slot(old_member) is some(member) { moved.push(chain, member) }
    }
  }

  moved
}

// Whether `moved` has the right members in each chain before this one.
spec fn Chains.is_renumbered_up_to(
  self,
  end: Int,
  moved: Chains,
  chain_moves: Moves,
  member_moves: Moves,
) -> Bool {
  every chain, id in chain_moves.old_ids {
    chain >= end or moved.members(chain) == new_numbers(@members(id.slot), member_moves)
  }
}

// The new numbers of some members, which mean nothing unless each was given one.
pub spec fn new_numbers(members: [Size], moves: Moves) -> List<Size> {
  members.map(member => moves.new_slot(member) else 0)
}

// The new number of the chain that has the member with this new number.
pub spec fn Chains.moved_chain_of(
  self,
  member: Size,
  chain_moves: Moves,
  member_moves: Moves,
) -> Size? {
  id = try member_moves.old_ids.get(member)
  chain_moves.new_slot(try @chain_of(id.slot))
}

// Goes along one chain, from its first member to its last.
pub type Walk { chains: read Chains, at: Size?, pub readonly rest: ProofOnly<List<Size>> }
  claim @at == @rest.get(0)
  claim every i, member in @rest { @chains.after(member) == @rest.get(i + 1) }
  claim every j in 0..@rest.size {
    every i in 0..j { @rest[i] != @rest[j] }
  }

pub fn Chains.walk(self, chain: Size) -> Walk {
  claim result.rest == @members(chain) and result.rest.size == @size(chain)
  claim every member: Size { result.rest.has(member) == (@chain_of(member) == chain) }

  Walk { chains: self, at: @first(chain), rest: proof_only(@members(chain)) }
}

pub Walk is Iterator {
  fn next(edit self) -> Size? {
    claim if result is some(member) {
      old @rest == [member] + @rest and not @rest.has(member)
    } else {
      old @rest == [] and @rest == []
    }

    member = try @at
    @at = @chains.after(member)
    @rest = proof_only(@rest[1..])
    member
  }
}

pub spec fn Walk.remaining(self) -> [Size] { @rest }

// A member is in its own chain exactly once, and isn't in any other.
pub proof fn each_is_listed_once(chains: Chains, chain: Size, member: Size) {
  claim chains.members(chain).count_of(member) == Int(chains.chain_of(member) == chain)
}

// Filtering a member out of a list that has no repeats takes it from its one place, if it has one.
proof fn filtered_out(members: [Size], member: Size) {
  require members.all_distinct(other => other)
  claim members.filter(other => other != member)
    == if members.find(member) is some(at) { members.without(at) } else { members }
}
