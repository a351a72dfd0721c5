type Number = Int where 0 <= it < 5
type Call = push(Number, Number) | insert(Number, Number, Number) | remove(Number)

test "chains behave like plain lists" (calls: List<Call>) {
  var chains = Chains.new(), lists = List.filled(5, List<Size>())
  for call in calls {
    match call {
      :push(chain, member) => if not lists.any(list => list.has(member)) {
        chains.push(chain, member)
        lists[chain].push(member)
      }
      :insert(chain, member, wanted) => if not lists.any(list => list.has(member)) {
        at = wanted % (lists[chain].size + 1)
        place = Place { chain, previous: lists[chain].get(at - 1) }
        chains.insert(member, place)
        lists[chain].insert(at, member)
        expect chains.place_of(member) == place
      }
      :remove(member) => if lists.any(list => list.has(member)) {
        chains.remove(member)
        for edit list in lists { list.retain(other => other != member) }
      }
    }

    for chain, list in lists {
      expect chains.walk(chain).list() == list and chains.size(chain) == list.size
      expect list.all(member => chains.chain_of(member) == chain)
    }
  }
}
