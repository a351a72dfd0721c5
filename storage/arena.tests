test "a removed id isn't mistaken for the one that takes its slot" {
  var names = Arena<Text>.new()
  first = names.add("first")
  expect names.remove(first) == "first"
  second = names.add("second")
  expect second.slot == first.slot
  expect names.get(second) == "second" and names.get(first) is none and not names.has(first)
}

test "a steady turnover of values needs no more slots" {
  var numbers = Arena<Int>.new()
  for n in 0..1000 { expect numbers.remove(numbers.add(n)) == n }
  expect numbers.size() == 0 and numbers.slot_count() == 0
}

test "compacting frees the empty slots, and doesn't bring back the ids that they had" {
  var names = Arena<Text>.new()
  ids = ["a", "b", "c", "d"].map(name => names.add(name))
  _ = names.remove(ids[0])
  _ = names.remove(ids[3])
  moves = names.compact()
  expect names.slot_count() == 2
  expect moves.new_id(ids[0]) is none and moves.new_id(ids[3]) is none
  expect names.get(try moves.new_id(ids[1])) == "b" and names.get(try moves.new_id(ids[2])) == "c"

  _ = names.add("e")
  _ = names.add("f")
  expect not ids.any(id => names.has(id))
}

test "values go back under their own ids, and a later one still gets a new id" {
  var names = Arena<Text>.new()
  first = names.add("first")
  _ = names.remove(first)
  second = names.add("second")
  third = names.add("third")

  _ = names.remove(third)
  _ = names.remove(second)
  expect names.restore(Removed { stamp: first.stamp, item: "first" }) == first
  expect names.get(first) == "first" and not names.has(second) and not names.has(third)

  fourth = names.add("fourth")
  expect fourth.slot == third.slot and fourth != third
}

fn ids_of(numbers: Arena<Int>) -> List<Id> {
  var ids = List<Id>()
  while numbers.first_from(if ids.last() is some(last) { last.slot + 1 } else { 0 }) is some(id) {
    ids.push(id)
  }

  ids
}

type Call = add | remove(u8) | shrink

test "an arena reuses its slots latest first, and lists those in use in order" (calls: List<Call>) {
  var numbers = Arena<Int>.new(), freed = List<Size>(), slot_count = 20
  var ids: List<Id> = List.filled_by(slot_count, n => numbers.add(n))
  for call in calls {
    match call {
      :add => {
        id = numbers.add(0)
        expect id.slot == (freed.pop() else slot_count)
        slot_count = max(slot_count, id.slot + 1)
        ids.push(id)
      }
      :remove(pick) => if not ids.is_empty() {
        id = ids.remove(Int(pick) % ids.size)
        _ = numbers.remove(id)
        freed.push(id.slot)
      }
      :shrink => numbers.shrink()
    }

    expect ids_of(numbers) == ids.sorted()
  }
}
