test "a removed id isn't mistaken for the one that takes its slot" {
  var names = Arena<Text>.new()
  first = names.add("first")
  expect names.remove(first) == "first"
  second = names.add("second")
  expect second.slot == first.slot
  expect names.get(second) == "second" and names.get(first) is none and not names.has(first)
}

test "a steady turnover of values needs no more slots" {
  var numbers = Arena<Int>.new()
  for n in 0..1000 { expect numbers.remove(numbers.add(n)) == n }
  expect numbers.size() == 0 and numbers.slot_count() == 1
}
