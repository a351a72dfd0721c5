// Facts about any list, whatever it came from. None of this is compiled.

part of stablegraph

// Two filters in a row are the same as one that makes both tests.
proof fn filtered_twice<T: Exact>(
  items: [T],
  first: fn(T) -> Bool,
  second: fn(T) -> Bool,
  both: fn(T) -> Bool,
) {
  require every item in items { both(item) == (first(item) and second(item)) }
  claim identical(items.filter(first).filter(second), items.filter(both))
}

// Leaving out the repeats of a list that has none changes nothing.
proof fn has_no_repeats(edges: [Edge]) {
  require edges.all_distinct(edge => edge)
  claim without_repeats(edges) == edges

  if edges.size > 0 { has_no_repeats(edges[..edges.size - 1]) }
}
