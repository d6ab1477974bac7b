fn set_of(bounds: [(Page, Page)]) -> PageSet {
  PageSet.of(bounds.map(((first, end)) => PageRange { first, end }))
}

test "ranges that touch, overlap or nest make one run" {
  set = set_of([(20, 30), (5, 10), (10, 12), (6, 7), (11, 15)])
  expect [4, 5, 14, 15, 19, 20, 30].map(start => set.next_missing(start))
    == [4, 15, 15, 15, 19, 30, 30]
}

test "a set may be empty, or have every page" {
  expect set_of([]).next_missing(7) == 7
  expect set_of([(0, pages.max_physical_pages)]).next_missing(7) == pages.max_physical_pages
}

test "the next edge is where a run begins or ends" {
  set = set_of([(20, 30), (5, 10), (10, 15)])
  expect [4, 5, 14, 15, 20, 30].map(start => set.next_edge(start))
    == [5, 15, 15, 20, 30, max_physical_pages]
}
