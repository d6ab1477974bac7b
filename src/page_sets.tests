fn set_of(bounds: [(Page, Page)]) -> PageSet {
  PageSet.of(bounds.map(((first, end)) => PageRange { first, end }))
}

test "ranges that touch, overlap or nest make one run" {
  set = set_of([(20, 30), (5, 10), (10, 12), (6, 7), (11, 15)])
  expect [4, 5, 14, 15, 19, 20, 30].map(start => set.next_missing(start))
    == [4, 15, 15, 15, 19, 30, 30]
}

test "a set may be empty, or have every page" {
  expect set_of([]).next_missing(7) == 7
  expect set_of([(0, pages.max_physical_pages)]).next_missing(7) == pages.max_physical_pages
}

test "the next edge is where a run begins or ends" {
  set = set_of([(20, 30), (5, 10), (10, 15)])
  expect [4, 5, 14, 15, 20, 30].map(start => set.next_edge(start))
    == [5, 15, 15, 20, 30, max_physical_pages]
}

// A set of the pages from 0 to 7 whose bits are set.
fn set_from(bits: u8) -> PageSet {
  set_of(pages_from(bits).map(page => (Page(page), Page(page + 1))))
}

fn pages_from(bits: u8) -> List<Int> {
  List.filled_by(8, page => page).filter(page => ((bits >> page) & 1) == 1)
}

test "three sets have the pages in common that their bits do" (a: u8, b: u8, c: u8) {
  expect PageSet.common_to(set_from(a), set_from(b), set_from(c)).runs == set_from(a & b & c).runs
}

test "what sets have in common may end with the top page" {
  top = max_physical_pages
  all = set_of([(0, top)])
  ends = set_of([(0, 1), (top - 1, top)])
  expect PageSet.common_to(all, ends, all).runs == ends.runs
}

test "a range has the set's pages that lie in it" (bits: u8) {
  counted = CountedSet(set_from(bits))
  for first in 0..9 {
    for end in first + 1..=9 {
      count = pages_from(bits).count(page => first <= page < end)
      expect counted.count_in(PageRange { first, end }) == count
      expect counted.set.meets(PageRange { first, end }) == (count > 0)
    }
  }
}
