// Why a CountedSet's two searches give the same count as a look at each page.
part of page_sets

proof fn counts_each_page(counted: CountedSet, first: Page, end: Page) {
  require first <= end
  claim counted.count_below(end) - counted.count_below(first)
    == range_list(first, end).count(page => counted.set.has(page))

  if first < end { counts_each_page(counted, first, end - 1) }
}
