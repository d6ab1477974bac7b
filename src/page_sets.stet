// A set of physical pages that can say, in one search, how far a run of its pages goes.
part lemmas/page_counts

import ./pages { Page, PageRange, max_physical_pages }

pub type PageSet { runs: List<PageRange> }
  // The runs are in order, with a gap between any two.
  claim are_apart(@runs)

pub spec fn are_apart(runs: [PageRange]) -> Bool {
  every j in 0..runs.size {
    every i in 0..j { runs[i].end < runs[j].first }
  }
}

pub spec fn any_has(ranges: [PageRange], page: Int) -> Bool {
  any range in ranges { range.has(page) }
}

pub spec fn PageSet.has(self, page: Int) -> Bool { any_has(@runs, page) }

// The ranges may overlap, and be in any order.
pub fn PageSet.of(ranges: [PageRange]) -> PageSet {
  claim every page: Page { result.has(page) == any_has(ranges, page) }

  var sorted = copy ranges
  sorted.sort_by_int(range => range.first)

  var runs = List<PageRange>()
  for at, range in sorted {
    invariant every page: Page { any_has(runs, page) == any_has(sorted[..at], page) }

    append(edit runs, range)
  }

  PageSet { runs }
}

fn append(edit runs: List<PageRange>, range: PageRange) {
  proved require are_apart(runs), every run in runs { run.first <= range.first }
  claim are_apart(runs), every run in runs { run.first <= range.first }
  claim every page: Page {
    any_has(runs, page) == (any_has(old runs, page) or range.has(page))
  }

  if runs.last() is some(last) and range.first <= last.end {
    runs[runs.size - 1] = PageRange { first: last.first, end: max(last.end, range.end) }
  } else {
    runs.push(range)
  }
}

// Returns the first page from `start` on that isn't in the set.
pub fn PageSet.next_missing(self, start: Page) -> Page {
  claim result >= start and not @has(result)
  claim every page in start..result { @has(page) }

  at = @runs.partition_point(run => run.end <= start)
  if @runs.get(at) is some(run) and run.first <= start { run.end } else { start }
}

// Returns the first page from `start` on that's in the set, or else the end of all pages.
pub fn PageSet.next_present(self, start: Page) -> Page {
  claim result >= start and (@has(result) or result == max_physical_pages)
  claim every page in start..result { not @has(page) }

  run = @runs.get(@runs.partition_point(each => each.end <= start)) else return max_physical_pages
  max(run.first, start)
}

// Returns the first page after `start` at which the set begins or ends, or else the end of all
// pages.
pub fn PageSet.next_edge(self, start: Page) -> Page {
  claim result == max_physical_pages or (result > start and @has(result) != @has(start))
  claim every page in start..result { @has(page) == @has(start) }

  max(@next_missing(start), @next_present(start))
}

pub fn PageSet.page_count(self) -> Int { @runs.sum(run => run.end - run.first) }

// The pages that are in all three. It skips from each set's next page to the others', so a large
// set costs little where a small one has nothing.
pub fn PageSet.common_to(a: PageSet, b: PageSet, c: PageSet) -> PageSet {
  claim every page: Page {
    result.has(page) == (a.has(page) and b.has(page) and c.has(page))
  }

  var runs = List<PageRange>(), page: Page = 0
  while page < max_physical_pages {
    invariant every each: Page {
      any_has(runs, each) == (each < page and a.has(each) and b.has(each) and c.has(each))
    }

    next = c.next_present(b.next_present(a.next_present(page)))
    if next > page {
      page = next
    } else {
      end = min(a.next_missing(page), min(b.next_missing(page), c.next_missing(page)))
      append(edit runs, PageRange { first: page, end })
      page = end
    }
  }

  PageSet { runs }
}

pub fn PageSet.meets(self, range: PageRange) -> Bool {
  claim result == any page in range.first..range.end { @has(page) }

  @next_present(range.first) < range.end
}

// The lowest runs of the range's pages that aren't in the set, up to `limit` of them.
pub fn PageSet.gaps_in(self, range: PageRange, limit: Size) -> List<PageRange> {
  claim result.size <= limit and are_apart(result)
  claim every gap in result { @has_gap(gap, range) }
  claim every page in range.first..range.end {
    @has(page)
      or any_has(result, page)
      or (result.size == limit and every gap in result { gap.end < page })
  }

  var gaps = List<PageRange>(), first = @next_missing(range.first)
  while first < range.end and gaps.size < limit {
    end = min(@next_present(first), range.end)
    gaps.push(PageRange { first, end })
    first = @next_missing(end)
  }

  gaps
}

// It's a longest run of the range's pages that aren't in the set.
spec fn PageSet.has_gap(self, gap: PageRange, range: PageRange) -> Bool {
  (every page in gap.first..gap.end { range.has(page) and not @has(page) })
    and (gap.first == range.first or @has(gap.first - 1))
    and (gap.end == range.end or @has(gap.end))
}

// A set that can count its pages in any range by two searches. `totals[i]` counts its first i runs.
pub type CountedSet { pub readonly set: PageSet, totals: List<Int> }
  claim are_totals_of(@totals, @set.runs)

spec fn are_totals_of(totals: [Int], runs: [PageRange]) -> Bool {
  totals.size == runs.size + 1
    and every at, run in runs { totals[at + 1] == totals[at] + (run.end - run.first) }
}

pub fn CountedSet.new(take set: PageSet) -> CountedSet {
  claim result.set == old set

  var totals: List<Int> = [0]
  for at, run in set.runs { totals.push(totals[at] + (run.end - run.first)) }

  CountedSet { set, totals }
}

pub fn CountedSet.count_in(self, range: PageRange) -> Int {
  claim result == range_list(range.first, range.end).count(page => @set.has(page))

  proof counts_each_page(self, range.first, range.end)
  @count_below(range.end) - @count_below(range.first)
}

fn CountedSet.count_below(self, page: Page) -> Int {
  at = @set.runs.partition_point(run => run.end <= page)
  @totals[at] + if @set.runs.get(at) is some(run) { max(page - run.first, 0) } else { 0 }
}
