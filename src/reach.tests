import ./by_page
import ./samples { domain_count, mapped }

test "the access is the lowest address that can write, or else the lowest" {
  reach = Reach([
    mapped(0, 900, 11, 13, :read_write),
    mapped(0, 700, 12, 13, :write_only),
    mapped(0, 500, 10, 15, :read_only),
    mapped(0, 100, 11, 14, :read_only),
  ])

  expect [9, 10, 11, 12, 13, 14, 15].map(page => reach.access(0, page)?.device_page)
    == [none, 500, 900, 700, 102, 504, none]
  expect reach.access(0, 12)?.rights == :write_only
  expect reach.access(1, 12) is none
}

test "a stretch goes on past a jump in device addresses, up to the top page" {
  top = max_physical_pages
  reach =
    Reach([mapped(0, 7, top - 1, top, :read_only), mapped(0, 512, top - 513, top - 1, :read_only)])
  expect reach.stretches()
    == [Stretch { domain: 0, pages: PageRange { first: top - 513, end: top }, rights: :read_only }]
}

test "the accesses are the model's" (entries: by_page.Entries) {
  mappings = by_page.mappings_of(entries)
  reach = Reach(mappings)
  for domain in 0..Domain(domain_count) {
    for page in 0..=by_page.page_count {
      expect reach.access(domain, page) == by_page.access(mappings, domain, page)
    }
  }
}
