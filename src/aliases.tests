import ./by_page { Entries, Lines }
import ./samples { declarations_of, declared, mapped }

fn bounds(mappings: [Mapping], declarations: [Declaration]) -> List<(Int, Int)> {
  list(Reach(mappings), Shares(declarations)).map(alias => (Int(alias.start.page), Int(alias.end)))
}

test "an alias goes on past the ends of entries and lines, and past a third domain" {
  mappings = [
    mapped(0, 0, 10, 20, :read_write),
    mapped(1, 90, 10, 15, :read_only),
    mapped(1, 30, 15, 20, :read_only),
    mapped(2, 0, 12, 13, :read_only),
  ]

  lines = [
    declared(0, 1, 0, 14, :read_write),
    declared(0, 1, 14, 30, :outbound),
    declared(0, 1, 14, 30, :inbound),
    declared(0, 1, 16, 17, :read_only),
  ]

  expect bounds(mappings, lines) == [(10, 20), (12, 13), (12, 13)]
}

test "an alias ends where an access's rights change, and not where another address's do" {
  mappings = [
    mapped(0, 0, 10, 20, :read_only),
    mapped(1, 50, 10, 20, :read_write),
    mapped(1, 0, 12, 14, :write_only),
    mapped(1, 90, 16, 18, :write_only),
  ]

  expect bounds(mappings, []) == [(10, 12), (12, 14), (14, 20)]
}

test "an alias may end with the top page" {
  top = pages.max_physical_pages
  mappings = [mapped(0, 0, top - 9, top, :read_only), mapped(1, 0, top - 5, top, :read_only)]
  expect bounds(mappings, [declared(0, 1, top - 1, top, :inbound)])
    == [(top - 5, top - 1), (top - 1, top)]
}

test "the aliases are the model's, by blocks or by single pages" (entries: Entries, lines: Lines) {
  (mappings, declarations) =
    (by_page.mappings_of(entries), declarations_of(lines, by_page.range_of))
  shares = Shares(declarations)
  found = list(Reach(mappings), shares)
  expect found == by_page.aliases_in(mappings, declarations)
  expect found == list(Reach(by_page.single_pages(mappings)), shares)
  expect found.is_empty() == (counterexamples.find(mappings, shares) is none)
}
