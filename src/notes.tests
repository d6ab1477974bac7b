import ./counterexamples { Counterexample }
import ./by_page { Entries, Lines }
import ./pages { PageRange, Rights }
import ./shares { Shares }

fn mapped(domain: Domain, first: Page, end: Page, rights: Rights) -> Mapping {
  Mapping { domain, device_page: 0, pages: PageRange { first, end }, rights }
}

fn declared(line_number: Int, first: Page, end: Page, mode: Mode) -> Declaration {
  Declaration { line_number, domain: 0, partner: 1, pages: PageRange { first, end }, mode }
}

test "a write to a page that only one side reaches doesn't justify a mode" {
  mappings = [
    mapped(0, 10, 20, :read_only),
    mapped(0, 15, 20, :write_only),
    mapped(1, 0, 15, :read_only),
  ]
  line = declared(1, 10, 20, :outbound)
  expect list([line], mappings) == [
    Note {
      line,
      unused: Unused { count: 5, runs: [PageRange { first: 15, end: 20 }] },
      narrower: Mode.read_only,
    },
  ]
}

test "a line is judged by itself, even if another says the same" {
  mappings = [mapped(0, 10, 20, :read_write), mapped(1, 10, 20, :read_only)]
  lines = [
    declared(1, 10, 20, :outbound),
    declared(2, 10, 20, :outbound),
    declared(3, 12, 13, :read_write),
  ]
  expect list(lines, mappings) == [Note { line: lines[2], unused: none, narrower: Mode.outbound }]
}

test "a line of every page, to a partner that maps nothing, is unused and not too wide" {
  top = pages.max_physical_pages
  line = declared(1, 0, top, :read_write)
  expect list([line], [mapped(0, top - 1, top, :read_only)])
    == [Note { line, unused: Unused { count: top, runs: [line.pages] }, narrower: none }]
}

test "the notes are the model's, by blocks or by single pages" (entries: Entries, lines: Lines) {
  (mappings, declarations) = (by_page.mappings_of(entries), by_page.declarations_of(lines))
  found = list(declarations, mappings)
  expect found == by_page.notes(mappings, declarations)
  expect found == list(declarations, by_page.single_pages(mappings))
}

// Drops each line's unused pages, and gives it the mode that its note names.
fn trimmed(declarations: [Declaration], mappings: [Mapping]) -> List<Declaration> {
  notes = list(declarations, mappings)
  declarations.flat_map(line => {
    mode = notes.first_where(note => note.line == line)?.narrower else line.mode
    by_page.used_pages(mappings, line).map(page => {
      Declaration { ..line, pages: PageRange { first: page, end: page + 1 }, mode }
    })
  })
}

test "following the notes never makes a table that passes fail" (entries: Entries, lines: Lines) {
  // Few tables pass by chance, so lines are added until this one does.
  mappings = by_page.mappings_of(entries)
  var declarations = by_page.declarations_of(lines)
  while counterexamples.find(mappings, Shares(declarations))
      is some(Counterexample { page, first, second }) {
    for (a, b) in [(first, second), (second, first)] {
      declarations.push(Declaration {
        line_number: declarations.size + 1,
        domain: a.domain,
        partner: b.domain,
        pages: PageRange { first: page, end: page + 2 },
        mode: counterexamples.needed_mode(a.rights, b.rights),
      })
    }
  }

  expect counterexamples.find(mappings, Shares(trimmed(declarations, mappings))) is none
}
