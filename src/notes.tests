import ./by_page { Entries, Lines }
import ./counterexamples { Counterexample }
import ./samples { declarations_of, declared, mapped }
import ./shares { Shares }

test "a write to a page that only one side reaches doesn't justify a mode" {
  mappings = [
    mapped(0, 0, 10, 20, :read_only),
    mapped(0, 0, 15, 20, :write_only),
    mapped(1, 0, 0, 15, :read_only),
  ]
  line = declared(0, 1, 10, 20, :outbound)
  expect list([line], mappings) == [
    Note {
      line,
      unused: Unused { count: 5, runs: [PageRange { first: 15, end: 20 }] },
      narrower: Mode.read_only,
    },
  ]
}

test "a line is judged by itself, even if another says the same" {
  mappings = [mapped(0, 0, 10, 20, :read_write), mapped(1, 0, 10, 20, :read_only)]
  lines = [
    declared(0, 1, 10, 20, :outbound),
    declared(0, 1, 10, 20, :outbound, line_number: 2),
    declared(0, 1, 12, 13, :read_write, line_number: 3),
  ]
  expect list(lines, mappings) == [Note { line: lines[2], unused: none, narrower: Mode.outbound }]
}

test "a line of every page, to a partner that maps nothing, is unused and not too wide" {
  top = pages.max_physical_pages
  line = declared(0, 1, 0, top, :read_write)
  expect list([line], [mapped(0, 0, top - 1, top, :read_only)])
    == [Note { line, unused: Unused { count: top, runs: [line.pages] }, narrower: none }]
}

test "the notes are the model's, by blocks or by single pages" (entries: Entries, lines: Lines) {
  (mappings, declarations) =
    (by_page.mappings_of(entries), declarations_of(lines, by_page.range_of))
  found = list(declarations, mappings)
  expect found == by_page.notes(mappings, declarations)
  expect found == list(declarations, by_page.single_pages(mappings))
}

// Drops each line's unused pages, and gives it the mode that its note names.
fn trimmed(declarations: [Declaration], mappings: [Mapping]) -> List<Declaration> {
  notes = list(declarations, mappings)
  declarations.flat_map(line => {
    mode = notes.first_where(note => note.line == line)?.narrower else line.mode
    by_page.used_pages(mappings, line).map(page => {
      Declaration { ..line, pages: PageRange { first: page, end: page + 1 }, mode }
    })
  })
}

test "following the notes never makes a table that passes fail" (entries: Entries, lines: Lines) {
  // Few tables pass by chance, so lines are added until this one does.
  mappings = by_page.mappings_of(entries)
  var declarations = declarations_of(lines, by_page.range_of)
  while counterexamples.find(mappings, Shares(declarations))
      is some(Counterexample { page, first, second }) {
    for (a, b) in [(first, second), (second, first)] {
      mode = counterexamples.needed_mode(a.rights, b.rights)
      declarations.push(declared(a.domain, b.domain, page, page + 2, mode, declarations.size + 1))
    }
  }

  expect counterexamples.find(mappings, Shares(trimmed(declarations, mappings))) is none
}
