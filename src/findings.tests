import ./by_page { Entries, Lines }
import ./shares { Shares }

test "a domain's findings are the model's for its own pairs, with the whole table's verdict" (
  entries: Entries,
  lines: Lines,
) {
  (mappings, declarations) = (by_page.mappings_of(entries), by_page.declarations_of(lines))
  audit = Audit {
    mapping_count: mappings.size,
    runs: runs.find_all(mappings, Shares(declarations)),
    notes: notes.list(declarations, mappings),
  }

  whole = Findings {
    domain: none,
    is_isolated: by_page.aliases(mappings, declarations).is_empty(),
    mapping_count: mappings.size,
    runs: by_page.aliases(mappings, declarations),
    notes: by_page.notes(mappings, declarations),
  }

  expect Findings(audit, none) == whole
  for domain in 0..Domain(by_page.domain_count) {
    expect Findings(audit, domain) == Findings {
      ..whole,
      domain,
      runs: by_page.aliases_with(domain, mappings, declarations),
      notes: by_page.notes_with(domain, mappings, declarations),
    }
  }
}
