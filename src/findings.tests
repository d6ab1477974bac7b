import ./by_page { Entries, Lines }

test "a domain's findings are the model's for its own pairs, with the whole table's verdict" (
  entries: Entries,
  lines: Lines,
) {
  (mappings, declarations) = (by_page.mappings_of(entries), by_page.declarations_of(lines))
  shares = Shares(declarations)
  whole = Findings {
    domain: none,
    mapping_count: mappings.size,
    plain_alias: none,
    aliases: by_page.aliases_in(mappings, declarations),
    notes: by_page.notes(mappings, declarations),
  }

  expect Findings.of_all(mappings, shares) == whole
  for domain in 0..Domain(by_page.domain_count) {
    found = Findings.of_domain(domain, mappings, shares)
    expect found.is_isolated() == whole.aliases.is_empty()
    expect found == Findings {
      ..whole,
      domain,
      plain_alias: counterexamples.find(mappings, shares),
      aliases: by_page.aliases_with(domain, mappings, declarations),
      notes: by_page.notes_with(domain, mappings, declarations),
    }
  }
}
