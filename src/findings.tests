import ./by_page { Entries, Lines }
import ./samples { declarations_of, domain_count }

test "a domain's findings are the model's for its own pairs, with the whole table's verdict" (
  entries: Entries,
  lines: Lines,
) {
  (mappings, declarations) =
    (by_page.mappings_of(entries), declarations_of(lines, by_page.range_of))
  shares = Shares(declarations)
  listed = by_page.aliases_in(mappings, declarations)
  expect Findings.of_all(mappings, shares) == Findings {
    domain: none,
    verdict: if listed.is_empty() { :isolated(mappings.size) } else { :aliased(listed[0].start) },
    aliases: listed,
    notes: by_page.notes(mappings, declarations),
  }

  verdict: Verdict = match counterexamples.find(mappings, shares) {
    some(example) => :aliased(example)
    none => :isolated(mappings.size)
  }

  expect verdict.passes() == listed.is_empty()
  for domain in 0..Domain(domain_count) {
    expect Findings.of_domain(domain, mappings, shares) == Findings {
      domain,
      verdict,
      aliases: by_page.aliases_with(domain, mappings, declarations),
      notes: by_page.notes_with(domain, mappings, declarations),
    }
  }
}
