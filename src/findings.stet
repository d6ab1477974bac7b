// Works out the report of --all, or just the part of it that concerns one domain.
part lemmas/one_domain

import ./aliases { Alias, are_aliases_in, lists_every_breach }
import ./counterexamples { is_real }
import ./declarations { Declaration, are_in_line_order }
import ./notes { Note, are_notes_on }
import ./page_sets { PageSet }
import ./pages { Domain, Mapping, Page, are_disjoint, reaches }
import ./shares { Shares }
import ./verdicts { Verdict }

// With a `domain`, the aliases and notes are only those that concern it. The verdict is always the
// whole table's, so it can fail the table even if there are no aliases here.
pub data Findings { domain: Domain?, verdict: Verdict, aliases: List<Alias>, notes: List<Note> }

// What holds of both kinds of report: the verdict is right, and the aliases are real, and have each
// page on which a pair of domains that was asked about breaks the rule.
pub spec fn Findings.are_true_of(self, mappings: [Mapping], lines: [Declaration]) -> Bool {
  @verdict.is_right_about(mappings, lines)
    and lists_every_breach(@domain, mappings, lines, @aliases)
    and every alias in @aliases { is_real(lines, mappings, alias.start) }
}

// It's the report of --all on these mappings and lines.
pub spec fn Findings.is_all_of(self, mappings: [Mapping], lines: [Declaration]) -> Bool {
  @domain is none
    and @verdict.is_right_about(mappings, lines)
    and @verdict.passes() == @aliases.is_empty()
    and are_aliases_in(mappings, lines, @aliases)
    and are_notes_on(lines, mappings, @notes)
    and notes.are_sorted(@notes)
}

// It passes just when the report of --all does, and has just those of its aliases and notes that
// concern the domain, in its order.
spec fn Findings.is_part_of(self, all: Findings) -> Bool {
  @domain is some(own)
    and @verdict.passes() == all.verdict.passes()
    and @aliases == all.aliases.filter(alias => alias.concerns(own))
    and @notes == all.notes.filter(note => note.line.domain == own or note.line.partner == own)
}

// It's the report of --domain on these mappings and lines.
pub spec fn Findings.is_domain_part_of(self, mappings: [Mapping], lines: [Declaration]) -> Bool {
  every all: Findings {
    if are_in_line_order(lines) and all.is_all_of(mappings, lines) { @is_part_of(all) }
  }
}

pub fn Findings.of_all(mappings: [Mapping], shares: Shares) -> Findings {
  claim result.are_true_of(mappings, shares.declarations)
  claim result.is_all_of(mappings, shares.declarations)

  found = aliases.find_all(mappings, shares)
  verdict: Verdict = match found.first() {
    some(alias) => :aliased(alias.start)
    none => :isolated(mappings.size)
  }

  noted = notes.list(shares.declarations, mappings)
  Findings { domain: none, verdict, aliases: found, notes: noted }
}

// The verdict is the plain check's, so that the other domains' aliases are never listed.
pub fn Findings.of_domain(
  domain: Domain,
  take mappings: List<Mapping>,
  shares: Shares,
) -> Findings {
  claim result.domain == domain and result.are_true_of(old mappings, shares.declarations)
  claim if are_disjoint(old mappings) {
    result.is_domain_part_of(old mappings, shares.declarations)
  }

  verdict = Verdict.of(mappings, shares)

  keep_overlapping(domain, edit mappings)
  lines = shares.declarations.filter(line => line.concerns(domain))
  found = aliases.find_with(domain, mappings, shares)
  noted = notes.list(lines, mappings)

  proof domain_gets_its_part(domain, shares.declarations, old mappings, mappings, found, noted)

  Findings { domain, verdict, aliases: found, notes: noted }
}

// `kept` is a part of the mappings, and lacks none that has a page which the domain reaches.
spec fn has_all_overlapping(kept: [Mapping], domain: Domain, mappings: [Mapping]) -> Bool {
  (every mapping in kept { mappings.has(mapping) }) and every mapping in mappings {
    every page: Page {
      if mapping.pages.has(page) and reaches(mappings, domain, page) { kept.has(mapping) }
    }
  }
}

// A domain's aliases and notes only depend on who reaches the pages that it does.
fn keep_overlapping(domain: Domain, edit mappings: List<Mapping>) {
  claim has_all_overlapping(mappings, domain, old mappings)

  own = mappings.filter(mapping => mapping.domain == domain)
  reached = PageSet.of(own.map(mapping => mapping.pages))
  mappings.retain(mapping => reached.meets(mapping.pages))
}
