// Works out the report of --all, or just the part of it that concerns one domain.
import ./aliases { Alias, is_real }
import ./declarations { Declaration }
import ./notes { Note, are_notes_on }
import ./page_sets { PageSet }
import ./pages { Domain, Mapping }
import ./runs { Run, are_aliases_in }
import ./shares { Shares }

// `mapping_count` is the whole table's. With a `domain`, so is `plain_alias`, which is what the
// plain check finds. It isn't printed, but it fails the table even if there are no runs here.
pub data Findings {
  domain: Domain?,
  mapping_count: Size,
  plain_alias: Alias?,
  runs: List<Run>,
  notes: List<Note>,
}

pub fn Findings.is_isolated(self) -> Bool { @runs.is_empty() and @plain_alias is none }

// It's the report of --all on these mappings and lines.
pub spec fn Findings.is_all_of(self, mappings: [Mapping], lines: [Declaration]) -> Bool {
  @domain is none
    and @mapping_count == mappings.size
    and @plain_alias is none
    and are_aliases_in(mappings, lines, @runs)
    and are_notes_on(lines, mappings, @notes)
}

pub fn Findings.of_all(mappings: [Mapping], shares: Shares) -> Findings {
  claim result.is_all_of(mappings, shares.declarations)
  claim result.is_isolated() == aliases.is_isolated(shares.declarations, mappings)

  Findings {
    domain: none,
    mapping_count: mappings.size,
    plain_alias: none,
    runs: runs.find_all(mappings, shares),
    notes: notes.list(shares.declarations, mappings),
  }
}

// Of the other domains' aliases it only looks for one, however many there are.
pub fn Findings.of_domain(
  domain: Domain,
  take mappings: List<Mapping>,
  shares: Shares,
) -> Findings {
  claim result.domain == domain
  claim result.is_isolated() == aliases.is_isolated(shares.declarations, old mappings)
  claim every run in result.runs { is_real(shares.declarations, old mappings, run.alias) }
  claim if result.plain_alias is some(alias) { is_real(shares.declarations, old mappings, alias) }

  mapping_count = mappings.size
  plain_alias = aliases.find(mappings, shares)

  keep_overlapping(domain, edit mappings)
  lines = shares.declarations.filter(line => line.domain == domain or line.partner == domain)
  found = runs.find_with(domain, mappings, shares)
  prove if found.first() is some(run) { is_real(shares.declarations, old mappings, run.alias) }

  Findings { domain, mapping_count, plain_alias, runs: found, notes: notes.list(lines, mappings) }
}

// A domain's aliases and notes only depend on who reaches the pages that it does.
fn keep_overlapping(domain: Domain, edit mappings: List<Mapping>) {
  own = mappings.filter(mapping => mapping.domain == domain)
  reached = PageSet.of(own.map(mapping => mapping.pages))
  mappings.retain(mapping => reached.meets(mapping.pages))
}
