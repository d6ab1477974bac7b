// Works out the report of --all, or just the part of it that concerns one domain.
import ./aliases { Alias }
import ./notes { Note }
import ./page_sets { PageSet }
import ./pages { Domain, Mapping }
import ./runs { Run }
import ./shares { Shares }

// `mapping_count` is the whole table's. With a `domain`, so is `plain_alias`, which is what the
// plain check finds. It isn't printed, but it fails the table even if there are no runs here.
pub data Findings {
  domain: Domain?,
  mapping_count: Size,
  plain_alias: Alias?,
  runs: List<Run>,
  notes: List<Note>,
}

pub fn Findings.is_isolated(self) -> Bool { @runs.is_empty() and @plain_alias is none }

pub fn Findings.of_all(mappings: [Mapping], shares: Shares) -> Findings {
  Findings {
    domain: none,
    mapping_count: mappings.size,
    plain_alias: none,
    runs: runs.find_all(mappings, shares),
    notes: notes.list(shares.declarations, mappings),
  }
}

// Of the other domains' aliases it only looks for one, however many there are.
pub fn Findings.of_domain(
  domain: Domain,
  take mappings: List<Mapping>,
  shares: Shares,
) -> Findings {
  mapping_count = mappings.size
  plain_alias = aliases.find(mappings, shares)

  keep_overlapping(domain, edit mappings)
  lines = shares.declarations.filter(line => line.domain == domain or line.partner == domain)
  Findings {
    domain,
    mapping_count,
    plain_alias,
    runs: runs.find_with(domain, mappings, shares),
    notes: notes.list(lines, mappings),
  }
}

// A domain's aliases and notes only depend on who reaches the pages that it does.
fn keep_overlapping(domain: Domain, edit mappings: List<Mapping>) {
  own = mappings.filter(mapping => mapping.domain == domain)
  reached = PageSet.of(own.map(mapping => mapping.pages))
  mappings.retain(mapping => reached.meets(mapping.pages))
}
