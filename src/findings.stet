// Works out the report of --all, or just the part of it that concerns one domain.
import ./counterexamples { Counterexample, is_real }
import ./declarations { Declaration, are_in_line_order }
import ./notes { Note, are_notes_on }
import ./page_sets { PageSet }
import ./pages { Domain, Mapping, are_disjoint }
import ./reach { has_all_overlapping }
import ./aliases { Alias, are_aliases_in }
import ./shares { Shares }

// `mapping_count` is the whole table's. With a `domain`, so is `plain_alias`, which is what the
// plain check finds. It isn't printed, but it fails the table even if there are no aliases here.
pub data Findings {
  domain: Domain?,
  mapping_count: Size,
  plain_alias: Counterexample?,
  aliases: List<Alias>,
  notes: List<Note>,
}

pub fn Findings.is_isolated(self) -> Bool { @aliases.is_empty() and @plain_alias is none }

// It's the report of --all on these mappings and lines.
pub spec fn Findings.is_all_of(self, mappings: [Mapping], lines: [Declaration]) -> Bool {
  @domain is none
    and @mapping_count == mappings.size
    and @plain_alias is none
    and are_aliases_in(mappings, lines, @aliases)
    and @aliases.is_empty() == counterexamples.is_isolated(lines, mappings)
    and are_notes_on(lines, mappings, @notes)
    and notes.are_sorted(@notes)
}

// It has the verdict of --all, and just those of its aliases and notes that concern the domain, in
// its order.
pub spec fn Findings.is_part_of(self, all: Findings) -> Bool {
  @domain is some(own)
    and @is_isolated() == all.is_isolated()
    and @mapping_count == all.mapping_count
    and @aliases == all.aliases.filter(alias => alias.concerns(own))
    and @notes == all.notes.filter(note => note.line.domain == own or note.line.partner == own)
}

pub fn Findings.of_all(mappings: [Mapping], shares: Shares) -> Findings {
  claim result.is_all_of(mappings, shares.declarations)

  Findings {
    domain: none,
    mapping_count: mappings.size,
    plain_alias: none,
    aliases: aliases.find_all(mappings, shares),
    notes: notes.list(shares.declarations, mappings),
  }
}

// Of the other domains' aliases it only looks for one, however many there are.
pub fn Findings.of_domain(
  domain: Domain,
  take mappings: List<Mapping>,
  shares: Shares,
) -> Findings {
  claim result.domain == domain
  claim result.is_isolated() == counterexamples.is_isolated(shares.declarations, old mappings)
  claim every alias in result.aliases { is_real(shares.declarations, old mappings, alias.start) }
  claim if result.plain_alias is some(example) {
    is_real(shares.declarations, old mappings, example)
  }

  claim every all: Findings {
    if are_disjoint(old mappings)
        and are_in_line_order(shares.declarations)
        and all.is_all_of(old mappings, shares.declarations) {
      result.is_part_of(all)
    }
  }

  mapping_count = mappings.size
  plain_alias = counterexamples.find(mappings, shares)

  keep_overlapping(domain, edit mappings)
  lines = shares.declarations.filter(line => line.concerns(domain))
  found = aliases.find_with(domain, mappings, shares)
  noted = notes.list(lines, mappings)

  prove if found.first() is some(alias) { is_real(shares.declarations, old mappings, alias.start) }

  prove every all: Findings {
    if are_disjoint(old mappings)
        and are_in_line_order(shares.declarations)
        and all.is_all_of(old mappings, shares.declarations) {
      found == all.aliases.filter(alias => alias.concerns(domain))
        and noted == all.notes.filter(note => note.line.concerns(domain))
    }
  } by {
    aliases.domain_gets_its_aliases(
      domain,
      shares.declarations,
      old mappings,
      all.aliases,
      mappings,
      found,
    )
    notes.domain_gets_its_notes(
      domain,
      shares.declarations,
      old mappings,
      all.notes,
      mappings,
      noted,
    )
  }

  Findings { domain, mapping_count, plain_alias, aliases: found, notes: noted }
}

// A domain's aliases and notes only depend on who reaches the pages that it does.
fn keep_overlapping(domain: Domain, edit mappings: List<Mapping>) {
  claim has_all_overlapping(mappings, domain, old mappings)

  own = mappings.filter(mapping => mapping.domain == domain)
  reached = PageSet.of(own.map(mapping => mapping.pages))
  mappings.retain(mapping => reached.meets(mapping.pages))
}
