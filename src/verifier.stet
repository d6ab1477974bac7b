// Runs the whole check on a loaded table, and has the walker confirm any alias that it finds.
part escapes

import ./counterexamples { Access, Counterexample, is_forbidden, is_isolated }
import ./contents { Contents, translations_are_true, walker_is_true_to }
import ./declarations { Declaration, are_in_line_order }
import ./findings { Findings }
import ./pages { DevicePage, Domain, Mapping, Page }
import ./aliases { Alias, are_aliases_in, breaks_rule, is_listed }
import ./shares { Shares }
import ./survey { WalkerFault, are_mappings_of, has_every_answer, was_all_covered }
import ./walker { Table, Target }

pub type Verdict = isolated(mapping_count: Size) | aliased(Counterexample)

// The walker was asked about this very address, and gave this page and these rights.
spec fn was_translated(access: Access, page: Page) -> Bool {
  any Table.translate(_, domain, device_page) returned answer {
    domain == access.domain
      and device_page == access.device_page
      and answer.target is some(target)
      and target.page == page
      and target.rights == access.rights
  }
}

spec fn was_confirmed(example: Counterexample) -> Bool {
  was_translated(example.first, example.page) and was_translated(example.second, example.page)
}

spec fn is_true_access(contents: Contents, access: Access, page: Page) -> Bool {
  contents.target(access.domain, access.device_page) == Target { page, rights: access.rights }
}

// Both accesses lead to the counterexample's page, and one of the two domains hasn't allowed that.
spec fn is_escape(
  contents: Contents,
  declarations: [Declaration],
  example: Counterexample,
) -> Bool {
  (a, b) = (example.first, example.second)
  is_true_access(contents, a, example.page)
    and is_true_access(contents, b, example.page)
    and (contents.escapes(declarations, a.domain, a.device_page, b.domain, b.device_page)
      or contents.escapes(declarations, b.domain, b.device_page, a.domain, a.device_page))
}

pub fn verify(table: Table, shares: Shares) -> Verdict {
  // There's always a verdict, unless the walker says something false.
  claim every contents: Contents {
    if walker_is_true_to(contents) { succeeds }
  }

  // The verdict is the one that a look at every pair of device pages would give.
  claim every contents: Contents {
    if succeeds and walker_is_true_to(contents) {
      match result {
        :isolated(_) => contents.is_isolated(shares.declarations)
        :aliased(example) => is_escape(contents, shares.declarations, example)
      }
    }
  }

  // A table only passes if every address of every domain was covered, and all that the walker
  // mapped is isolated.
  claim if succeeds and result is :isolated(_) { was_all_covered() }
  claim if succeeds and result is :isolated(_) {
    any survey.mappings returned found {
      has_every_answer(found) and is_isolated(shares.declarations, found)
    }
  }

  // A reported alias is real.
  claim if succeeds and result is :aliased(example) {
    is_forbidden(shares.declarations, example) and was_confirmed(example)
  }

  mappings = survey.mappings(table)
  example = counterexamples.find(mappings, shares) else return :isolated(mappings.size)
  confirm(table, example)
  :aliased(example)
}

// Some device page of `a` and some device page of `b` lead to this page, and `a` hasn't allowed
// that.
spec fn escapes_at(
  contents: Contents,
  declarations: [Declaration],
  a: Domain,
  b: Domain,
  page: Page,
) -> Bool {
  any a_page: DevicePage {
    any b_page: DevicePage {
      contents.target(a, a_page) is some(target)
        and target.page == page
        and contents.escapes(declarations, a, a_page, b, b_page)
    }
  }
}

spec fn lists_what_escapes(
  contents: Contents,
  declarations: [Declaration],
  found: [Alias],
) -> Bool {
  every a: Domain {
    every b: Domain {
      every page: Page {
        is_listed(found, a, b, page)
          == (a < b
            and (escapes_at(contents, declarations, a, b, page)
              or escapes_at(contents, declarations, b, a, page)))
      }
    }
  }
}

pub fn audit(table: Table, shares: Shares, domain: Domain?) -> Findings {
  // There's always a report, unless the walker says something false.
  claim every contents: Contents {
    if walker_is_true_to(contents) { succeeds }
  }

  // The table passes just when a look at every pair of device pages would pass it, as in `verify`.
  claim every contents: Contents {
    if succeeds and walker_is_true_to(contents) {
      (if result.is_isolated() { contents.is_isolated(shares.declarations) })
        and (every alias in result.aliases {
          is_escape(contents, shares.declarations, alias.start)
        })
        and if result.plain_alias is some(example) {
          is_escape(contents, shares.declarations, example)
        }
    }
  }

  // Such a look would find just the pages that are listed, for just those pairs of domains.
  claim every contents: Contents {
    if succeeds and domain is none and walker_is_true_to(contents) {
      lists_what_escapes(contents, shares.declarations, result.aliases)
    }
  }

  // The report is about all that the walker maps, at every address of every domain.
  claim if succeeds { was_all_covered() }
  claim if succeeds {
    any survey.mappings returned found {
      (if domain is none { result.is_all_of(found, shares.declarations) })
        and result.is_isolated() == is_isolated(shares.declarations, found)
        and (if result.is_isolated() { has_every_answer(found) })
    }
  }

  // With a domain, it's just that domain's part of the report on the same mappings without one.
  claim if succeeds { result.domain == domain }
  claim if succeeds and domain is not none and are_in_line_order(shares.declarations) {
    any survey.mappings returned found {
      every all: Findings {
        if all.is_all_of(found, shares.declarations) { result.is_part_of(all) }
      }
    }
  }

  // The walker confirmed both addresses of every alias.
  claim if succeeds {
    every alias in result.aliases { was_confirmed(alias.start) }
  }

  claim if succeeds and result.plain_alias is some(example) { was_confirmed(example) }

  mappings = survey.mappings(table)
  spec surveyed = mappings
  found = match domain {
    none => Findings.of_all(mappings, shares)
    some(own) => Findings.of_domain(own, mappings, shares)
  }

  prove every contents: Contents {
    if domain is none and are_mappings_of(contents, surveyed) {
      lists_what_escapes(contents, shares.declarations, found.aliases)
        and (if found.aliases.is_empty() { contents.is_isolated(shares.declarations) })
    }
  } by {
    aliases_are_what_escapes(contents, surveyed, shares.declarations, found.aliases)
  }

  prove every contents: Contents {
    if are_mappings_of(contents, surveyed) and is_isolated(shares.declarations, surveyed) {
      contents.is_isolated(shares.declarations)
    }
  }

  for at, alias in found.aliases {
    invariant every done in found.aliases[..at] { was_confirmed(done.start) }

    confirm(table, alias.start)
  }

  if found.plain_alias is some(example) { confirm(table, example) }
  found
}

// An address inside a block was worked out from the block's start, so ask about the address itself.
fn confirm(table: Table, example: Counterexample) {
  claim if succeeds { was_confirmed(example) }
  claim every contents: Contents {
    if translations_are_true(contents)
        and is_true_access(contents, example.first, example.page)
        and is_true_access(contents, example.second, example.page) {
      succeeds
    }
  }

  confirm_access(table, example.first, example.page)
  confirm_access(table, example.second, example.page)
}

fn confirm_access(table: Table, access: Access, page: Page) {
  answer = table.translate(access.domain, access.device_page)
  if answer.target != (Target { page, rights: access.rights }) {
    fail WalkerFault { domain: access.domain, device_page: access.device_page }
  }
}
