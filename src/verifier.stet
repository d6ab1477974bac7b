// Runs the whole check on a loaded table, and has the walker confirm any alias that it finds.
part guarantees, lemmas/escapes

import ./aliases { is_asked_about, is_listed }
import ./contents { Contents, translations_are_true, walker_is_true_to }
import ./counterexamples { Access, Counterexample }
import ./declarations { Declaration }
import ./findings { Findings }
import ./pages { DevicePage, Domain, Page }
import ./shares { Shares }
import ./survey { WalkerFault, has_every_answer, was_all_covered }
import ./verdicts { Verdict }
import ./walker { Table, Target }

// The walker was asked about this very address, and gave this page and these rights.
spec fn was_translated(access: Access, page: Page) -> Bool {
  any Table.translate(_, domain, device_page) returned answer {
    domain == access.domain
      and device_page == access.device_page
      and answer.target is some(target)
      and target.page == page
      and target.rights == access.rights
  }
}

spec fn was_confirmed(example: Counterexample) -> Bool {
  was_translated(example.first, example.page) and was_translated(example.second, example.page)
}

spec fn is_true_access(contents: Contents, access: Access, page: Page) -> Bool {
  contents.target(access.domain, access.device_page) == Target { page, rights: access.rights }
}

// Both accesses lead to the counterexample's page, and one of the two domains hasn't allowed that.
spec fn is_escape(
  contents: Contents,
  declarations: [Declaration],
  example: Counterexample,
) -> Bool {
  (a, b) = (example.first, example.second)
  is_true_access(contents, a, example.page)
    and is_true_access(contents, b, example.page)
    and (contents.escapes(declarations, a.domain, a.device_page, b.domain, b.device_page)
      or contents.escapes(declarations, b.domain, b.device_page, a.domain, a.device_page))
}

// It's the verdict that a look at every pair of device pages would give.
spec fn is_true_verdict(contents: Contents, declarations: [Declaration], verdict: Verdict) -> Bool {
  match verdict {
    :isolated(_) => contents.is_isolated(declarations)
    :aliased(example) => is_escape(contents, declarations, example)
  }
}

// It's right about what the walker said of every address of every domain. A pass overlooks none of
// the walker's answers, and a counterexample has been confirmed.
spec fn follows_from_answers(declarations: [Declaration], verdict: Verdict) -> Bool {
  was_all_covered() and any survey.mappings returned found {
    verdict.is_right_about(found, declarations) and match verdict {
      :isolated(_) => has_every_answer(found)
      :aliased(example) => was_confirmed(example)
    }
  }
}

// The plain check.
pub fn verify(table: Table, shares: Shares) -> Verdict {
  // If the walker tells the truth, there's always a verdict, and it's the true one.
  claim every contents: Contents {
    if walker_is_true_to(contents) {
      succeeds and is_true_verdict(contents, shares.declarations, result)
    }
  }

  // Whatever the walker says, the verdict follows from that.
  claim if succeeds { follows_from_answers(shares.declarations, result) }

  mappings = survey.mappings(table)
  verdict = Verdict.of(mappings, shares)
  proof right_verdict_is_true(mappings, shares.declarations, verdict)

  if verdict is :aliased(example) { confirm(table, example) }
  verdict
}

// Some device page of `a` and some device page of `b` lead to this page, and `a` hasn't allowed
// that.
spec fn escapes_at(
  contents: Contents,
  declarations: [Declaration],
  a: Domain,
  b: Domain,
  page: Page,
) -> Bool {
  any a_page: DevicePage {
    any b_page: DevicePage {
      contents.target(a, a_page) is some(target)
        and target.page == page
        and contents.escapes(declarations, a, a_page, b, b_page)
    }
  }
}

// Each alias starts with an escape, and they have just the pages that a look at every pair of
// device pages would find, for the pairs of domains that were asked about.
spec fn lists_what_escapes(
  contents: Contents,
  declarations: [Declaration],
  found: Findings,
) -> Bool {
  (every alias in found.aliases { is_escape(contents, declarations, alias.start) })
    and every a: Domain {
      every b: Domain {
        every page: Page {
          is_listed(found.aliases, a, b, page)
            == (is_asked_about(found.domain, a, b)
              and (escapes_at(contents, declarations, a, b, page)
                or escapes_at(contents, declarations, b, a, page)))
        }
      }
    }
}

// The check for --all, or with a domain, for --domain.
pub fn audit(table: Table, shares: Shares, domain: Domain?) -> Findings {
  // If the walker tells the truth, there's always a report, and its verdict and aliases are true.
  claim every contents: Contents {
    if walker_is_true_to(contents) {
      succeeds
        and is_true_verdict(contents, shares.declarations, result.verdict)
        and lists_what_escapes(contents, shares.declarations, result)
    }
  }

  // Whatever the walker says, the verdict follows from that, and it has confirmed every alias.
  claim if succeeds { follows_from_answers(shares.declarations, result.verdict) }
  claim if succeeds {
    every alias in result.aliases { was_confirmed(alias.start) }
  }

  // It's the report that was asked for, on all that the walker maps.
  claim if succeeds {
    result.domain == domain and any survey.mappings returned found {
      match domain {
        none => result.is_all_of(found, shares.declarations)
        some(_) => result.is_domain_part_of(found, shares.declarations)
      }
    }
  }

  mappings = survey.mappings(table)
  spec surveyed = mappings
  found = match domain {
    none => Findings.of_all(mappings, shares)
    some(own) => Findings.of_domain(own, mappings, shares)
  }

  proof right_verdict_is_true(surveyed, shares.declarations, found.verdict)
  proof aliases_are_what_escapes(surveyed, shares.declarations, found)

  for alias in found.aliases { confirm(table, alias.start) }

  if found.verdict is :aliased(example) { confirm(table, example) }
  found
}

// An address inside a block was worked out from the block's start, so ask about the address itself.
fn confirm(table: Table, example: Counterexample) {
  claim if succeeds { was_confirmed(example) }
  claim every contents: Contents {
    if translations_are_true(contents)
        and is_true_access(contents, example.first, example.page)
        and is_true_access(contents, example.second, example.page) {
      succeeds
    }
  }

  confirm_access(table, example.first, example.page)
  confirm_access(table, example.second, example.page)
}

fn confirm_access(table: Table, access: Access, page: Page) {
  answer = table.translate(access.domain, access.device_page)
  if answer.target != (Target { page, rights: access.rights }) {
    fail WalkerFault { domain: access.domain, device_page: access.device_page }
  }
}
