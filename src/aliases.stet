// Lists every alias, for --all.
part domain_aliases

import ./counterexamples { Counterexample, is_forbidden, is_isolated, is_real, needed_mode }
import ./declarations { Declaration }
import ./pages { Domain, Mapping, Page, PageRange }
import ./reach { Reach, Stretch, any_covers, is_access }
import ./scan { is_shared }
import ./shares { Shares, has_same_mode }

// A longest run of pages on which two domains break the rule, with the same rights and the same
// declared modes. `start` is about its first page, and its first domain is the earlier in the
// image.
pub data Alias { start: Counterexample, end: Page } where start.page < end

pub spec fn Alias.lists(self, a: Domain, b: Domain, page: Int) -> Bool {
  @start.first.domain == a and @start.second.domain == b and @start.page <= page < @end
}

pub spec fn Alias.concerns(self, domain: Domain) -> Bool {
  @start.first.domain == domain or @start.second.domain == domain
}

pub spec fn is_listed(aliases: [Alias], a: Domain, b: Domain, page: Int) -> Bool {
  any alias in aliases { alias.lists(a, b, page) }
}

// The two domains' accesses break the rule at this page.
spec fn accesses_clash(
  reach: Reach,
  lines: [Declaration],
  a: Domain,
  b: Domain,
  page: Page,
) -> Bool {
  reach.access(a, page) is some(first)
    and reach.access(b, page) is some(second)
    and not is_shared(lines, a, b, needed_mode(first.rights, second.rights), page)
}

spec fn has_same_modes(lines: [Declaration], a: Domain, b: Domain, page: Int, other: Int) -> Bool {
  has_same_mode(lines, a, b, page, other) and has_same_mode(lines, b, a, page, other)
}

// On this page, both domains have the rights and the modes that they have on the example's.
pub spec fn is_like(
  reach: Reach,
  lines: [Declaration],
  example: Counterexample,
  page: Int,
) -> Bool {
  reach.gives(example.first.domain, page, example.first.rights)
    and reach.gives(example.second.domain, page, example.second.rights)
    and has_same_modes(lines, example.first.domain, example.second.domain, example.page, page)
}

pub spec fn is_whole_alias(reach: Reach, lines: [Declaration], alias: Alias) -> Bool {
  example = alias.start
  example.first.domain < example.second.domain
    and reach.access(example.first.domain, example.page) == example.first
    and reach.access(example.second.domain, example.page) == example.second
    and is_forbidden(lines, example)
    and (every page in example.page..alias.end { is_like(reach, lines, example, page) })
    and not is_like(reach, lines, example, example.page - 1)
    and not is_like(reach, lines, example, alias.end)
}

// No page is listed twice for one pair.
pub spec fn has_no_repeats(aliases: [Alias]) -> Bool {
  every i, x in aliases {
    every j, y in aliases {
      i == j
        or x.start.first.domain != y.start.first.domain
        or x.start.second.domain != y.start.second.domain
        or x.end <= y.start.page
        or y.end <= x.start.page
    }
  }
}

pub spec fn place(alias: Alias) -> (Int, Int, Int) {
  (alias.start.page, alias.start.first.domain, alias.start.second.domain)
}

pub spec fn are_sorted(aliases: [Alias]) -> Bool {
  every at in 1..aliases.size { place(aliases[at - 1]) <= place(aliases[at]) }
}

// The aliases are in order of their first pages, and then of their domains.
pub fn list(reach: Reach, shares: Shares) -> List<Alias> {
  claim every alias in result { is_whole_alias(reach, shares.declarations, alias) }
  claim every a: Domain {
    every b: Domain {
      every page: Page {
        if a < b and accesses_clash(reach, shares.declarations, a, b, page) {
          is_listed(result, a, b, page)
        }
      }
    }
  }

  claim has_no_repeats(result)
  claim are_sorted(result)

  stretches = reach.stretches()
  var aliases = List<Alias>()
  for at, earlier in stretches {
    invariant are_aliases_up_to(at, at + 1, stretches, reach, shares.declarations, aliases)

    // Those that start inside this one are all of other domains, so each comparison is needed.
    for k in at + 1..stretches.size {
      invariant are_aliases_up_to(at, k, stretches, reach, shares.declarations, aliases)

      later = stretches[k]
      if later.pages.first >= earlier.pages.end { break }
      aliases.append(between(earlier, later, reach, shares))
    }
  }

  // Each page on which two domains clash is in a stretch of each, and those two were compared.
  prove every a: Domain {
    every b: Domain {
      every page: Page {
        if a < b and accesses_clash(reach, shares.declarations, a, b, page) {
          is_listed(aliases, a, b, page)
        }
      }
    }
  } by {
    prove any_covers(stretches, a, page)
    prove any_covers(stretches, b, page)
  }

  sort(edit aliases)
  aliases
}

fn sort(edit aliases: List<Alias>) {
  aliases.sort_by(alias => (alias.start.page, alias.start.first.domain, alias.start.second.domain))
}

// The aliases are those of each pair of stretches that comes before the pair at `at` and `k`.
spec fn are_aliases_up_to(
  at: Int,
  k: Int,
  stretches: [Stretch],
  reach: Reach,
  lines: [Declaration],
  aliases: [Alias],
) -> Bool {
  has_no_repeats(aliases)
    and (every alias in aliases { is_whole_alias(reach, lines, alias) })
    and (every i, a in stretches {
      every j, b in stretches {
        if i < j and (i < at or (i == at and j < k)) { are_shared_or_listed(a, b, lines, aliases) }
      }
    })
    and every alias in aliases {
      any i, a in stretches {
        any j, b in stretches {
          i < j and (i < at or (i == at and j < k)) and lies_in(alias, a, b)
        }
      }
    }
}

// The alias is of these two stretches' domains, and both have all of its pages.
spec fn lies_in(alias: Alias, a: Stretch, b: Stretch) -> Bool {
  alias.start.first.domain == min(a.domain, b.domain)
    and alias.start.second.domain == max(a.domain, b.domain)
    and max(a.pages.first, b.pages.first) <= alias.start.page
    and alias.end <= min(a.pages.end, b.pages.end)
}

// Each page of both stretches is either shared or listed.
spec fn are_shared_or_listed(
  a: Stretch,
  b: Stretch,
  lines: [Declaration],
  aliases: [Alias],
) -> Bool {
  every page: Page {
    if a.pages.has(page) and b.pages.has(page) {
      is_shared(lines, a.domain, b.domain, needed_mode(a.rights, b.rights), page)
        or is_listed(aliases, min(a.domain, b.domain), max(a.domain, b.domain), page)
    }
  }
}

// An alias's first domain is the earlier in the image, whichever stretch is given first.
fn between(a: Stretch, b: Stretch, reach: Reach, shares: Shares) -> List<Alias> {
  proved require a.domain != b.domain, reach.has_stretch(a), reach.has_stretch(b)

  (first, second) = if a.domain < b.domain { (a, b) } else { (b, a) }
  between_ordered(first, second, reach, shares)
}

// The rights are the same all through two stretches, so only a declared mode can cut an alias
// short.
fn between_ordered(a: Stretch, b: Stretch, reach: Reach, shares: Shares) -> List<Alias> {
  proved require a.domain < b.domain, reach.has_stretch(a), reach.has_stretch(b)
  claim every alias in result {
    is_whole_alias(reach, shares.declarations, alias) and lies_in(alias, a, b)
  }

  claim are_shared_or_listed(a, b, shares.declarations, result)
  claim are_shared_or_listed(b, a, shares.declarations, result)
  claim has_no_repeats(result)

  mode = needed_mode(a.rights, b.rights)
  end = min(a.pages.end, b.pages.end)
  var aliases = List<Alias>(), next = max(a.pages.first, b.pages.first)
  while next < end {
    invariant next >= max(a.pages.first, b.pages.first)
    invariant every alias in aliases {
      is_whole_alias(reach, shares.declarations, alias)
        and lies_in(alias, a, b)
        and alias.end <= next
    }

    invariant has_no_repeats(aliases)
    invariant every page in max(a.pages.first, b.pages.first)..next {
      is_shared(shares.declarations, a.domain, b.domain, mode, page)
        or is_listed(aliases, a.domain, b.domain, page)
    }

    invariant next == max(a.pages.first, b.pages.first)
      or next == end
      or not has_same_modes(shares.declarations, a.domain, b.domain, next, next - 1)

    rest = PageRange { first: next, end }
    page = scan.first_unshared(shares, a.domain, b.domain, mode, rest) else break
    first = reach.access(a.domain, page) else panic("a domain reaches all of its stretch")
    second = reach.access(b.domain, page) else panic("a domain reaches all of its stretch")
    mode_change = min(
      shares.next_mode_change(a.domain, b.domain, page),
      shares.next_mode_change(b.domain, a.domain, page),
    )

    next = min(end, mode_change)
    aliases.push(Alias { start: Counterexample { page, first, second }, end: next })
  }

  aliases
}

// Some mapping of each domain has the page, and the two break the rule there. It doesn't matter
// whether those are the domains' accesses.
pub spec fn breaks_rule(
  mappings: [Mapping],
  lines: [Declaration],
  a: Domain,
  b: Domain,
  page: Page,
) -> Bool {
  any x in mappings {
    any y in mappings {
      x.domain == a
        and y.domain == b
        and x.pages.has(page)
        and y.pages.has(page)
        and not is_shared(lines, a, b, needed_mode(x.rights, y.rights), page)
    }
  }
}

// With no domain, every pair is asked about.
pub spec fn is_asked_about(domain: Domain?, a: Domain, b: Domain) -> Bool {
  a < b and (domain is none or domain == a or domain == b)
}

// A page is listed for two domains just when they were asked about, and break the rule there.
pub spec fn lists_every_breach(
  domain: Domain?,
  mappings: [Mapping],
  lines: [Declaration],
  aliases: [Alias],
) -> Bool {
  every a: Domain {
    every b: Domain {
      every page: Page {
        is_listed(aliases, a, b, page)
          == (is_asked_about(domain, a, b) and breaks_rule(mappings, lines, a, b, page))
      }
    }
  }
}

// Each breach is listed, and only once. The aliases are sorted, each is as long as it can be, and
// each shows the accesses at its first page.
pub spec fn are_aliases_in(mappings: [Mapping], lines: [Declaration], aliases: [Alias]) -> Bool {
  lists_every_breach(none, mappings, lines, aliases)
    and has_no_repeats(aliases)
    and are_sorted(aliases)
    and (any reach: Reach {
      reach.is_of(mappings) and every alias in aliases { is_whole_alias(reach, lines, alias) }
    })
    and every alias in aliases {
      is_forbidden(lines, alias.start)
        and is_access(mappings, alias.start.first, alias.start.page)
        and is_access(mappings, alias.start.second, alias.start.page)
    }
}

pub fn find_all(mappings: [Mapping], shares: Shares) -> List<Alias> {
  claim are_aliases_in(mappings, shares.declarations, result)
  claim result.is_empty() == is_isolated(shares.declarations, mappings)

  reach = Reach(mappings)

  proof accesses_clash_where_mappings_do(mappings, shares.declarations, reach)
  list(reach, shares)
}

// An access can write if any address can, so the accesses break the rule if any two addresses do.
pub proof fn accesses_clash_where_mappings_do(
  mappings: [Mapping],
  lines: [Declaration],
  reach: Reach,
) {
  require reach.is_of(mappings)
  claim every a: Domain {
    every b: Domain {
      every page: Page {
        accesses_clash(reach, lines, a, b, page) == breaks_rule(mappings, lines, a, b, page)
      }
    }
  }
}
