// Lists the aliases of a whole table, or of one domain. It first says what a right list is, and the
// code that makes one starts at `find_all`.
part lemmas/alias_lists

import ./counterexamples { Counterexample, is_forbidden, is_isolated, is_real, needed_mode }
import ./declarations { Declaration }
import ./pages { Domain, Mapping, Page, PageRange }
import ./reach { Reach, Stretch, any_covers, is_access }
import ./scan { is_shared }
import ./shares { Shares, has_same_mode }

// A longest run of pages on which two domains break the rule, with the same rights and the same
// declared modes. `start` is about its first page, and its first domain is the earlier in the
// image.
pub data Alias { start: Counterexample, end: Page } where start.page < end

pub spec fn Alias.lists(self, a: Domain, b: Domain, page: Int) -> Bool {
  @start.first.domain == a and @start.second.domain == b and @start.page <= page < @end
}

pub spec fn Alias.concerns(self, domain: Domain) -> Bool {
  @start.first.domain == domain or @start.second.domain == domain
}

pub spec fn is_listed(aliases: [Alias], a: Domain, b: Domain, page: Int) -> Bool {
  any alias in aliases { alias.lists(a, b, page) }
}

// The two domains' accesses break the rule at this page.
spec fn accesses_clash(
  reach: Reach,
  lines: [Declaration],
  a: Domain,
  b: Domain,
  page: Page,
) -> Bool {
  reach.access(a, page) is some(first)
    and reach.access(b, page) is some(second)
    and not is_shared(lines, a, b, needed_mode(first.rights, second.rights), page)
}

spec fn has_same_modes(lines: [Declaration], a: Domain, b: Domain, page: Int, other: Int) -> Bool {
  has_same_mode(lines, a, b, page, other) and has_same_mode(lines, b, a, page, other)
}

// On this page, both domains have the rights and the modes that they have on the example's.
pub spec fn is_like(
  reach: Reach,
  lines: [Declaration],
  example: Counterexample,
  page: Int,
) -> Bool {
  reach.gives(example.first.domain, page, example.first.rights)
    and reach.gives(example.second.domain, page, example.second.rights)
    and has_same_modes(lines, example.first.domain, example.second.domain, example.page, page)
}

pub spec fn is_whole_alias(reach: Reach, lines: [Declaration], alias: Alias) -> Bool {
  example = alias.start
  example.first.domain < example.second.domain
    and reach.access(example.first.domain, example.page) == example.first
    and reach.access(example.second.domain, example.page) == example.second
    and is_forbidden(lines, example)
    and (every page in example.page..alias.end { is_like(reach, lines, example, page) })
    and not is_like(reach, lines, example, example.page - 1)
    and not is_like(reach, lines, example, alias.end)
}

// No page is listed twice for one pair.
pub spec fn has_no_repeats(aliases: [Alias]) -> Bool {
  every i, x in aliases {
    every j, y in aliases {
      i == j
        or x.start.first.domain != y.start.first.domain
        or x.start.second.domain != y.start.second.domain
        or x.end <= y.start.page
        or y.end <= x.start.page
    }
  }
}

pub spec fn place(alias: Alias) -> (Int, Int, Int) {
  (alias.start.page, alias.start.first.domain, alias.start.second.domain)
}

pub spec fn are_sorted(aliases: [Alias]) -> Bool {
  every at in 1..aliases.size { place(aliases[at - 1]) <= place(aliases[at]) }
}

// Some mapping of each domain has the page, and the two break the rule there. It doesn't matter
// whether those are the domains' accesses.
pub spec fn breaks_rule(
  mappings: [Mapping],
  lines: [Declaration],
  a: Domain,
  b: Domain,
  page: Page,
) -> Bool {
  any x in mappings {
    any y in mappings {
      x.domain == a
        and y.domain == b
        and x.pages.has(page)
        and y.pages.has(page)
        and not is_shared(lines, a, b, needed_mode(x.rights, y.rights), page)
    }
  }
}

// With no domain, every pair is asked about.
pub spec fn is_asked_about(domain: Domain?, a: Domain, b: Domain) -> Bool {
  a < b and (domain is none or domain == a or domain == b)
}

// A page is listed for two domains just when they were asked about, and break the rule there.
pub spec fn lists_every_breach(
  domain: Domain?,
  mappings: [Mapping],
  lines: [Declaration],
  aliases: [Alias],
) -> Bool {
  every a: Domain {
    every b: Domain {
      every page: Page {
        is_listed(aliases, a, b, page)
          == (is_asked_about(domain, a, b) and breaks_rule(mappings, lines, a, b, page))
      }
    }
  }
}

// Each breach is listed, and only once. The aliases are sorted, each is as long as it can be, and
// each shows the accesses at its first page.
pub spec fn are_aliases_in(mappings: [Mapping], lines: [Declaration], aliases: [Alias]) -> Bool {
  lists_every_breach(none, mappings, lines, aliases)
    and has_no_repeats(aliases)
    and are_sorted(aliases)
    and (any reach: Reach {
      reach.is_of(mappings) and every alias in aliases { is_whole_alias(reach, lines, alias) }
    })
    and every alias in aliases {
      is_forbidden(lines, alias.start)
        and is_access(mappings, alias.start.first, alias.start.page)
        and is_access(mappings, alias.start.second, alias.start.page)
    }
}

// Each is a whole alias, and they have each page on which this domain and another break the rule,
// once and in order.
pub spec fn lists_clashes_with(
  domain: Domain,
  reach: Reach,
  lines: [Declaration],
  aliases: [Alias],
) -> Bool {
  (every alias in aliases {
    alias.concerns(domain) and is_whole_alias(reach, lines, alias)
  })
    and (every a: Domain {
      every b: Domain {
        every page: Page {
          if is_asked_about(domain, a, b) and accesses_clash(reach, lines, a, b, page) {
            is_listed(aliases, a, b, page)
          }
        }
      }
    })
    and has_no_repeats(aliases)
    and are_sorted(aliases)
}

pub spec fn are_aliases_with(
  domain: Domain,
  mappings: [Mapping],
  lines: [Declaration],
  aliases: [Alias],
) -> Bool {
  any reach: Reach {
    reach.is_of(mappings) and lists_clashes_with(domain, reach, lines, aliases)
  }
}

// Every alias, for --all.
pub fn find_all(mappings: [Mapping], shares: Shares) -> List<Alias> {
  claim are_aliases_in(mappings, shares.declarations, result)
  claim result.is_empty() == is_isolated(shares.declarations, mappings)

  reach = Reach(mappings)

  proof accesses_clash_where_mappings_do(mappings, shares.declarations, reach)
  list(reach, shares)
}

fn list(reach: Reach, shares: Shares) -> List<Alias> {
  claim every alias in result { is_whole_alias(reach, shares.declarations, alias) }
  claim every a: Domain {
    every b: Domain {
      every page: Page {
        if a < b and accesses_clash(reach, shares.declarations, a, b, page) {
          is_listed(result, a, b, page)
        }
      }
    }
  }

  claim has_no_repeats(result)
  claim are_sorted(result)

  stretches = reach.stretches()
  var aliases = List<Alias>()
  for at, earlier in stretches {
    invariant are_aliases_up_to(at, at + 1, stretches, reach, shares.declarations, aliases)

    // Those that start inside this one are all of other domains, so each comparison is needed.
    for k in at + 1..stretches.size {
      invariant are_aliases_up_to(at, k, stretches, reach, shares.declarations, aliases)

      later = stretches[k]
      if later.pages.first >= earlier.pages.end { break }
      aliases.append(between(earlier, later, reach, shares))
    }
  }

  // Each page on which two domains clash is in a stretch of each, and those two were compared.
  prove every a: Domain {
    every b: Domain {
      every page: Page {
        if a < b and accesses_clash(reach, shares.declarations, a, b, page) {
          is_listed(aliases, a, b, page)
        }
      }
    }
  } by {
    // Both domains have a stretch there.
    prove any_covers(stretches, a, page) and any_covers(stretches, b, page)
  }

  sort(edit aliases)
  aliases
}

// The aliases that one domain is in, for --domain. It never compares the others with each other.
pub fn find_with(domain: Domain, mappings: [Mapping], shares: Shares) -> List<Alias> {
  claim are_aliases_with(domain, mappings, shares.declarations, result)
  claim every alias in result { is_real(shares.declarations, mappings, alias.start) }
  claim lists_every_breach(domain, mappings, shares.declarations, result)

  reach = Reach(mappings)
  proof accesses_clash_where_mappings_do(mappings, shares.declarations, reach)
  list_with(domain, reach, shares)
}

fn list_with(domain: Domain, reach: Reach, shares: Shares) -> List<Alias> {
  claim lists_clashes_with(domain, reach, shares.declarations, result)

  stretches = reach.stretches()
  own = stretches.filter(stretch => stretch.domain == domain)
  prove are_stretches_in_order(own, domain, reach)

  var aliases = List<Alias>()
  for at, other in stretches {
    invariant has_no_repeats(aliases)
    invariant every alias in aliases {
      alias.concerns(domain) and is_whole_alias(reach, shares.declarations, alias)
    }

    invariant every alias in aliases {
      any i, done in stretches {
        i < at and any mine in own { lies_in(alias, mine, done) }
      }
    }

    invariant every i, done in stretches {
      every mine in own {
        if i < at and done.domain != domain {
          are_shared_or_listed(mine, done, shares.declarations, aliases)
        }
      }
    }

    if other.domain != domain { aliases.append(against(other, domain, own, reach, shares)) }
  }

  // Each page on which two domains clash is in a stretch of each, and those two were compared.
  prove every partner: Domain {
    every page: Page {
      if partner != domain
          and accesses_clash(
            reach,
            shares.declarations,
            min(domain, partner),
            max(domain, partner),
            page,
          ) {
        is_listed(aliases, min(domain, partner), max(domain, partner), page)
      }
    }
  } by {
    prove any_covers(own, domain, page)
    prove any_covers(stretches, partner, page)
  }

  sort(edit aliases)
  aliases
}

// Compares another domain's stretch with just those of `own` that it overlaps.
fn against(
  other: Stretch,
  domain: Domain,
  own: [Stretch],
  reach: Reach,
  shares: Shares,
) -> List<Alias> {
  proved require other.domain != domain,
    reach.has_stretch(other),
    are_stretches_in_order(own, domain, reach)
  claim every alias in result {
    is_whole_alias(reach, shares.declarations, alias)
      and any mine in own { lies_in(alias, mine, other) }
  }

  claim every mine in own {
    are_shared_or_listed(mine, other, shares.declarations, result)
  }

  claim has_no_repeats(result)

  var aliases = List<Alias>()
  for k in own.partition_point(stretch => stretch.pages.end <= other.pages.first)..own.size {
    invariant every alias in aliases {
      is_whole_alias(reach, shares.declarations, alias)
        and any i in 0..k { lies_in(alias, own[i], other) }
    }

    invariant every i in 0..k {
      are_shared_or_listed(own[i], other, shares.declarations, aliases)
    }

    mine = own[k]
    if mine.pages.first >= other.pages.end { break }
    aliases.append(between(mine, other, reach, shares))
  }

  aliases
}

// Orders them by their first pages, and then by their domains.
fn sort(edit aliases: List<Alias>) {
  aliases.sort_by(alias => (alias.start.page, alias.start.first.domain, alias.start.second.domain))
}

// An alias's first domain is the earlier in the image, whichever stretch is given first.
fn between(a: Stretch, b: Stretch, reach: Reach, shares: Shares) -> List<Alias> {
  proved require a.domain != b.domain, reach.has_stretch(a), reach.has_stretch(b)

  (first, second) = if a.domain < b.domain { (a, b) } else { (b, a) }
  between_ordered(first, second, reach, shares)
}

// The rights are the same all through two stretches, so only a declared mode can cut an alias
// short.
fn between_ordered(a: Stretch, b: Stretch, reach: Reach, shares: Shares) -> List<Alias> {
  proved require a.domain < b.domain, reach.has_stretch(a), reach.has_stretch(b)
  claim every alias in result {
    is_whole_alias(reach, shares.declarations, alias) and lies_in(alias, a, b)
  }

  claim are_shared_or_listed(a, b, shares.declarations, result)
  claim are_shared_or_listed(b, a, shares.declarations, result)
  claim has_no_repeats(result)

  mode = needed_mode(a.rights, b.rights)
  end = min(a.pages.end, b.pages.end)
  var aliases = List<Alias>(), next = max(a.pages.first, b.pages.first)
  while next < end {
    invariant next >= max(a.pages.first, b.pages.first)
    invariant every alias in aliases {
      is_whole_alias(reach, shares.declarations, alias)
        and lies_in(alias, a, b)
        and alias.end <= next
    }

    invariant has_no_repeats(aliases)
    invariant every page in max(a.pages.first, b.pages.first)..next {
      is_shared(shares.declarations, a.domain, b.domain, mode, page)
        or is_listed(aliases, a.domain, b.domain, page)
    }

    invariant next == max(a.pages.first, b.pages.first)
      or next == end
      or not has_same_modes(shares.declarations, a.domain, b.domain, next, next - 1)

    rest = PageRange { first: next, end }
    page = scan.first_unshared(shares, a.domain, b.domain, mode, rest) else break
    first = reach.access(a.domain, page) else panic("a domain reaches all of its stretch")
    second = reach.access(b.domain, page) else panic("a domain reaches all of its stretch")
    mode_change = min(
      shares.next_mode_change(a.domain, b.domain, page),
      shares.next_mode_change(b.domain, a.domain, page),
    )

    next = min(end, mode_change)
    aliases.push(Alias { start: Counterexample { page, first, second }, end: next })
  }

  aliases
}
