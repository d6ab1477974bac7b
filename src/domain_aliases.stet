// Lists the aliases that one domain is in, without comparing the others with each other.
part of aliases

// Each is a whole alias, and they have each page on which this domain and another break the rule,
// once and in order.
spec fn are_reach_aliases_with(
  domain: Domain,
  reach: Reach,
  lines: [Declaration],
  aliases: [Alias],
) -> Bool {
  (every alias in aliases {
    alias.concerns(domain) and is_whole_alias(reach, lines, alias)
  })
    and (every a: Domain {
      every b: Domain {
        every page: Page {
          if is_asked_about(domain, a, b) and accesses_clash(reach, lines, a, b, page) {
            is_listed(aliases, a, b, page)
          }
        }
      }
    })
    and has_no_repeats(aliases)
    and are_sorted(aliases)
}

pub spec fn are_aliases_with(
  domain: Domain,
  mappings: [Mapping],
  lines: [Declaration],
  aliases: [Alias],
) -> Bool {
  any reach: Reach {
    reach.is_of(mappings) and are_reach_aliases_with(domain, reach, lines, aliases)
  }
}

pub fn find_with(domain: Domain, mappings: [Mapping], shares: Shares) -> List<Alias> {
  claim are_aliases_with(domain, mappings, shares.declarations, result)
  claim every alias in result { is_real(shares.declarations, mappings, alias.start) }
  claim lists_every_breach(domain, mappings, shares.declarations, result)

  reach = Reach(mappings)
  proof accesses_clash_where_mappings_do(mappings, shares.declarations, reach)
  list_with(domain, reach, shares)
}

fn list_with(domain: Domain, reach: Reach, shares: Shares) -> List<Alias> {
  claim are_reach_aliases_with(domain, reach, shares.declarations, result)

  stretches = reach.stretches()
  own = stretches.filter(stretch => stretch.domain == domain)
  prove are_stretches_in_order(own, domain, reach)

  var aliases = List<Alias>()
  for at, other in stretches {
    invariant has_no_repeats(aliases)
    invariant every alias in aliases {
      alias.concerns(domain) and is_whole_alias(reach, shares.declarations, alias)
    }

    invariant every alias in aliases {
      any i, done in stretches {
        i < at and any mine in own { lies_in(alias, mine, done) }
      }
    }

    invariant every i, done in stretches {
      every mine in own {
        if i < at and done.domain != domain {
          are_shared_or_listed(mine, done, shares.declarations, aliases)
        }
      }
    }

    if other.domain != domain { aliases.append(against(other, domain, own, reach, shares)) }
  }

  // Each page on which two domains clash is in a stretch of each, and those two were compared.
  prove every partner: Domain {
    every page: Page {
      if partner != domain
          and accesses_clash(
            reach,
            shares.declarations,
            min(domain, partner),
            max(domain, partner),
            page,
          ) {
        is_listed(aliases, min(domain, partner), max(domain, partner), page)
      }
    }
  } by {
    prove any_covers(own, domain, page)
    prove any_covers(stretches, partner, page)
  }

  sort(edit aliases)
  aliases
}

spec fn are_stretches_in_order(own: [Stretch], domain: Domain, reach: Reach) -> Bool {
  (every mine in own { mine.domain == domain and reach.has_stretch(mine) })
    and every j in 0..own.size {
      every i in 0..j { own[i].pages.end <= own[j].pages.first }
    }
}

// Compares another domain's stretch with just those of `own` that it overlaps.
fn against(
  other: Stretch,
  domain: Domain,
  own: [Stretch],
  reach: Reach,
  shares: Shares,
) -> List<Alias> {
  proved require other.domain != domain,
    reach.has_stretch(other),
    are_stretches_in_order(own, domain, reach)
  claim every alias in result {
    is_whole_alias(reach, shares.declarations, alias)
      and any mine in own { lies_in(alias, mine, other) }
  }

  claim every mine in own {
    are_shared_or_listed(mine, other, shares.declarations, result)
  }

  claim has_no_repeats(result)

  var aliases = List<Alias>()
  for k in own.partition_point(stretch => stretch.pages.end <= other.pages.first)..own.size {
    invariant every alias in aliases {
      is_whole_alias(reach, shares.declarations, alias)
        and any i in 0..k { lies_in(alias, own[i], other) }
    }

    invariant every i in 0..k {
      are_shared_or_listed(own[i], other, shares.declarations, aliases)
    }

    mine = own[k]
    if mine.pages.first >= other.pages.end { break }
    aliases.append(between(mine, other, reach, shares))
  }

  aliases
}

// A domain's aliases among the mappings that overlap its own are its part of all the aliases.
pub proof fn domain_gets_its_aliases(
  domain: Domain,
  lines: [Declaration],
  mappings: [Mapping],
  all: [Alias],
  kept: [Mapping],
  found: [Alias],
) {
  require are_disjoint(mappings), has_all_overlapping(kept, domain, mappings)
  require are_aliases_in(mappings, lines, all), are_aliases_with(domain, kept, lines, found)
  claim found == all.filter(alias => alias.concerns(domain))

  wanted = all.filter(alias => alias.concerns(domain))
  prove every whole: Reach {
    every partial: Reach {
      if whole.is_of(mappings)
          and (every alias in all { is_whole_alias(whole, lines, alias) })
          and partial.is_of(kept)
          and are_reach_aliases_with(domain, partial, lines, found) {
        found == wanted
      }
    }
  } by {
    overlapping_mappings_agree(domain, mappings, whole, kept, partial)
    filter_has_aliases_with(domain, lines, mappings, whole, all)
    agreeing_reach_has_same_aliases(domain, lines, whole, partial, found)
    aliases_with_are_unique(domain, lines, whole, found, wanted)
  }
}

proof fn filter_has_aliases_with(
  domain: Domain,
  lines: [Declaration],
  mappings: [Mapping],
  reach: Reach,
  all: [Alias],
) {
  require are_aliases_in(mappings, lines, all), reach.is_of(mappings)
  require every alias in all { is_whole_alias(reach, lines, alias) }
  claim are_reach_aliases_with(domain, reach, lines, all.filter(alias => alias.concerns(domain)))

  accesses_clash_where_mappings_do(mappings, lines, reach)
  sorted_aliases_ascend(all)
  prove has_no_repeats(all.filter(alias => alias.concerns(domain)))
}

proof fn agreeing_reach_has_same_aliases(
  domain: Domain,
  lines: [Declaration],
  whole: Reach,
  partial: Reach,
  found: [Alias],
) {
  require whole.agrees_with(partial, domain), are_reach_aliases_with(domain, partial, lines, found)
  claim are_reach_aliases_with(domain, whole, lines, found)

  prove every alias in found {
    every page: Int {
      is_like(whole, lines, alias.start, page) == is_like(partial, lines, alias.start, page)
    }
  }
}

proof fn aliases_with_are_unique(
  domain: Domain,
  lines: [Declaration],
  reach: Reach,
  a: [Alias],
  b: [Alias],
) {
  require are_reach_aliases_with(domain, reach, lines, a),
    are_reach_aliases_with(domain, reach, lines, b)
  claim a == b

  // They have the same aliases, and there's only one way to sort those.
  prove every alias in a { b.has(alias) } by {
    has_each_whole_alias(domain, lines, reach, b, alias)
  }

  prove every alias in b { a.has(alias) } by {
    has_each_whole_alias(domain, lines, reach, a, alias)
  }

  sorted_aliases_ascend(a)
  sorted_aliases_ascend(b)
  same_members_sorted(a, b, (x, y) => place(x) < place(y))
}

proof fn has_each_whole_alias(
  domain: Domain,
  lines: [Declaration],
  reach: Reach,
  aliases: [Alias],
  alias: Alias,
) {
  require are_reach_aliases_with(domain, reach, lines, aliases),
    alias.concerns(domain),
    is_whole_alias(reach, lines, alias)
  claim aliases.has(alias)

  Counterexample { page, first, second } = alias.start
  prove every other in aliases {
    if other.lists(first.domain, second.domain, page) { other == alias }
  } by {
    prove every each: Int {
      is_like(reach, lines, other.start, each) == is_like(reach, lines, alias.start, each)
    }
  }
}

proof fn sorted_aliases_ascend(aliases: [Alias]) {
  require are_sorted(aliases), has_no_repeats(aliases)
  claim aliases.strictly_sorted((x, y) => place(x) < place(y))
}
