// Lists the aliases that one domain is in, without comparing the others with each other.
part of runs

// Each is a longest run, and they have each page on which this domain and another break the rule,
// once and in order.
spec fn are_runs_with(domain: Domain, reach: Reach, lines: [Declaration], runs: [Run]) -> Bool {
  (every run in runs { run.concerns(domain) and is_longest_run(reach, lines, run) })
    and (every a: Domain {
      every b: Domain {
        every page: Page {
          if a < b and (a == domain or b == domain) and accesses_clash(reach, lines, a, b, page) {
            is_listed(runs, a, b, page)
          }
        }
      }
    })
    and has_no_repeats(runs)
    and are_sorted(runs)
}

pub spec fn are_aliases_with(
  domain: Domain,
  mappings: [Mapping],
  lines: [Declaration],
  runs: [Run],
) -> Bool {
  any reach: Reach {
    reach.is_of(mappings) and are_runs_with(domain, reach, lines, runs)
  }
}

pub fn find_with(domain: Domain, mappings: [Mapping], shares: Shares) -> List<Run> {
  claim are_aliases_with(domain, mappings, shares.declarations, result)
  claim every run in result { is_real(shares.declarations, mappings, run.start) }

  list_with(domain, Reach(mappings), shares)
}

fn list_with(domain: Domain, reach: Reach, shares: Shares) -> List<Run> {
  claim are_runs_with(domain, reach, shares.declarations, result)

  stretches = reach.stretches()
  own = stretches.filter(stretch => stretch.domain == domain)
  prove are_stretches_in_order(own, domain, reach)

  var runs = List<Run>()
  for at, other in stretches {
    invariant has_no_repeats(runs)
    invariant every run in runs {
      run.concerns(domain) and is_longest_run(reach, shares.declarations, run)
    }

    invariant every run in runs {
      any i, done in stretches { i < at and is_inside(run, domain, done) }
    }

    invariant every i, done in stretches {
      every mine in own {
        if i < at and done.domain != domain {
          are_shared_or_listed(mine, done, shares.declarations, runs)
        }
      }
    }

    if other.domain != domain { runs.append(against(other, domain, own, reach, shares)) }
  }

  // Each page on which two domains clash is in a stretch of each, and those two were compared.
  prove every partner: Domain {
    every page: Page {
      if partner != domain
          and accesses_clash(
            reach,
            shares.declarations,
            min(domain, partner),
            max(domain, partner),
            page,
          ) {
        is_listed(runs, min(domain, partner), max(domain, partner), page)
      }
    }
  } by {
    prove any_covers(own, domain, page)
    prove any_covers(stretches, partner, page)
  }

  runs.sort_by(run => (run.start.page, run.start.first.domain, run.start.second.domain))
  runs
}

spec fn are_stretches_in_order(own: [Stretch], domain: Domain, reach: Reach) -> Bool {
  (every mine in own { mine.domain == domain and reach.has_stretch(mine) })
    and every j in 0..own.size {
      every i in 0..j { own[i].pages.end <= own[j].pages.first }
    }
}

// The run is between this domain and the stretch's, which has all of its pages.
spec fn is_inside(run: Run, domain: Domain, other: Stretch) -> Bool {
  run.start.first.domain == min(domain, other.domain)
    and run.start.second.domain == max(domain, other.domain)
    and other.pages.first <= run.start.page
    and run.end <= other.pages.end
}

// Compares another domain's stretch with just those of `own` that it overlaps.
fn against(
  other: Stretch,
  domain: Domain,
  own: [Stretch],
  reach: Reach,
  shares: Shares,
) -> List<Run> {
  proved require other.domain != domain,
    reach.has_stretch(other),
    are_stretches_in_order(own, domain, reach)
  claim every run in result {
    is_longest_run(reach, shares.declarations, run) and is_inside(run, domain, other)
  }

  claim every mine in own {
    are_shared_or_listed(mine, other, shares.declarations, result)
  }

  claim has_no_repeats(result)

  var runs = List<Run>()
  for k in own.partition_point(stretch => stretch.pages.end <= other.pages.first)..own.size {
    invariant every run in runs {
      is_longest_run(reach, shares.declarations, run)
        and is_inside(run, domain, other)
        and k > 0
        and run.end <= own[k - 1].pages.end
    }

    invariant every i in 0..k {
      are_shared_or_listed(own[i], other, shares.declarations, runs)
    }

    mine = own[k]
    if mine.pages.first >= other.pages.end { break }
    (a, b) = if domain < other.domain { (mine, other) } else { (other, mine) }
    runs.append(between(a, b, reach, shares))
  }

  runs
}

// A domain's aliases among the mappings that overlap its own are its part of all the aliases.
pub proof fn domain_gets_its_runs(
  domain: Domain,
  lines: [Declaration],
  mappings: [Mapping],
  all: [Run],
  kept: [Mapping],
  found: [Run],
) {
  require are_disjoint(mappings), has_all_overlapping(kept, domain, mappings)
  require are_aliases_in(mappings, lines, all), are_aliases_with(domain, kept, lines, found)
  claim found == all.filter(run => run.concerns(domain))

  wanted = all.filter(run => run.concerns(domain))
  prove every whole: Reach {
    every partial: Reach {
      if whole.is_of(mappings)
          and (every run in all { is_longest_run(whole, lines, run) })
          and partial.is_of(kept)
          and are_runs_with(domain, partial, lines, found) {
        found == wanted
      }
    }
  } by {
    overlapping_mappings_agree(domain, mappings, whole, kept, partial)
    filter_has_runs_with(domain, lines, mappings, whole, all)
    agreeing_reach_has_same_runs(domain, lines, whole, partial, found)
    runs_with_are_unique(domain, lines, whole, found, wanted)
  }
}

proof fn filter_has_runs_with(
  domain: Domain,
  lines: [Declaration],
  mappings: [Mapping],
  reach: Reach,
  all: [Run],
) {
  require are_aliases_in(mappings, lines, all), reach.is_of(mappings)
  require every run in all { is_longest_run(reach, lines, run) }
  claim are_runs_with(domain, reach, lines, all.filter(run => run.concerns(domain)))

  prove every a: Domain {
    every b: Domain {
      every page: Page {
        if accesses_clash(reach, lines, a, b, page) { breaks_rule(mappings, lines, a, b, page) }
      }
    }
  }

  sorted_runs_ascend(all)
}

proof fn agreeing_reach_has_same_runs(
  domain: Domain,
  lines: [Declaration],
  whole: Reach,
  partial: Reach,
  found: [Run],
) {
  require whole.agrees_with(partial, domain), are_runs_with(domain, partial, lines, found)
  claim are_runs_with(domain, whole, lines, found)

  prove every run in found {
    every page: Int {
      is_like(whole, lines, run.start, page) == is_like(partial, lines, run.start, page)
    }
  }
}

proof fn runs_with_are_unique(
  domain: Domain,
  lines: [Declaration],
  reach: Reach,
  a: [Run],
  b: [Run],
) {
  require are_runs_with(domain, reach, lines, a), are_runs_with(domain, reach, lines, b)
  claim a == b

  // They have the same runs, and there's only one way to sort those.
  prove every run in a { b.has(run) } by { has_each_longest_run(domain, lines, reach, b, run) }
  prove every run in b { a.has(run) } by { has_each_longest_run(domain, lines, reach, a, run) }

  sorted_runs_ascend(a)
  sorted_runs_ascend(b)
  same_members_sorted(a, b, (x, y) => place(x) < place(y))
}

proof fn has_each_longest_run(
  domain: Domain,
  lines: [Declaration],
  reach: Reach,
  runs: [Run],
  run: Run,
) {
  require are_runs_with(domain, reach, lines, runs),
    run.concerns(domain),
    is_longest_run(reach, lines, run)
  claim runs.has(run)

  Counterexample { page, first, second } = run.start
  prove every other in runs {
    if other.lists(first.domain, second.domain, page) { other == run }
  } by {
    prove every each: Int {
      is_like(reach, lines, other.start, each) == is_like(reach, lines, run.start, each)
    }
  }
}

proof fn sorted_runs_ascend(runs: [Run]) {
  require are_sorted(runs), has_no_repeats(runs)
  claim runs.strictly_sorted((x, y) => place(x) < place(y))
}
