// Lists the aliases that one domain is in, without comparing the others with each other.
part of runs

// Each is a longest run, and they have each page on which this domain and another break the rule,
// once and in order.
spec fn are_runs_with(domain: Domain, reach: Reach, lines: [Declaration], runs: [Run]) -> Bool {
  (every run in runs { run.concerns(domain) and is_longest_run(reach, lines, run) })
    and (every a: Domain {
      every b: Domain {
        every page: Page {
          if a < b and (a == domain or b == domain) and accesses_clash(reach, lines, a, b, page) {
            is_listed(runs, a, b, page)
          }
        }
      }
    })
    and has_no_repeats(runs)
    and are_sorted(runs)
}

pub spec fn are_aliases_with(
  domain: Domain,
  mappings: [Mapping],
  lines: [Declaration],
  runs: [Run],
) -> Bool {
  any reach: Reach {
    reach.is_of(mappings) and are_runs_with(domain, reach, lines, runs)
  }
}

pub fn find_with(domain: Domain, mappings: [Mapping], shares: Shares) -> List<Run> {
  claim are_aliases_with(domain, mappings, shares.declarations, result)
  claim every run in result { is_real(shares.declarations, mappings, run.alias) }

  list_with(domain, Reach(mappings), shares)
}

fn list_with(domain: Domain, reach: Reach, shares: Shares) -> List<Run> {
  claim are_runs_with(domain, reach, shares.declarations, result)

  stretches = reach.stretches()
  own = stretches.filter(stretch => stretch.domain == domain)
  prove every stretch in stretches {
    if stretch.domain == domain { own.has(stretch) }
  }

  prove are_stretches_in_order(own, domain, reach)

  var runs = List<Run>()
  for at, other in stretches {
    invariant has_no_repeats(runs)
    invariant every run in runs {
      run.concerns(domain) and is_longest_run(reach, shares.declarations, run)
    }

    invariant every run in runs {
      any i, done in stretches { i < at and is_inside(run, domain, done) }
    }

    invariant every i, done in stretches {
      every mine in own {
        if i < at and done.domain != domain { is_dealt_with(mine, done, shares.declarations, runs) }
      }
    }

    if other.domain != domain { runs.append(against(other, domain, own, reach, shares)) }
  }

  // Each page on which two domains clash is in a stretch of each, and those two were compared.
  prove every partner: Domain {
    every page: Page {
      if partner != domain
          and accesses_clash(
            reach,
            shares.declarations,
            min(domain, partner),
            max(domain, partner),
            page,
          ) {
        is_listed(runs, min(domain, partner), max(domain, partner), page)
      }
    }
  } by {
    prove any_covers(own, domain, page)
    prove any_covers(stretches, partner, page)
  }

  runs.sort_by(run => (run.alias.page, run.alias.first.domain, run.alias.second.domain))
  runs
}

spec fn are_stretches_in_order(own: [Stretch], domain: Domain, reach: Reach) -> Bool {
  (every mine in own { mine.domain == domain and reach.has_stretch(mine) })
    and every j in 0..own.size {
      every i in 0..j { own[i].pages.end <= own[j].pages.first }
    }
}

// The run is between this domain and the stretch's, which has all of its pages.
spec fn is_inside(run: Run, domain: Domain, other: Stretch) -> Bool {
  run.alias.first.domain == min(domain, other.domain)
    and run.alias.second.domain == max(domain, other.domain)
    and other.pages.first <= run.alias.page
    and run.end <= other.pages.end
}

// Compares another domain's stretch with just those of `own` that it overlaps.
fn against(
  other: Stretch,
  domain: Domain,
  own: [Stretch],
  reach: Reach,
  shares: Shares,
) -> List<Run> {
  proved require other.domain != domain,
    reach.has_stretch(other),
    are_stretches_in_order(own, domain, reach)
  claim every run in result {
    is_longest_run(reach, shares.declarations, run) and is_inside(run, domain, other)
  }

  claim every mine in own { is_dealt_with(mine, other, shares.declarations, result) }
  claim has_no_repeats(result)

  var runs = List<Run>()
  for k in own.partition_point(stretch => stretch.pages.end <= other.pages.first)..own.size {
    invariant has_no_repeats(runs)
    invariant every run in runs {
      is_longest_run(reach, shares.declarations, run)
        and is_inside(run, domain, other)
        and k > 0
        and run.end <= own[k - 1].pages.end
    }

    invariant every i in 0..k { is_dealt_with(own[i], other, shares.declarations, runs) }

    mine = own[k]
    if mine.pages.first >= other.pages.end { break }
    (a, b) = if domain < other.domain { (mine, other) } else { (other, mine) }
    runs.append(between(a, b, reach, shares))
  }

  runs
}
