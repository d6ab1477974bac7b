// Lists the aliases that one domain is in, without comparing the others with each other.
part of runs

pub fn find_with(domain: Domain, mappings: [Mapping], shares: Shares) -> List<Run> {
  reach = Reach(mappings)
  stretches = reach.stretches()
  own = stretches.filter(stretch => stretch.domain == domain)
  var runs = List<Run>()
  for other in stretches {
    if other.domain != domain { runs.append(against(other, own, reach, shares)) }
  }

  runs.sort_by(run => (run.alias.page, run.alias.first.domain, run.alias.second.domain))
  runs
}

// Compares a stretch with those of another domain that it overlaps.
fn against(other: Stretch, own: [Stretch], reach: Reach, shares: Shares) -> List<Run> {
  var runs = List<Run>()
  for k in own.partition_point(stretch => stretch.pages.end <= other.pages.first)..own.size {
    mine = own[k]
    if mine.pages.first >= other.pages.end { break }
    (a, b) = if mine.domain < other.domain { (mine, other) } else { (other, mine) }
    runs.append(between(a, b, reach, shares))
  }

  runs
}
