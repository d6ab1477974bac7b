// Lists every alias, each as a run of pages.
import ./aliases { Alias, needed_mode }
import ./pages { Page, PageRange }
import ./reach { Reach, Stretch }
import ./scan
import ./shares { Shares }

// A longest run of pages on which two domains break the rule, with the same rights and the same
// declared modes. `alias` is about its first page, and its first domain is the earlier in the
// image.
pub data Run { alias: Alias, end: Page } where alias.page < end

// The runs are in order of their first pages, and then of their domains.
pub fn list(reach: Reach, shares: Shares) -> List<Run> {
  stretches = reach.stretches()
  var runs = List<Run>()
  for at, earlier in stretches {
    // Those that start inside this one are all of other domains, so each comparison is needed.
    for later in stretches[at + 1..] {
      if later.pages.first >= earlier.pages.end { break }
      (a, b) = if earlier.domain < later.domain { (earlier, later) } else { (later, earlier) }
      runs.append(between(a, b, reach, shares))
    }
  }

  runs.sort_by(run => (run.alias.page, run.alias.first.domain, run.alias.second.domain))
  runs
}

// The rights are the same all through two stretches, so only a declared mode can cut a run short.
fn between(a: Stretch, b: Stretch, reach: Reach, shares: Shares) -> List<Run> {
  mode = needed_mode(a.rights, b.rights)
  end = min(a.pages.end, b.pages.end)
  var runs = List<Run>(), next = max(a.pages.first, b.pages.first)
  while next < end {
    rest = PageRange { first: next, end }
    page = scan.first_unshared(shares, a.domain, b.domain, mode, rest) else break
    first = reach.access(a.domain, page) else panic("a domain reaches all of its stretch")
    second = reach.access(b.domain, page) else panic("a domain reaches all of its stretch")
    mode_change = min(
      shares.next_mode_change(a.domain, b.domain, page),
      shares.next_mode_change(b.domain, a.domain, page),
    )

    next = min(end, mode_change)
    runs.push(Run { alias: Alias { page, first, second }, end: next })
  }

  runs
}
