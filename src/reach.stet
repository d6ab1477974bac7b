// Works out each domain's access to each physical page. Where a domain has several device addresses
// for a page, that's the lowest one that can write, or else the lowest.
import ./aliases { Access, access_to }
import ./pages { Domain, Mapping, Page, PageRange, Rights, max_physical_pages }

// For each domain, the parts of its mappings that are its accesses, in order of physical page.
pub type Reach { parts: Map<Domain, List<Mapping>> }

// A longest run of pages on which a domain's access has the same rights.
pub data Stretch { domain: Domain, pages: PageRange, rights: Rights }

pub fn Reach.new(mappings: [Mapping]) -> Reach {
  var parts = Map<Domain, List<Mapping>>()
  for domain, own in mappings.group_by(mapping => mapping.domain) {
    parts[domain] = preferred_parts(own)
  }

  Reach { parts }
}

// On any page that both map, `a` makes a better access than `b`.
fn is_preferred(a: Mapping, b: Mapping) -> Bool {
  if (a.rights is :read_only) != (b.rights is :read_only) { return b.rights is :read_only }
  a.device_page - a.pages.first < b.device_page - b.pages.first
}

// Sweeps up through one domain's mappings. The best can only change where it ends or another
// starts.
fn preferred_parts(mappings: [Mapping]) -> List<Mapping> {
  var sorted = copy mappings
  sorted.sort_by_int(mapping => mapping.pages.first)

  var parts = List<Mapping>(), started = Heap<Mapping>(), next: Size = 0, page: Page = 0
  while page < max_physical_pages {
    invariant every each in started.items() { each.pages.first <= page }
    invariant every each in sorted[next..] { each.pages.first >= page }

    next_start: Page = if next < sorted.size {
      sorted[next].pages.first
    } else {
      max_physical_pages
    }

    if next_start == page {
      started.push(sorted[next], is_preferred)
      next += 1
    } else if started.peek() is some(best) {
      if best.pages.end > page {
        end = min(best.pages.end, next_start)
        parts.push(part_of(best, PageRange { first: page, end }))
        page = end
      } else {
        started.pop(is_preferred)
      }
    } else {
      page = next_start
    }
  }

  parts
}

fn part_of(mapping: Mapping, range: PageRange) -> Mapping {
  proved require mapping.pages.first <= range.first and range.end <= mapping.pages.end

  Mapping { ..mapping, device_page: access_to(range.first, mapping).device_page, pages: range }
}

// Returns none if the domain doesn't reach the page.
pub fn Reach.access(self, domain: Domain, page: Page) -> Access? {
  parts = try @parts.get(domain)
  found = try parts.get(parts.partition_point(each => each.pages.end <= page))
  if found.pages.first <= page { access_to(page, found) } else { none }
}

// Every domain's stretches, in order of their first pages.
pub fn Reach.stretches(self) -> List<Stretch> {
  var all = List<Stretch>()
  for _, parts in @parts { all.append(joined(parts)) }
  all.sort_by_int(stretch => stretch.pages.first)
  all
}

fn joined(parts: [Mapping]) -> List<Stretch> {
  var stretches = List<Stretch>()
  for next in parts {
    if stretches.last() is some(last)
        and last.pages.end == next.pages.first
        and last.rights == next.rights {
      range = PageRange { first: last.pages.first, end: next.pages.end }
      stretches[stretches.size - 1] = Stretch { ..last, pages: range }
    } else {
      stretches.push(Stretch { domain: next.domain, pages: next.pages, rights: next.rights })
    }
  }

  stretches
}
