// Finds one physical page that two domains reach without sharing it, if there is any.
import ./declarations { Declaration, Mode, mode_allowing }
import ./pages { DevicePage, Domain, Mapping, Page, PageRange, Rights }
import ./scan { is_shared }
import ./shares { Shares }

// One domain's way to a physical page.
pub data Access { domain: Domain, device_page: DevicePage, rights: Rights }

// Two domains' ways to one page.
pub data Counterexample { page: Page, first: Access, second: Access }

// The narrowest mode in which the domain with the rights `a` can share a page with the other.
pub fn needed_mode(a: Rights, b: Rights) -> Mode {
  mode_allowing(a is not :read_only, b is not :read_only)
}

// The rule. It's about one page at a time, whatever the size of the entries that map it.
spec fn is_allowed(declarations: [Declaration], a: Mapping, b: Mapping) -> Bool {
  every page: Page {
    if a.domain != b.domain and a.pages.has(page) and b.pages.has(page) {
      is_shared(declarations, a.domain, b.domain, needed_mode(a.rights, b.rights), page)
    }
  }
}

pub spec fn is_isolated(declarations: [Declaration], mappings: [Mapping]) -> Bool {
  every a in mappings {
    every b in mappings { is_allowed(declarations, a, b) }
  }
}

// The mapping takes the access's device page to this physical one.
pub spec fn leads_to(mapping: Mapping, access: Access, page: Page) -> Bool {
  mapping.domain == access.domain
    and mapping.rights == access.rights
    and mapping.pages.has(page)
    and access.device_page - mapping.device_page == page - mapping.pages.first
}

pub spec fn is_forbidden(declarations: [Declaration], example: Counterexample) -> Bool {
  mode = needed_mode(example.first.rights, example.second.rights)
  example.first.domain != example.second.domain
    and not is_shared(declarations, example.first.domain, example.second.domain, mode, example.page)
}

pub spec fn is_real(
  declarations: [Declaration],
  mappings: [Mapping],
  example: Counterexample,
) -> Bool {
  is_forbidden(declarations, example)
    and (any mapping in mappings { leads_to(mapping, example.first, example.page) })
    and (any mapping in mappings { leads_to(mapping, example.second, example.page) })
}

// Sweeps up through physical memory, and compares each mapping with the earlier ones that are still
// open. Only the longest is kept open for each domain and rights, so a domain that maps one scratch
// page a million times doesn't cost a million comparisons each time.
pub fn find(mappings: [Mapping], shares: Shares) -> Counterexample? {
  claim (result is none) == is_isolated(shares.declarations, mappings)
  claim if result is some(example) { is_real(shares.declarations, mappings, example) }
  claim terminates
  claim never panics

  var sorted = copy mappings
  sorted.sort_by_int(mapping => mapping.pages.first)

  var open = List<Mapping>()
  for at, mapping in sorted {
    invariant is_isolated(shares.declarations, sorted[..at])
    invariant every kept in open { sorted[..at].has(kept) }
    invariant every done in sorted[..at] {
      at == sorted.size or is_accounted_for(done, open, sorted[at].pages.first)
    }

    for k, earlier in open {
      invariant every kept in open[..k] { is_allowed(shares.declarations, kept, mapping) }

      if first_between(earlier, mapping, shares) is some(example) { return example }
    }

    // A closed mapping can't clash with this one either: it has ended, or an open one covers it.
    prove every done in sorted[..at] { is_allowed(shares.declarations, done, mapping) }

    advance(edit open, mapping)
  }

  none
}

// From where both have started, `a` gives the same domain all that `b` does.
fn outlasts(a: Mapping, b: Mapping) -> Bool {
  a.domain == b.domain and a.rights == b.rights and a.pages.end >= b.pages.end
}

// The mapping ends by this page, or else an open one stands for it.
spec fn is_accounted_for(mapping: Mapping, open: [Mapping], page: Int) -> Bool {
  mapping.pages.end <= page or any kept in open { outlasts(kept, mapping) }
}

// Moves the sweep on to `next`, and closes what it no longer needs.
fn advance(edit open: List<Mapping>, next: Mapping) {
  claim every kept in open { kept == next or (old open).has(kept) }
  claim is_accounted_for(next, open, next.pages.first)
  claim every earlier in old open { is_accounted_for(earlier, open, next.pages.first) }

  open.retain(kept => kept.pages.end > next.pages.first and not outlasts(next, kept))
  if not open.any(kept => outlasts(kept, next)) { open.push(next) }
}

// Returns the first page at which these two mappings break the rule.
fn first_between(a: Mapping, b: Mapping, shares: Shares) -> Counterexample? {
  claim (result is none) == is_allowed(shares.declarations, a, b)
  claim if result is some(example) {
    is_forbidden(shares.declarations, example)
      and leads_to(a, example.first, example.page)
      and leads_to(b, example.second, example.page)
  }

  first = max(a.pages.first, b.pages.first)
  end = min(a.pages.end, b.pages.end)
  if a.domain == b.domain or first >= end { return none }

  mode = needed_mode(a.rights, b.rights)
  page = try scan.first_unshared(shares, a.domain, b.domain, mode, PageRange { first, end })
  Counterexample { page, first: access_to(page, a), second: access_to(page, b) }
}

pub fn access_to(page: Page, mapping: Mapping) -> Access {
  proved require mapping.pages.has(page)

  device_page = mapping.device_page + (page - mapping.pages.first)
  Access { domain: mapping.domain, device_page, rights: mapping.rights }
}
