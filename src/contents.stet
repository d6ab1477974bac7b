// What a table holds, one page at a time, what it means for the walker to tell the truth about it,
// and the spec's rule for it. Only claims use this module, and it calls none of the checker.
import ./declarations { Declaration, Mode }
import ./pages { DevicePage, Domain, Page, device_pages }
import ./walker { Table, Target, Translation }

// What a table really holds. `targets` has a row for each domain, which says where each of its
// device pages leads.
pub data Contents { physical_pages: Page, targets: List<List<Target?>> }

pub spec fn Contents.target(self, domain: Int, page: Int) -> Target? {
  if 0 <= domain < @targets.size and 0 <= page < min(@targets[domain].size, device_pages) {
    @targets[domain][page]
  } else {
    none
  }
}

// The answer is true of every page that it speaks for, and stays inside both address spaces.
pub spec fn Contents.bears_out(self, domain: Int, first: Int, answer: Translation) -> Bool {
  end = first + answer.page_count
  end <= device_pages and match answer.target {
    none => every page in first..end { @target(domain, page) is none }
    some(start) => start.page + answer.page_count <= @physical_pages and every page in first..end {
      @target(domain, page) is some(target)
        and target.page == start.page + (page - first)
        and target.rights == start.rights
    }
  }
}

pub spec fn translations_are_true(contents: Contents) -> Bool {
  every Table.translate(_, domain, first) returned answer {
    contents.bears_out(domain, first, answer)
  }
}

// All that the walker has said so far is true of these contents. No proof covers the C, so the
// claims that need this have it as their condition, and the tests check it.
pub spec fn walker_is_true_to(contents: Contents) -> Bool {
  translations_are_true(contents)
    and (every Table.domain_names returned names { names.size == contents.targets.size })
    and (every Table.physical_pages returned size { size == contents.physical_pages })
}

// Two domains reach the same physical page at these device pages, and `a` hasn't allowed it.
pub spec fn Contents.escapes(
  self,
  declarations: [Declaration],
  a: Domain,
  a_page: DevicePage,
  b: Domain,
  b_page: DevicePage,
) -> Bool {
  a != b
    and @target(a, a_page) is some(mine)
    and @target(b, b_page) is some(theirs)
    and mine.page == theirs.page
    and not (declares(declarations, a, b, mine.page, Mode.all)
      and (mine.rights is :read_only
        or declares(declarations, a, b, mine.page, [:outbound, :read_write]))
      and (theirs.rights is :read_only
        or declares(declarations, a, b, mine.page, [:inbound, :read_write])))
}

// The domain has a line that names its partner for this page, in one of these modes.
pub spec fn declares(
  declarations: [Declaration],
  domain: Domain,
  partner: Domain,
  page: Page,
  modes: [Mode],
) -> Bool {
  any line in declarations {
    line.domain == domain
      and line.partner == partner
      and line.pages.first <= page < line.pages.end
      and modes.has(line.mode)
  }
}

pub spec fn Contents.is_isolated(self, declarations: [Declaration]) -> Bool {
  every a: Domain {
    every b: Domain {
      every a_page: DevicePage {
        every b_page: DevicePage { not @escapes(declarations, a, a_page, b, b_page) }
      }
    }
  }
}
