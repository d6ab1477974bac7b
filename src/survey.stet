// Finds all that a table maps, by asking the walker about the whole of each domain's address space.
// Nothing else reads the image, so the verifier can't understand it differently from the boot
// loader.
import ./contents { Contents, translations_are_true, walker_is_true_to }
import ./pages { DevicePage, Domain, Mapping, Page, PageRange, are_disjoint, device_pages }
import ./walker { Table, Target, Translation }

// The walker gave an answer that no table can have, so it has a bug.
pub data WalkerFault { domain: Domain, device_page: DevicePage }

// Some answer so far says what this device page translates to.
spec fn was_covered(domain: Int, page: Int) -> Bool {
  any Table.translate(_, asked, first) returned answer {
    asked == domain and first <= page < first + answer.page_count
  }
}

// The walker has answered for every device page of every domain that it named.
pub spec fn was_all_covered() -> Bool {
  any Table.domain_names returned names {
    every domain in 0..names.size {
      every page in 0..device_pages { was_covered(domain, page) }
    }
  }
}

spec fn is_answer(mapping: Mapping, domain: Int, first: Int, answer: Translation) -> Bool {
  answer.target is some(target)
    and mapping.domain == domain
    and mapping.device_page == first
    and mapping.pages.first == target.page
    and mapping.pages.end == target.page + answer.page_count
    and mapping.rights == target.rights
}

// Each answer so far that maps anything is in the list.
pub spec fn has_every_answer(mappings: [Mapping]) -> Bool {
  every Table.translate(_, domain, first) returned answer {
    answer.target is none or any mapping in mappings { is_answer(mapping, domain, first, answer) }
  }
}

// Each page of the mapping leads where it says.
spec fn is_true_of(contents: Contents, mapping: Mapping) -> Bool {
  every page in mapping.pages.first..mapping.pages.end {
    contents.target(mapping.domain, mapping.device_page + (page - mapping.pages.first))
      == Target { page, rights: mapping.rights }
  }
}

// If this device page leads anywhere, a mapping gives its domain that page, with the same rights.
spec fn has_target_of(contents: Contents, mappings: [Mapping], domain: Int, page: Int) -> Bool {
  if contents.target(domain, page) is some(target) {
    any mapping in mappings {
      mapping.domain == domain
        and mapping.rights == target.rights
        and mapping.pages.has(target.page)
    }
  } else {
    true
  }
}

// The mappings are just what the table holds.
pub spec fn are_mappings_of(contents: Contents, found: [Mapping]) -> Bool {
  (every mapping in found { is_true_of(contents, mapping) }) and every domain: Domain {
    every page: DevicePage { has_target_of(contents, found, domain, page) }
  }
}

pub fn mappings(table: Table) -> List<Mapping> {
  claim if succeeds {
    was_all_covered() and has_every_answer(result) and are_disjoint(result)
  }

  claim every contents: Contents {
    if walker_is_true_to(contents) { succeeds and are_mappings_of(contents, result) }
  }

  // Mappings are held to this table's own physical space.
  claim before walk(_, _, top) {
    any Table.physical_pages returned size { size == top }
  }

  walk(table, Domain(table.domain_names().size), table.physical_pages())
}

fn walk(table: Table, domain_count: Domain, top: Page) -> List<Mapping> {
  // No device address is skipped, and no mapping is lost.
  claim if succeeds {
    every domain in 0..Int(domain_count) {
      every page in 0..device_pages { was_covered(domain, page) }
    }
  }

  claim if succeeds { has_every_answer(result) }
  claim if succeeds { are_disjoint(result) }

  // Every answer moves the walk on, so it can't go on asking forever.
  claim Table.translate.calls.size <= domain_count * device_pages

  // A walker that tells the truth isn't blamed, and no mapping is made up.
  claim every contents: Contents {
    if translations_are_true(contents) and contents.physical_pages == top {
      succeeds and every mapping in result { is_true_of(contents, mapping) }
    }
  }

  // Nor is any page that the table really maps left out.
  claim every contents: Contents {
    if succeeds and translations_are_true(contents) {
      every domain in 0..Int(domain_count) {
        every page in 0..device_pages { has_target_of(contents, result, domain, page) }
      }
    }
  }

  // No mapping runs past the top of the physical space.
  claim if succeeds {
    every mapping in result { mapping.domain < domain_count and mapping.pages.end <= top }
  }

  var found = List<Mapping>()
  for domain in 0..domain_count {
    var device_page = 0
    while device_page < device_pages {
      invariant are_disjoint(found) and every mapping in found {
        mapping.domain < domain
          or (mapping.domain == domain
            and mapping.device_page + (mapping.pages.end - mapping.pages.first) <= device_page)
      }

      answer = table.translate(domain, device_page)
      fault = WalkerFault { domain, device_page }
      if answer.page_count > device_pages - device_page { fail fault }
      if answer.target is some(target) {
        range = PageRange.below(top, target.page, answer.page_count) else fail fault
        found.push(Mapping { domain, device_page, pages: range, rights: target.rights })
      }

      device_page += answer.page_count
    }
  }

  found
}
