// The units that the walker, the declarations and the checker share. Addresses are kept as page
// numbers, since a translation never changes the offset within a page.

pub const page_bytes = 4096

// Three levels of 512 entries.
pub const device_pages = 1 << 27

// An entry has 40 bits for a page number. An image may give a smaller physical space.
pub const max_physical_pages = 1 << 40

// A domain's position in the image.
pub type Domain = u32

pub type DevicePage = Int where 0 <= it < device_pages

// A physical page, or the end of a range of them.
pub type Page = Int where 0 <= it <= max_physical_pages

// The physical pages from `first` up to, but not including, `end`. It can't be empty or wrap.
pub data PageRange { first: Page, end: Page } where first < end

pub spec fn PageRange.has(self, page: Int) -> Bool { @first <= page < @end }

// Returns none if there are no pages, or if they would run past `top`.
pub fn PageRange.below(top: Page, first: Page, count: Int) -> PageRange? {
  claim (result is not none) == (count > 0 and first + count <= top)
  claim if result is some(range) { range.first == first and range.end == first + count }

  if count <= 0 or count > top - first { return none }
  PageRange { first, end: first + count }
}

pub type Rights = read_only | write_only | read_write

// What one entry gives a domain: a single page, or a whole block. Its device pages start at
// `device_page`, and lead to the physical ones in order.
pub data Mapping { domain: Domain, device_page: DevicePage, pages: PageRange, rights: Rights }
  where device_page + (pages.end - pages.first) <= device_pages

// Some mapping takes this domain to the page.
pub spec fn reaches(mappings: [Mapping], domain: Domain, page: Page) -> Bool {
  any mapping in mappings {
    mapping.domain == domain and mapping.pages.first <= page < mapping.pages.end
  }
}

pub spec fn writes(mappings: [Mapping], domain: Domain, page: Page) -> Bool {
  any mapping in mappings {
    mapping.domain == domain
      and mapping.pages.first <= page < mapping.pages.end
      and (mapping.rights is :write_only | :read_write)
  }
}

// No two mappings have the same device page of the same domain.
pub spec fn are_disjoint(mappings: [Mapping]) -> Bool {
  every a in mappings {
    every b in mappings {
      a == b
        or a.domain != b.domain
        or a.device_page + (a.pages.end - a.pages.first) <= b.device_page
        or b.device_page + (b.pages.end - b.pages.first) <= a.device_page
    }
  }
}
