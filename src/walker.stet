// The team's C walker, which is in walker/. walker.c connects it to this port.
import ./pages { DevicePage, Domain, Page, Rights }

// A loaded image, which stays in the walker's memory until it's dropped.
pub foreign type Table

// Only `bad_image` says that anything is wrong with the image.
pub type LoadError = bad_image(reason: Text) | out_of_memory

pub type PageCount = Int where 1 <= it <= pages.device_pages

pub data Target { page: Page, rights: Rights }

// What a device page translates to, or none if a transfer there faults. It speaks for `page_count`
// pages, starting with the one that was asked for: the rest of an entry, which maps them in order,
// or the rest of a gap. A query costs microseconds, so a gap takes one however many entries it has.
pub data Translation { target: Target?, page_count: PageCount }

pub port Walker {
  Table.load(image: [u8]) -> Table fails LoadError
  Table.physical_pages(self) readonly -> Page
  Table.domain_names(self) readonly -> List<Text>
  Table.translate(self, domain: Domain, page: DevicePage) readonly -> Translation
}
