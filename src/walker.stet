// The team's C walker, which is in walker/. walker.c connects it to this port.
import glue
import ./pages { Page }

// A loaded image, which stays in the walker's memory until it's dropped.
pub foreign type Table

pub port Walker {
  Table.load(image: [u8]) -> Table fails glue.LibraryError
  Table.physical_pages(self) readonly -> Page
  Table.domain_names(self) readonly -> List<Text>
}
