// A slow model of --all, for tests to check it against. It follows the words of the requirements,
// one page at a time, in worlds so small that their mappings and lines often meet.
import ./aliases { Access }
import ./pages { Domain, Mapping, PageRange, Rights }

pub const domain_count = 3

// Every mapping and every line ends by this page.
pub const page_count = 12

type Who = Int where 0 <= it < domain_count
type Start = Int where 0 <= it < 6
type Length = Int where 1 <= it <= 7
type Slot = Int where 0 <= it < 4

pub data Entry { who: Who, slot: Slot, start: Start, length: Length, rights: Rights }
pub type Entries = List<Entry> where it.size <= 10

// No two entries have the same device page, and their order there isn't that of the list.
pub fn mappings_of(entries: [Entry]) -> List<Mapping> {
  List.filled_by(entries.size, at => {
    entry = entries[at]
    Mapping {
      domain: Domain(entry.who),
      device_page: 100 * entry.slot + 7 * at,
      pages: PageRange { first: entry.start, end: entry.start + entry.length },
      rights: entry.rights,
    }
  })
}

pub fn access(mappings: [Mapping], domain: Domain, page: Int) -> Access? {
  var ways = List<Access>()
  for mapping in mappings {
    if mapping.domain == domain and mapping.pages.first <= page < mapping.pages.end {
      device_page = mapping.device_page + page - mapping.pages.first
      ways.push(Access { domain, device_page, rights: mapping.rights })
    }
  }

  ways.sort_by(way => way.device_page)
  ways.first_where(way => way.rights != :read_only) else ways.first()
}
