// A second reader of table images, for tests to check the walker against. It follows the format
// that walker/remap.h describes, lists a whole tree from the top down, and never asks the walker.
import ./pages { Domain, Mapping, PageRange, Rights }

// The mappings are in order of domain, and then of device page.
pub data Model { names: List<Text>, physical_pages: Int, mappings: List<Mapping> }

type Invalid {}

// Returns none for an image that has to be refused.
pub fn Model.read(image: [u8]) -> Model? {
  read_image(image) catch _ { none }
}

fn insist(condition: Bool) {
  if not condition { fail Invalid {} }
}

fn number_at(image: [u8], at: Int) -> Int { Int(image.le32(at) else fail Invalid {}) }

fn read_image(image: [u8]) -> Model {
  (bits, domain_count, table_count) =
    (number_at(image, 8), number_at(image, 12), number_at(image, 16))
  tables_start = 20 + 32 * domain_count
  insist(image.starts_with("REMAPTB1") and 12 <= bits <= 52 and domain_count > 0)
  insist(image.size == tables_start + 4096 * table_count)

  var model = Model { names: [], physical_pages: 1 << (bits - 12), mappings: [] }
  for domain, record in image[20..tables_start].chunks(32).list() {
    name = read_name(record[..28])
    insist(not model.names.has(name))
    model.names.push(name)

    var used = Set<Int>()
    top = Route { domain: Domain(domain), table: number_at(record, 28) }
    model.read_table(image[tables_start..], top, edit used)
  }

  model
}

fn read_name(field: [u8]) -> Text {
  (name, padding) = field.cut(0)
  insist(name.size > 0 and name.all(c => c is 'a'..='z' | 'A'..='Z' | '0'..='9' | '_' | '-'))
  if padding is some(rest) { insist(rest.all(c => c == 0)) }
  name.utf8_lossy()
}

// How a domain gets to a table, and what the entries on the way allow.
data Route {
  domain: Domain,
  table: Int,
  device_page: Int = 0,
  pages_per_entry: Int = 512 * 512,
  can_read: Bool = true,
  can_write: Bool = true,
}

fn Model.read_table(edit self, tables: [u8], route: Route, edit used: Set<Int>) {
  insist(route.table < tables.size / 4096 and not used.has(route.table))
  used.add(route.table)

  for index in 0..512 {
    at = 4096 * route.table + 8 * index
    flags = tables[at]
    if flags % 4 == 0 { continue }

    word = tables.le64(at) else fail Invalid {}
    is_leaf = route.pages_per_entry == 1
    is_block = flags & 4 != 0
    insist(word & 0xfff0_0000_0000_0ff8 == 0 and not (is_leaf and is_block))

    number = Int(word / 4096)
    below = Route {
      domain: route.domain,
      table: number,
      device_page: route.device_page + index * route.pages_per_entry,
      pages_per_entry: route.pages_per_entry / 512,
      can_read: route.can_read and flags & 1 != 0,
      can_write: route.can_write and flags & 2 != 0,
    }

    if is_leaf or is_block {
      end = number + route.pages_per_entry
      insist(end <= @physical_pages)
      rights = rights_of(below.can_read, below.can_write) else continue
      range = PageRange { first: number, end }
      @mappings.push(Mapping {
        domain: route.domain,
        device_page: below.device_page,
        pages: range,
        rights,
      })
    } else {
      @read_table(tables, below, edit used)
    }
  }
}

table rights_of(can_read: Bool, can_write: Bool) -> Rights? {
  true  | true  => :read_write
  true  | false => :read_only
  false | true  => :write_only
  false | false => none
}

// The mappings that have any of a domain's device pages in `first..end`.
pub fn Model.mappings_at(self, domain: Domain, first: Int, end: Int) -> List<Mapping> {
  @mappings.filter(mapping => {
    mapping.domain == domain
      and mapping.device_page < end
      and first < mapping.device_page + (mapping.pages.end - mapping.pages.first)
  })
}
