// Generated tables for three domains. Their entries are few and often meet: they sit at both ends
// of their tables, and their physical pages overlap or miss by one.
import ./images { Extent, Image, block_bit, both_bits, entry, read_bit, write_bit }
import ./samples { Who }

pub table Slot | index: Int {
  first        | 0
  last         | 511
  second       | 1
  middle       | 256
}

// A slot in a top table, in a middle one and in a leaf one.
pub data Route { top: Slot, middle: Slot, leaf: Slot }

pub fn Route.device_page(self) -> Int { (@top.index * 512 + @middle.index) * 512 + @leaf.index }

pub table Allows | bits: u64 {
  both           | both_bits
  reads          | read_bit
  writes         | write_bit
  nothing        | 0
}

// Where pages and blocks start and end. A 1 GiB block at the last one ends at the top of memory.
pub const edges = [0, 1, 511, 512, 513, 262_143, 262_144, 262_145, 786_432]

pub type Edge = Int where 0 <= it < 9

// Which table on a route: the top one, the middle one or the leaf one.
pub type Level = Int where 0 <= it <= 2

pub data Entry {
  who: Who,
  route: Route,
  extent: Extent,
  start: Edge,
  allows: Allows,
  // One of the upper entries on its route has other rights.
  narrowed: (Bool, Allows)?,
  // The next domain uses one of the tables on its route too, by a route of its own.
  lent: (Level, Route, Allows)?,
}

pub type Entries = List<Entry> where it.size <= 6

// A later entry may replace an earlier one, or make a domain use a table twice.
pub fn image_of(entries: [Entry]) -> Image {
  var image = Image(["a", "b", "c"])
  for each in entries {
    level = each.extent.level
    bits = if level == 0 { each.allows.bits } else { each.allows.bits | block_bit }
    set(edit image, each.who, each.route, level, entry(edges[each.start], bits))

    if each.narrowed is some((at_top, allows)) and level < 2 {
      upper = if at_top { 2 } else { level + 1 }
      below = table_on(edit image, each.who, each.route, upper - 1)
      set(edit image, each.who, each.route, upper, entry(below, allows.bits))
    }

    if each.lent is some((lowest, route, allows)) {
      lent_level = max(lowest, level)
      table = table_on(edit image, each.who, each.route, lent_level)
      borrower = (each.who + 1) % 3
      if lent_level == 2 {
        image.domains[borrower].1 = u32(table)
      } else {
        set(edit image, borrower, route, lent_level + 1, entry(table, allows.bits))
      }
    }
  }

  image
}

fn Route.index(self, level: Int) -> Int { [@leaf, @middle, @top][level].index }

fn set(edit image: Image, who: Who, route: Route, level: Int, word: u64) {
  table = table_on(edit image, who, route, level)
  image.tables[table][route.index(level)] = word
}

// Returns the route's table at this level, and adds any tables that it lacks.
fn table_on(edit image: Image, who: Who, route: Route, level: Int) -> Int {
  var table = Int(image.domains[who].1)
  for upper in reverse level + 1..3 {
    index = route.index(upper)
    if image.tables[table][index] == 0 or image.tables[table][index] & block_bit != 0 {
      below = image.add_table()
      image.tables[table][index] = entry(below, both_bits)
    }

    table = Int(image.tables[table][index] >> 12)
  }

  table
}
