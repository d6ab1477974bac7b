// These tests call the real C walker.
import ./damage
import ./images { Extent, Image, block_bit, both_bits, entry, read_bit, write_bit }
import ./model { Model }
import ./trees { Entries, Route, Slot }

fn refusal(bytes: [u8]) -> Text? {
  _ = Table.load(bytes) catch e {
    :bad_image(reason) = e else panic("a test's image fits in memory")
    return reason
  }

  none
}

test "an image gives its domains and the size of its physical space" {
  longest = "x".repeat(28)
  table = Table.load(Image(["camera", "DSP_0-b", longest]).bytes())
  expect table.domain_names() == ["camera", "DSP_0-b", longest]
  expect table.physical_pages() == 1 << 20
  expect Table.load(Image(["a"], 12).bytes()).physical_pages() == 1
  expect Table.load(Image(["a"], 52).bytes()).physical_pages() == 1 << 40
}

test "a bad header is refused" {
  expect refusal(each("", "REMAPTB1", "REMAPTB2 and twelve more"))
    == "it isn't a remapping table image"
  expect refusal(Image(["a"], 11).bytes()) == "a physical address has 12 to 52 bits, not 11"
  expect refusal(Image(["a"], 53).bytes()) == "a physical address has 12 to 52 bits, not 53"
  expect refusal(Image([]).bytes()) == "it has no domains or no tables"
}

test "an image has to be as long as its header says" {
  bytes = Image(["a"]).bytes()
  expect refusal(bytes[..4147]) == "it has 4147 bytes, but its header calls for 4148"
  expect refusal(bytes + [0]) == "it has 4149 bytes, but its header calls for 4148"

  // In 32 bits, the size of this many tables would wrap to that of one.
  var huge = copy bytes
  huge[18] = 0x10
  expect refusal(huge) == "it has 4148 bytes, but its header calls for 4294971444"
}

test "a domain needs a plain name of its own" {
  expect refusal(Image(["a", each("", "b c", "b#", "é", "b\0c")]).bytes())
    == "domain 1 has no valid name"
  expect refusal(Image(["a", "b", "a"]).bytes()) == "two domains are named a"
}

test "an entry may end at the top of the physical space, but not past it" {
  extent = each(Extent.all)
  bits = each(u32(32), 51)
  last_start = (1 << (Int(bits) - 12)) - extent.pages
  var image = Image(["a"], bits)
  image.map(0, 0, last_start, extent)
  expect refusal(image.bytes()) is none

  image.map(0, 0, last_start + 1, extent)
  expect refusal(image.bytes())
    == "in a, entry 0 of table {2 - extent.level} runs past the top of the physical space"
}

test "a block doesn't wrap round the widest physical space" {
  var image = Image(["a"], 52)
  image.map(0, 0, (1 << 40) - 1, :block_1g)
  expect refusal(image.bytes())
    == "in a, entry 0 of table 0 runs past the top of the physical space"
}

test "reserved bits are refused, unless the entry is absent" {
  reserved = u64(1) << each(3, 11, 52, 63)
  var image = Image(["a"])
  image.tables[0][7] = reserved | block_bit
  expect refusal(image.bytes()) is none

  image.tables[0][7] = reserved | block_bit | read_bit
  expect refusal(image.bytes()) == "in a, entry 7 of table 0 has reserved bits set"
}

test "a leaf can't be a block" {
  var image = Image(["a"])
  image.map(0, 5, 0, rights: both_bits | block_bit)
  expect refusal(image.bytes()) == "in a, entry 5 of table 2 is a leaf, so it can't be a block"
}

test "a table has to be in the image" {
  var image = Image(["a"])
  number = each(1, 1 << 32)
  image.tables[0][0] = entry(number, both_bits)
  expect refusal(image.bytes()) == "a uses table {number}, which isn't there"

  image.domains[0].1 = 9
  expect refusal(image.bytes()) == "a uses table 9, which isn't there"
}

test "two domains may use the same table, but one domain can't use it twice" {
  var image = Image(["a", "b"])
  middle = image.add_table()
  image.tables[0][0] = entry(middle, both_bits)
  image.tables[1][0] = entry(middle, both_bits)
  expect refusal(image.bytes()) is none

  again = each(middle, 1)
  image.tables[1][1] = entry(again, both_bits)
  expect refusal(image.bytes()) == "b uses table {again} twice"
}

fn translated(page: Page, page_count: PageCount, rights: Rights = :read_write) -> Translation {
  Translation { target: Target { page, rights }, page_count }
}

fn fault(page_count: PageCount) -> Translation { Translation { target: none, page_count } }

test "a leaf maps one page, for its own domain" {
  var image = Image(["a", "b"], 52)
  image.map(0, 0x40_0203, 77)
  image.map(0, pages.device_pages - 1, (1 << 40) - 1)
  table = Table.load(image.bytes())
  expect table.translate(0, 0x40_0203) == translated(77, 1)
  expect table.translate(0, pages.device_pages - 1) == translated((1 << 40) - 1, 1)
  expect table.translate(0, 0x40_0202) == fault(1)
  expect table.translate(0, 0x40_0204) == fault(pages.device_pages - 1 - 0x40_0204)
  expect table.translate(1, 0x40_0203) == fault(pages.device_pages - 0x40_0203)
  expect table.translate(2, 0x40_0203) == fault(pages.device_pages - 0x40_0203)
}

test "a block maps its pages in order, from any physical page" {
  extent = each(Extent.block_2m, :block_1g)
  var image = Image(["a"])
  image.map(0, 3 * extent.pages, 1001, extent)
  table = Table.load(image.bytes())
  offset = each(0, 1, 300, extent.pages - 1)
  expect table.translate(0, 3 * extent.pages + offset)
    == translated(1001 + offset, extent.pages - offset)
  expect table.translate(0, 2 * extent.pages + offset) == fault(extent.pages - offset)

  after = 4 * extent.pages + offset
  expect table.translate(0, after) == fault(pages.device_pages - after)
}

test "a transfer needs its right in every entry on its path" {
  (top, middle, leaf) = (u64(each(0..4)), u64(each(0..4)), u64(each(0..4)))
  var image = Image(["a"])
  image.map(0, 0, 9, rights: leaf)
  image.tables[0][0] = entry(1, top)
  image.tables[1][0] = entry(2, middle)

  can_read = [top, middle, leaf].all(bits => bits & read_bit != 0)
  can_write = [top, middle, leaf].all(bits => bits & write_bit != 0)
  expected: Rights? = match (can_read, can_write) {
    (true, true) => :read_write
    (true, false) => :read_only
    (false, true) => :write_only
    (false, false) => none
  }

  expect Table.load(image.bytes()).translate(0, 0).target?.rights == expected
}

// The answer has to be true of every page that it speaks for, whether or not they're mapped.
fn expect_true_answer(table: Table, model: Model, domain: Domain, page: DevicePage) {
  answer = table.translate(domain, page)
  expect page + answer.page_count <= pages.device_pages

  found = model.mappings_at(domain, page, page + answer.page_count)
  if found.first() is some(mapping) {
    expect mapping.device_page <= page
    physical_page = mapping.pages.first + (page - mapping.device_page)
    expect answer == translated(physical_page, mapping.pages.end - physical_page, mapping.rights)
  } else {
    later = model.mappings_at(domain, page, pages.device_pages)
    gap_end: Int = later.first()?.device_page else pages.device_pages
    expect answer == fault(gap_end - page)
  }
}

fn expect_same_as_model(image: [u8], device_pages: [DevicePage]) {
  model = Model.read(image) else {
    expect refusal(image) is not none
    return
  }

  table = Table.load(image)
  expect table.domain_names() == model.names
  expect table.physical_pages() == model.physical_pages
  for domain in 0..Domain(model.names.size) {
    for page in device_pages { expect_true_answer(table, model, domain, page) }
  }
}

// The device page of every route through these slots.
fn pages_through(slots: [Slot]) -> List<DevicePage> {
  var found = List<DevicePage>()
  for top in slots {
    for middle in slots {
      for leaf in slots { found.push(Route { top, middle, leaf }.device_page()) }
    }
  }

  found
}

test "each answer about a tree agrees with the model" (entries: Entries, anywhere: DevicePage) {
  expect_same_as_model(trees.image_of(entries).bytes(), pages_through(Slot.all) + [anywhere])
}

test "an image with any one bit flipped is refused or read just as the model says" {
  set_time_limit(120s)
  var image = damage.sound_image()
  device_pages = pages_through([:first, :second])
  for place in 0..damage.place_count {
    at = damage.offset_of(place)
    for bit in 0..8 {
      image[at] ^= u8(1) << bit
      expect_same_as_model(image, device_pages)
      image[at] ^= u8(1) << bit
    }
  }
}
