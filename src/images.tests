// Builds table images for tests, in the format that walker/remap.h describes.

pub const read_bit: u64 = 1
pub const write_bit: u64 = 2
pub const both_bits: u64 = 3
pub const block_bit: u64 = 4

// How much one entry maps.
pub table Extent | level: Int | pages: Int {
  page           | 0          | 1
  block_2m       | 1          | 512
  block_1g       | 2          | 262_144
}

pub data Image { physical_bits: u32, domains: List<(Text, u32)>, tables: List<List<u64>> }

pub fn entry(number: Int, bits: u64) -> u64 { (u64(number) << 12) | bits }

// Each domain starts with an empty top table, which has the domain's own number.
pub fn Image.new(names: [Str], physical_bits: u32 = 32) -> Image {
  var image = Image { physical_bits, domains: [], tables: [] }
  for name in names {
    top = image.add_table()
    image.domains.push((name, u32(top)))
  }

  image
}

pub fn Image.add_table(edit self) -> Int {
  @tables.push(List.filled(512, u64(0)))
  @tables.size - 1
}

// Adds one entry that maps memory, and any tables above it, which allow everything.
pub fn Image.map(
  edit self,
  domain: Int,
  device_page: Int,
  physical_page: Int,
  extent: Extent = :page,
  rights: u64 = both_bits,
) {
  var table = Int(@domains[domain].1)
  for level in reverse extent.level + 1..3 {
    index = (device_page >> (9 * level)) % 512
    if @tables[table][index] == 0 {
      below = @add_table()
      @tables[table][index] = entry(below, both_bits)
    }

    table = Int(@tables[table][index] >> 12)
  }

  bits = if extent is :page { rights } else { rights | block_bit }
  @tables[table][device_page / extent.pages % 512] = entry(physical_page, bits)
}

pub fn Image.bytes(self) -> List<u8> {
  var bytes = copy "REMAPTB1".bytes
  bytes.put_le32(@physical_bits)
  bytes.put_le32(u32(@domains.size))
  bytes.put_le32(u32(@tables.size))
  for (name, top) in @domains {
    bytes.extend(name)
    bytes.grow_by(28 - name.size, 0)
    bytes.put_le32(top)
  }

  for table in @tables {
    for word in table { bytes.put_le64(word) }
  }

  bytes
}
