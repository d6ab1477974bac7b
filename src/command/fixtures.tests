// The tables and shares that several tests of the command use.
import ../images { Image, read_bit }

// The camera has a 2 MiB block. The DSP reads one page of it, and has a page of its own.
pub fn instrument() -> Image {
  var image = Image(["camera", "dsp"])
  image.map(0, 0x200, 0x8_0000, :block_2m)
  image.map(1, 5, 0x8_0003, rights: read_bit)
  image.map(1, 6, 0x9_0000)
  image
}

pub const both_sides = "camera dsp 0x80003000 1 read-write\ndsp camera 0x80003000 1 read-write\n"

// The camera's 1 GiB block ends with the page at 0x40000000, which starts the DSP's.
pub fn ring(names: [Str] = ["camera", "dsp"]) -> Image {
  var image = Image(names)
  image.map(0, 0, 1, :block_1g)
  image.map(1, 0, 0x4_0000, :block_1g, read_bit)
  image
}

pub const one_way = "camera dsp 0x40000000 1 outbound\ndsp camera 0x40000000 1 inbound\n"

// The camera's block ends with the DSP's first two pages, and the DSP's second block ends with the
// network's first page.
pub fn pipeline(names: [Str] = ["camera", "dsp", "network"]) -> Image {
  var image = Image(names, 40)
  image.map(0, 0, 2, :block_1g)
  image.map(1, 0, 0x4_0000, :block_1g, read_bit)
  image.map(1, 0x4_0000, 0x10_0001, :block_1g)
  image.map(2, 0, 0x14_0000, :block_1g, read_bit)
  image
}

pub fn pipeline_with_heater() -> Image {
  var image = pipeline(["camera", "dsp", "network", "heater"])
  image.map(3, 0, 0x20_0000, :block_1g)
  image
}

pub const both_rings = """
  # the frame ring
  camera dsp 0x40000000 4 read-write
  dsp camera 0x40000000 2 inbound

  # the packet ring
  dsp network 0x140000000 1 read-write
  network dsp 0x140000000 2 inbound

  """
