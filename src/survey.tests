import ./images { Image, read_bit, write_bit }
import ./model { Model }
import ./samples { mapped }
import ./trees
import ./walker { Target }

test "each entry that maps memory becomes one mapping" {
  var image = Image(["a", "idle", "b"])
  image.map(0, 0, 7)
  image.map(0, 511, 7, rights: read_bit)
  image.map(0, 512, 100, :block_2m, write_bit)
  image.map(0, 1024, 8, rights: 0)
  image.map(2, device_pages - 262_144, 786_432, :block_1g)

  expect mappings(Table.load(image.bytes())) == [
    mapped(0, 0, 7, 8, :read_write),
    mapped(0, 511, 7, 8, :read_only),
    mapped(0, 512, 100, 612, :write_only),
    mapped(2, device_pages - 262_144, 786_432, 1 << 20, :read_write),
  ]
}

test "a walker that maps past the top of the physical space isn't believed" {
  table = Table.load(Image(["a"]).bytes())
  target = Target { page: (1 << 20) - 511, rights: :read_only }
  Table.translate.answer_next(Translation { target, page_count: 512 })
  expect mappings(table) fails WalkerFault { domain: 0, device_page: 0 }
}

test "a walker that answers for more than a device can address isn't believed" {
  table = Table.load(Image(["a"]).bytes())
  Table.translate.answer_next(Translation { target: none, page_count: 1 })
  Table.translate.answer_next(Translation { target: none, page_count: device_pages })
  expect mappings(table) fails WalkerFault { domain: 0, device_page: 1 }
}

test "the mappings of a tree are the model's" (entries: trees.Entries) {
  set_time_limit(300s)
  image = trees.image_of(entries).bytes()
  model = Model.read(image) else return
  expect mappings(Table.load(image)) == model.mappings
}

test "the queries depend on what's mapped, and not on what's absent" (entries: trees.Entries) {
  image = trees.image_of(entries).bytes()
  model = Model.read(image) else return
  _ = mappings(Table.load(image))

  // One for each mapping, one for any gap before it, and one for the rest of each domain.
  expect Table.translate.calls.size <= 2 * model.mappings.size + 3
}

test "an entry is found in every slot of a table, with or without neighbors" {
  extent = each(images.Extent.all)
  (start, stride) = each((0, 1), (0, 2), (1, 2))
  var image = Image(["a"]), expected = List<Mapping>()
  for slot in 0..512 {
    if slot % stride != start { continue }
    device_page = device_pages - (512 - slot) * extent.pages
    image.map(0, device_page, slot, extent)
    expected.push(mapped(0, device_page, slot, slot + extent.pages, :read_write))
  }

  expect mappings(Table.load(image.bytes())) == expected
}

test "the absent entries between scattered pages aren't asked about one by one" {
  var image = Image(["a"])
  for leaf_table in 0..8 { image.map(0, 512 * leaf_table + 100, leaf_table) }

  expect mappings(Table.load(image.bytes())).size == 8
  expect Table.translate.calls.size == 8 + 9  // The pages, and the gaps around them.
}
