import ./damage
import ./images { Image }
import ./model { Model }
import ./pages { PageRange, Rights, device_pages }
import ./samples { Line, Who, declarations_of }
import ./trees
import ./walker { Target, Translation }

test "an alias deep inside two overlapping blocks is confirmed by the walker" {
  var image = Image(["a", "b"])
  image.map(0, 262_144, 1000, :block_1g)
  image.map(1, 512, 263_143, :block_2m)
  expect verify(Table.load(image.bytes()), Shares([])) == :aliased(Counterexample {
    page: 263_143,
    first: Access { domain: 0, device_page: 524_287, rights: :read_write },
    second: Access { domain: 1, device_page: 512, rights: :read_write },
  })
}

test "two domains that use the same table alias its pages, with the rights on their own paths" {
  var image = Image(["a", "b"])
  image.map(0, 3, 70)
  image.tables[1][1] = images.entry(2, images.read_bit)
  expect verify(Table.load(image.bytes()), Shares([])) == :aliased(Counterexample {
    page: 70,
    first: Access { domain: 0, device_page: 3, rights: :read_write },
    second: Access { domain: 1, device_page: 262_147, rights: :read_only },
  })
}

test "an alias that the walker doesn't confirm isn't reported" {
  table = Table.load(Image(["a", "b"]).bytes())
  target = Target { page: 5, rights: :read_write }
  for _ in 0..2 {
    Table.translate.answer_next(Translation { target, page_count: 1 })
    Table.translate.answer_next(Translation { target: none, page_count: device_pages - 1 })
  }

  Table.translate.answer_next(Translation { target, page_count: 1 })
  second_answer: Target? =
    each(none, Target { ..target, page: 6 }, Target { ..target, rights: :read_only })
  Table.translate.answer_next(Translation { target: second_answer, page_count: 1 })
  expect verify(table, Shares([])) fails WalkerFault { domain: 1, device_page: 0 }
}

// Small worlds, whose entries and declarations often overlap, or miss by one page.

const edges = [0, 1, 2, 511, 512, 513, 514, 1023, 1024, 1025]

type Edge = Int where 0 <= it < 10
type Bits = u64 where it < 4
type Slot = Int where 0 <= it < 2
data Entry { who: Who, is_block: Bool, slot: Slot, start: Edge, bits: Bits }
data Span { from: Edge, to: Edge }
type Entries = List<Entry> where it.size <= 8

fn image_of(entries: [Entry]) -> Image {
  var image = Image(["a", "b", "c"])
  for entry in entries {
    if entry.is_block {
      image.map(entry.who, 512 * (entry.slot + 1), edges[entry.start], :block_2m, entry.bits)
    } else {
      image.map(entry.who, entry.slot, edges[entry.start], :page, entry.bits)
    }
  }

  image
}

fn range_among(bounds: [Int], span: Span) -> PageRange {
  PageRange { first: bounds[min(span.from, span.to)], end: bounds[max(span.from, span.to)] + 1 }
}

// One domain that reaches a page, and its rights there.
type User = (Domain, Rights)

// The first user's lines name the second for this page, and allow each of the two that can write.
fn is_licensed(declared: [Declaration], page: Int, first: User, second: User) -> Bool {
  lines = declared.filter(line => {
    line.domain == first.0
      and line.partner == second.0
      and line.pages.first <= page < line.pages.end
  })

  not lines.is_empty()
    and (first.1 == :read_only or lines.any(line => line.mode is :outbound | :read_write))
    and (second.1 == :read_only or lines.any(line => line.mode is :inbound | :read_write))
}

// The spec's rule, applied to a walk that translates each of the entries' device pages by itself.
fn escaped_pages(table: Table, entries: [Entry], declared: [Declaration]) -> Set<Int> {
  var users = Map<Int, List<User>>()
  for entry in entries {
    domain = Domain(entry.who)
    (first, count) = if entry.is_block {
      (512 * (entry.slot + 1), 512)
    } else {
      (Int(entry.slot), 1)
    }

    for device_page in first..first + count {
      if table.translate(domain, device_page).target is some(target) {
        users.get_or_insert(target.page, []).push((domain, target.rights))
      }
    }
  }

  var escaped = Set<Int>()
  for page, page_users in users {
    for a in page_users {
      for b in page_users {
        if a.0 != b.0 and not is_licensed(declared, page, a, b) { escaped.add(page) }
      }
    }
  }

  escaped
}

test "the verdict is that of a page-by-page walk" (entries: Entries, lines: List<Line<Span>>) {
  set_time_limit(300s)
  table = Table.load(image_of(entries).bytes())
  declared = declarations_of(lines, span => range_among(edges, span))
  escaped = escaped_pages(table, entries, declared)
  match verify(table, Shares(declared)) {
    :isolated(_) => expect escaped.is_empty()
    :aliased(example) => expect escaped.has(example.page)
  }
}

// Whole images, judged by the model alone, so that the walker has no say in what's expected.

// The spec's rule for one physical page.
fn escapes(model: Model, declared: [Declaration], page: Int) -> Bool {
  users = model.mappings.filter(mapping => mapping.pages.first <= page < mapping.pages.end)
  users.any(a => users.any(b => {
    a.domain != b.domain
      and not is_licensed(declared, page, (a.domain, a.rights), (b.domain, b.rights))
  }))
}

fn expect_verdict_of_model(image: [u8], declared: [Declaration]) {
  model = Model.read(image) else {
    expect Table.load(image) fails _
    return
  }

  table = Table.load(image)
  expect table.domain_names() == model.names
  expect table.physical_pages() == model.physical_pages

  match verify(table, Shares(declared)) {
    :isolated(mapping_count) => {
      expect mapping_count == model.mappings.size

      // The lowest page that escapes would be where a mapping starts or a declaration ends.
      expect not model.mappings.any(mapping => escapes(model, declared, mapping.pages.first))
      expect not declared.any(line => escapes(model, declared, line.pages.end))
    }
    :aliased(example) => {
      expect escapes(model, declared, example.page)
        and example.first.domain != example.second.domain

      // These two accesses break the rule themselves, whatever else reaches the page.
      a = (example.first.domain, example.first.rights)
      b = (example.second.domain, example.second.rights)
      expect not (is_licensed(declared, example.page, a, b)
        and is_licensed(declared, example.page, b, a))
      for access in [example.first, example.second] {
        found = model.mappings_at(access.domain, access.device_page, access.device_page + 1)
        expect found.size == 1 and found[0].rights == access.rights
        expect found[0].pages.first + (access.device_page - found[0].device_page) == example.page
      }
    }
  }
}

// Pages at which the blocks of a generated tree start or end.
const tree_edges = [0, 1, 511, 512, 1023, 262_143, 262_144, 262_654, 524_287, 1_048_575]

test "the verdict on a tree is the model's" (entries: trees.Entries, lines: List<Line<Span>>) {
  set_time_limit(300s)
  declared = declarations_of(lines, span => range_among(tree_edges, span))
  expect_verdict_of_model(trees.image_of(entries).bytes(), declared)
}

test "a damaged image is refused or judged just as the model says" (place: damage.Place, byte: u8) {
  set_time_limit(300s)
  var image = damage.sound_image()
  image[damage.offset_of(place)] = byte
  expect_verdict_of_model(image, [])
}

test "damage that gives one domain another's page doesn't pass" {
  var image = damage.sound_image()
  expect verify(Table.load(image), Shares([])) is :isolated(_)

  // b gets a's top table, middle table or leaf table, or its own page moves from 700 to 188.
  (place, byte) = each((80, u8(0)), (84 + 16 + 1, 0x20), (84 + 64 + 1, 0x30), (84 + 80 + 2, 0x0b))
  image[damage.offset_of(place)] = byte
  expect verify(Table.load(image), Shares([])) is :aliased(_)
  expect_verdict_of_model(image, [])
}
