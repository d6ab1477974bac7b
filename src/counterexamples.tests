import ./samples { declared, mapped }

fn escaped_page(mappings: [Mapping], declarations: [Declaration]) -> Page? {
  find(mappings, Shares(declarations))?.page
}

test "neighbors, and a domain's own aliases, are isolated" {
  expect escaped_page([], []) is none
  expect escaped_page([mapped(1, 0, 612, 613), mapped(0, 0, 100, 612), mapped(1, 1, 99, 100)], [])
    is none
  expect escaped_page([mapped(0, 0, 100, 612), mapped(0, 512, 300, 301)], []) is none
}

test "a page inside another domain's block is reported with both device pages" {
  mappings = [mapped(1, 9, 611, 612, :write_only), mapped(0, 1024, 100, 612)]
  expect find(mappings, Shares([])) == Counterexample {
    page: 611,
    first: Access { domain: 0, device_page: 1535, rights: :read_write },
    second: Access { domain: 1, device_page: 9, rights: :write_only },
  }
}

test "a block isn't forgotten after a shorter mapping of its own domain" {
  mappings = [
    mapped(0, 0, 100, 612),
    mapped(0, 512, 101, 102, each(Rights.all)),
    mapped(1, 0, 500, 501),
  ]
  expect escaped_page(mappings, []) == 500
}

test "a writable page isn't hidden by a longer read-only block" {
  mappings = [
    mapped(0, 0, 100, 612, :read_only),
    mapped(0, 512, 200, 201),
    mapped(1, 0, 200, 201, :read_only),
  ]
  expect escaped_page(mappings, [
    declared(0, 1, 0, 999, :read_only),
    declared(1, 0, 0, 999, :read_only),
  ]) == 200
}

test "a page passes only if both declare it, and both allow each writer" {
  (rights_a, rights_b) = (each(Rights.all), each(Rights.all))
  mode_a: Mode? = each(none, :read_only, :read_write, :outbound, :inbound)
  mode_b: Mode? = each(none, :read_only, :read_write, :outbound, :inbound)
  var declarations = List<Declaration>()
  if mode_a is some(mode) { declarations.push(declared(0, 1, 7, 8, mode)) }
  if mode_b is some(mode) { declarations.push(declared(1, 0, 7, 8, mode)) }

  a_may_write = mode_a is some(:outbound | :read_write) and mode_b is some(:inbound | :read_write)
  b_may_write = mode_b is some(:outbound | :read_write) and mode_a is some(:inbound | :read_write)
  passes = declarations.size == 2
    and (rights_a == :read_only or a_may_write)
    and (rights_b == :read_only or b_may_write)
  mappings = [mapped(0, 0, 7, 8, rights_a), mapped(1, 0, 7, 8, rights_b)]
  expect (escaped_page(mappings, declarations) is none) == passes
}

test "sharing with a third domain doesn't pass on" {
  mappings = [mapped(0, 0, 7, 8), mapped(1, 0, 7, 8), mapped(2, 0, 7, 8)]
  chain = [declared(0, 1, 7, 8), declared(1, 0, 7, 8), declared(1, 2, 7, 8), declared(2, 1, 7, 8)]
  expect escaped_page(mappings, chain) == 7
  expect escaped_page(mappings, chain[..] + [declared(0, 2, 7, 8), declared(2, 0, 7, 8)]) is none
}
