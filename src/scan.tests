import ./samples { declared }

const block = PageRange { first: 1000, end: 1512 }

test "a block passes if each side's declarations cover it between them" {
  shares = Shares([
    declared(0, 1, 1200, 1512, :read_write),
    declared(0, 1, 1000, 1200, :read_only),
    declared(1, 0, 0, 2000, :read_write),
  ])

  expect first_unshared(shares, 0, 1, :read_only, block) is none
  expect first_unshared(shares, 0, 1, :read_write, block) == 1000
}

test "one page that one side leaves out of a block is found" {
  gap = each(1000, 1001, 1300, 1511)
  shares = Shares([
    declared(0, 1, 0, gap, :read_write),
    declared(0, 1, gap + 1, 2000, :read_write),
    declared(1, 0, 0, 2000, :read_write),
  ])

  (a, b) = each((Domain(0), Domain(1)), (1, 0))
  expect first_unshared(shares, a, b, each(Mode.all), block) == gap
}
