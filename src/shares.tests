import ./samples { declared }

test "a declaration only speaks for its own domain, to its own partner" {
  shares = Shares([declared(0, 1, 10, 20, :read_write)])
  mode = each(Mode.all)
  expect shares.next_undeclared(Consent { domain: 0, partner: 1, mode }, 10) == 20
  expect shares.next_undeclared(Consent { domain: 1, partner: 0, mode }, 10) == 10
  expect shares.next_undeclared(Consent { domain: 0, partner: 2, mode }, 10) == 10
}

test "declarations add up, but a read-only one adds nothing for writing" {
  shares = Shares([declared(0, 1, 12, 30, :read_only), declared(0, 1, 10, 15, :read_write)])
  expect shares.next_undeclared(Consent { domain: 0, partner: 1, mode: :read_only }, 10) == 30
  expect shares.next_undeclared(Consent { domain: 0, partner: 1, mode: :read_write }, 10) == 15
}

test "outbound and inbound make read-write where they overlap, and read-only takes nothing away" {
  shares = Shares([
    declared(0, 1, 11, 13, :outbound),
    declared(0, 1, 12, 14, :inbound),
    declared(0, 1, 10, 15, :read_only),
  ])

  expect [9, 10, 11, 12, 13, 14].map(page => shares.declared_mode(0, 1, page))
    == [none, :read_only, :outbound, :read_write, :inbound, :read_only]
  expect shares.next_undeclared(Consent { domain: 0, partner: 1, mode: :read_write }, 12) == 13
}
