#!/bin/sh
# Runs the built program on tables that would take hours to check by pages or by pairs.
set -eu
. "$(dirname "$0")/helpers.sh"

# Two whole address spaces of 1 GiB blocks, offset by a page, and shared but for one page.
repeat 512 'a {i << 30:#x} {i << 30:#x} 1g rw' 'b {i << 30:#x} {(i << 30) + 4096:#x} 1g rw' |
  build_image > blocks
printf 'a b 0x0 134217728 read-write\nb a 0x0 134217727 read-write\n' > shares
expect_verdict 1 blocks shares <<END
alias: two domains reach the physical page at 0x7ffffff000
  a reads and writes it at device address 0x7ffffff000, and shares it read-write with b
  b reads and writes it at device address 0x7fffffe000, and doesn't share it with a
END

expect_verdict 1 --all blocks /dev/null <<END
alias: two domains reach the physical page at 0x1000 (first of 134,217,727, through 0x7fffffffff)
  a reads and writes it at device address 0x1000, and doesn't share it with b
  b reads and writes it at device address 0x0, and doesn't share it with a
escaping: 134,217,727 pages, in 1 alias
END

# Two domains that each map one scratch page at 100,000 addresses, and then share 100,000 more
# pages, with a declaration for each.
repeat 100000 'a {i << 12:#x} 0x0 4k r' 'b {i << 12:#x} 0x0 4k r' \
  'a {(1 << 30) + (i << 12):#x} {(i + 1) << 13:#x} 4k rw' \
  'b {(1 << 30) + (i << 12):#x} {(i + 1) << 13:#x} 4k r' | build_image > pages
repeat 100001 'a b {i << 13:#x} 1 read-write' 'b a {i << 13:#x} 1 read-write' > shares
expect_verdict 0 pages shares <<END
isolated: no page escapes its owner (2 domains, 400,000 mappings)
END

# The same table with 100,000 lines that each span all of it, and that the other side doesn't
# return. Every page is then an alias, and every line has both notes.
repeat 100000 'a b 0x0 300000 read-write' > shares
{
  echo 'alias: two domains reach the physical page at 0x0'
  echo '  a reads it at device address 0x0, and shares it read-write with b'
  echo "  b reads it at device address 0x0, and doesn't share it with a"
  at='it at device address {(1 << 30) + (i << 12):#x}'
  repeat 100000 "alias: two domains reach the physical page at {(i + 1) << 13:#x}
  a reads and writes $at, and shares it read-write with b
  b reads $at, and doesn't share it with a"
  repeat 100000 "unused: line {i + 1}: 199,999 of 300,000 pages, in separate runs
$(repeat 8 '  1 page at {(2 * i + 1) << 12:#x}')
  and 199,991 more pages
too wide: line {i + 1}: outbound would do"
  echo 'escaping: 100,001 pages, in 100,001 aliases'
} > report
max_seconds=60
expect_verdict 1 --all pages shares < report

# With two domains, all of that concerns each of them.
sed '$s/$/ with b/' report | expect_verdict 1 --domain b pages shares

# Scattered pages, each alone in its leaf table, so 16 million absent entries lie between them.
repeat 16384 'a {i << 21:#x} {i << 21:#x} 4k rw' 'b {i << 21:#x} {(i << 21) + 4096:#x} 4k rw' |
  build_image > scattered
max_seconds=20
expect_verdict 0 scattered /dev/null <<END
isolated: no page escapes its owner (2 domains, 32,768 mappings)
END

# One domain's blocks, each a page further on than the last, so that hundreds overlap at every page.
{
  repeat 100000 'a {i << 21:#x} {i << 12:#x} 2m rw'
  echo 'b 0x0 0x0 1g r'
} | build_image > staggered
expect_verdict 1 --all staggered /dev/null <<END
alias: two domains reach the physical page at 0x0 (first of 100,511, through 0x1889efff)
  a reads and writes it at device address 0x0, and doesn't share it with b
  b reads it at device address 0x0, and doesn't share it with a
escaping: 100,511 pages, in 1 alias
END
