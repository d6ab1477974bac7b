#!/bin/sh
# Runs --domain on tables where the other domains' aliases or notes would take minutes.
set -eu
. "$(dirname "$0")/helpers.sh"

# Builds an image from a layout that starts with d0, and gives its top table to this many domains.
build_crowd() {
  build_image | python3 -c '
import struct, sys
image, count = sys.stdin.buffer.read(), int(sys.argv[1])
domains = struct.pack("<I", struct.unpack_from("<I", image, 12)[0] + count - 1)
crowd = b"".join(struct.pack("<28sI", b"d%d" % i, 0) for i in range(count))
sys.stdout.buffer.write(image[:12] + domains + image[16:20] + crowd + image[52:])' "$1"
}

max_seconds=10

# 32 domains are in 8 million aliases with each other, and solo has one page of its own.
{
  repeat 16384 'd0 {i << 12:#x} {(i + 1) << 13:#x} 4k rw'
  echo 'solo 0x0 0x0 4k rw'
} | build_crowd 32 > pages
expect_verdict 1 --domain solo pages /dev/null <<END
escaping: 0 pages, in 0 aliases with solo
END

# 300 domains have the same 127 blocks.
{
  repeat 127 'd0 {i << 30:#x} {(i + 1) << 32:#x} 1g rw'
  echo 'solo 0x0 0x0 1g rw'
} | build_crowd 300 > blocks
echo 'solo d7 0x0 2 read-only' > shares
expect_verdict 1 --domain solo blocks shares <<END
unused: line 1: 2 of 2 pages, first 0x0
escaping: 0 pages, in 0 aliases with solo
END

# A monitor reads all of the crowd's pages. Only one of them lacks consent, in the last domain.
{
  repeat 4096 'd0 {i << 12:#x} {(i + 1) << 13:#x} 4k rw'
  echo 'monitor 0x0 0x0 1g r'
} | build_crowd 100 > watched
repeat 100 'monitor d{i} 0x2000 8191 inbound' 'd{i} monitor 0x2000 {8191 - i // 99} outbound' > shares
note() {
  echo "unused: line $1: 4,095 of $2 pages, in separate runs"
  for page in 3 5 7 9 b d f 11; do echo "  1 page at 0x${page}000"; done
  echo '  and 4,087 more pages'
}

{
  echo 'alias: two domains reach the physical page at 0x2000000'
  echo "  d99 reads and writes it at device address 0xfff000, and doesn't share it with monitor"
  echo '  monitor reads it at device address 0x2000000, and shares it inbound with d99'
  for line in $(seq 199); do note "$line" 8,191; done
  note 200 8,190
  echo 'escaping: 1 page, in 1 alias with monitor'
} | expect_verdict 1 --domain monitor watched shares

# The table passes, but the pages of 500 domains alternate, and each pair declares all of them.
{
  repeat 250000 'd{i % 500} {(i // 500) << 12:#x} {(i + 1) << 12:#x} 4k rw'
  echo 'solo 0x0 0x0 4k rw'
} | build_image > alternating
repeat 250000 'd{i % 500} d{i // 500} 0x1000 250000 read-only' | awk '$1 != $2' > shares
expect_verdict 0 --domain solo alternating shares <<END
isolated: no page escapes its owner (501 domains, 250,001 mappings)
END
