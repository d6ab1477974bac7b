#!/bin/sh
# Runs --domain on tables where the other domains' aliases or notes would take minutes.
set -eu
. "$(dirname "$0")/helpers.sh"

# Builds an image from a layout that starts with d0, and gives its top table to this many domains.
build_crowd() {
  build_image | python3 -c '
import struct, sys
image, count = sys.stdin.buffer.read(), int(sys.argv[1])
domains = struct.pack("<I", struct.unpack_from("<I", image, 12)[0] + count - 1)
crowd = b"".join(struct.pack("<28sI", b"d%d" % i, 0) for i in range(count))
sys.stdout.buffer.write(image[:12] + domains + image[16:20] + crowd + image[52:])' "$1"
}

max_seconds=10

# 32 domains are in 8 million aliases with each other, and solo has one page of its own.
{
  repeat 16384 'd0 {i << 12:#x} {(i + 1) << 13:#x} 4k rw'
  echo 'solo 0x0 0x0 4k rw'
} | build_crowd 32 > pages
expect_verdict 1 --domain solo pages /dev/null <<END
escaping: 0 pages, in 0 aliases with solo
END

# 300 domains have the same 127 blocks.
{
  repeat 127 'd0 {i << 30:#x} {(i + 1) << 32:#x} 1g rw'
  echo 'solo 0x0 0x0 1g rw'
} | build_crowd 300 > blocks
echo 'solo d7 0x0 2 read-only' > shares
expect_verdict 1 --domain solo blocks shares <<END
unused: line 1: 2 of 2 pages, first 0x0
escaping: 0 pages, in 0 aliases with solo
END
