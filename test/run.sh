#!/bin/sh
# Tests the output and exit codes of the built program, $PROGRAM. It runs in an empty folder.
set -eu
. "$(dirname "$0")/helpers.sh"

build_image < "$example/instrument.layout" > image
cp "$example/instrument.shares" shares
expect_verdict 0 image shares <<END
isolated: no page escapes its owner (3 domains, 7 mappings)
END

sed '/^dsp/s/read-write/read-only/' shares > narrow
expect_verdict 1 image narrow <<END
alias: two domains reach the physical page at 0x80003000
  camera reads and writes it at device address 0x203000, and shares it read-write with dsp
  dsp reads and writes it at device address 0x5000, and shares it read-only with camera
END

echo 'network dsp 0xa0000000 512 outbound' >> narrow
echo 'camera dsp 0x90000000 1 outbound' >> narrow
expect_verdict 1 --all image narrow <<END
alias: two domains reach the physical page at 0x80003000 (first of 2, through 0x80004fff)
  camera reads and writes it at device address 0x203000, and shares it read-write with dsp
  dsp reads and writes it at device address 0x5000, and shares it read-only with camera
unused: line 6: 512 of 512 pages, first 0xa0000000
too wide: line 7: read-only would do
escaping: 2 pages, in 1 alias
END

expect_verdict 1 --domain camera image narrow <<END
alias: two domains reach the physical page at 0x80003000 (first of 2, through 0x80004fff)
  camera reads and writes it at device address 0x203000, and shares it read-write with dsp
  dsp reads and writes it at device address 0x5000, and shares it read-only with camera
too wide: line 7: read-only would do
escaping: 2 pages, in 1 alias with camera
END

expect_verdict 1 image narrow --domain network <<END
unused: line 6: 512 of 512 pages, first 0xa0000000
escaping: 0 pages, in 0 aliases with network
END

expect_verdict 2 --domain Camera image shares <<END
dma-verify: image has no domain named Camera
END

expect_verdict 0 image shares --all <<END
isolated: no page escapes its owner (3 domains, 7 mappings)
END

tr '\n' '\r' < shares > returns
expect_verdict 2 image returns <<END
dma-verify: returns: line 1: a carriage return has to be directly followed by a line feed
END

echo 'a 0x0 0xffffe01000 2m r' | build_image > wraps
expect_verdict 2 wraps shares <<END
dma-verify: wraps: in a, entry 0 of table 1 runs past the top of the physical space
END

: > empty
expect_verdict 2 empty empty <<END
dma-verify: empty: it isn't a remapping table image
END

expect_verdict 2 missing empty <<END
dma-verify: "missing": no such file or folder
END

expect_verdict 2 image --help <<END
dma-verify: -h or --help has to be the only argument (see --help)
END

"$PROGRAM" --help | grep -q usage
