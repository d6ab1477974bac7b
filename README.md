# DMA remapping alias verifier
Loads a built remapping table through the C walker, and checks that no physical page is reachable
from two isolation domains unless both declare it as shared. If one is, it prints the two domains,
their device addresses and the page.

## Running it
    stet build    # writes tmp/main, which needs tmp/main.foreign beside it
    python3 example/build_image.py < example/instrument.layout > tmp/instrument.image

    $ tmp/main tmp/instrument.image example/instrument.shares
    isolated: no page escapes its owner (3 domains, 7 mappings)

    $ sed '/^dsp/s/read-write/read-only/' example/instrument.shares > tmp/narrow.shares
    $ tmp/main tmp/instrument.image tmp/narrow.shares
    alias: two domains reach the physical page at 0x80003000
      camera reads and writes it at device address 0x203000, and shares it read-write with dsp
      dsp reads and writes it at device address 0x5000, and shares it read-only with camera

It exits with 0 if the table is isolated, 1 for an alias, 2 if an input is refused, and 3 if the
walker gives an impossible answer or the verdict can't be written. It takes about 3 seconds and
100 MB for a million entries, and a 1 GiB block costs no more than a page.

**The image** has a three-level tree for each domain, with 4 KiB pages and blocks of 2 MiB or 1 GiB.
walker/remap.h gives its format. That file and walker/remap.c are the whole walker, in standard C,
for the boot loader to use too.

**The shares** have a line for each side of each agreement, and `#` starts a comment. The address is
physical, and is that of the first page.

    # domain  partner  address     pages  mode
    camera    dsp      0x80003000  2      read-write
    dsp       camera   0x80003000  2      read-write

The mode is `read-only` or `read-write`. If either domain can write a page, both have to declare it
`read-write`.

## What's proved
These hold for any answers from the walker and any list of declarations.
- A table passes only after the walker's answers have covered every device address of every domain,
  and the check has had every mapping among them.
- In a table that passes, two domains reach the same page only if each declares it to the other. If
  either can write it, both declare it `read-write`.
- The search finds an alias just when there's one, so it never objects to sharing that's allowed.
- Scanning a whole block at once finds the same page as taking its pages in turn. Mapping each of a
  block's pages by itself doesn't change the verdict.
- No mapping or declaration that's accepted runs past the top of the physical space.

## What's checked on every run
Before an alias is reported, the walker translates both of its addresses again, and has to give that
page and those rights. It's proved that no report skips this.

## What's only tested
- The C walker. With each translation it says how many pages the same entry decides, and the
  verifier takes its word for that. Tests compare the verdict with a walk that asks about each page.
- Reading the files, turning the lines of the shares into declarations, and reporting the verdict
  in words and by the exit code.
