# DMA remapping alias verifier
A separation kernel gives each device an isolation *domain*, and a remapping table decides which
physical memory each domain's transfers can reach. This command checks that table before a firmware
build. It confirms that no physical page can be reached from two domains, unless both declare that
they share it. Otherwise it reports an *alias*, with a counterexample: the two domains, their device
addresses and the page that both reach.

**The kernel's memory and the table's own aren't checked.** Only domains are compared, so a table
passes even if a device can overwrite the kernel, or the table itself. To check that memory, add an
extra domain to the image that maps all of it and shares none of it. A device that reaches any of it
is then reported as an alias. Nothing warns you if you leave that domain out.

## The two inputs
**The image** is the built table, as the boot loader loads it. It has a three-level tree for each
domain, with 4 KiB pages and blocks of 2 MiB or 1 GiB, and walker/remap.h gives its format. The
verifier reads it only through the *walker*, which is the C code that the boot loader uses too.

For trying things out, example/build_image.py makes an image from a *layout*. That's a text file
with a line for each page or block that a domain maps. The verifier itself never reads a layout.

    # domain  device    physical    size  rights
    camera    0x200000  0x80000000  2m    rw
    dsp       0x5000    0x80003000  4k    rw

**The shares** are a text file that declares which pages the domains share. It has a line for each
side of each agreement, and `#` starts a comment. The address is that of the first physical page.

    # domain  partner  address     pages  mode
    camera    dsp      0x80003000  2      read-write
    dsp       camera   0x80003000  2      read-write

The mode says who may write. Every mode lets both domains read.

| Mode | Who may write |
|-|-|
| `read-only` | neither |
| `outbound` | the line's own domain |
| `inbound` | its partner |
| `read-write` | both |

## Running it
Run `stet build` in this folder. It writes the command to tmp/main, which needs tmp/main.foreign
beside it. Then build the example's image, and check it against the example's shares.

    $ python3 example/build_image.py < example/instrument.layout > tmp/instrument.image
    $ tmp/main tmp/instrument.image example/instrument.shares
    isolated: no page escapes its owner (3 domains, 7 mappings)

If dsp only declares the mailbox ring as read-only, the same table fails.

    $ sed '/^dsp/s/read-write/read-only/' example/instrument.shares > tmp/narrow.shares
    $ tmp/main tmp/instrument.image tmp/narrow.shares
    alias: two domains reach the physical page at 0x80003000
      camera reads and writes it at device address 0x203000, and shares it read-write with dsp
      dsp reads and writes it at device address 0x5000, and shares it read-only with camera

A build can go by the exit code.

| Code | What it means |
|-|-|
| 0 | The table was checked, and is isolated. |
| 1 | The table has an alias. |
| 2 | The command line, the image or the shares were refused. |
| 3 | There's no verdict. The walker gave an impossible answer or lacked the memory to load the image, or the verdict couldn't be written. |

## Details
### Writing the shares
A domain may write a page only if both sides allow it to. So a ring that the camera fills and dsp
only reads is `outbound` in the camera's line, and `inbound` in dsp's. Two readers of one ring
declare it `read-only` to each other. A domain's lines to one partner add up, page by page.

Lines end in LF or CR LF. A carriage return that no line feed directly follows is refused, even in a
comment. So are the other five characters at which an editor may end a line: a vertical tab, a form
feed, U+0085, U+2028 and U+2029. The message names them by number, as in `U+000C`.

### Listing every alias, with `--all`
The plain check stops at one counterexample. With `--all` anywhere among the arguments, the command
prints every alias, then notes on the lines of the shares that allow more than is needed, and then a
last line.

    $ echo 'network dsp 0xa0000000 512 outbound' >> tmp/narrow.shares
    $ echo 'camera dsp 0x90000000 1 outbound' >> tmp/narrow.shares
    $ tmp/main --all tmp/instrument.image tmp/narrow.shares
    alias: two domains reach the physical page at 0x80003000 (first of 2, through 0x80004fff)
      camera reads and writes it at device address 0x203000, and shares it read-write with dsp
      dsp reads and writes it at device address 0x5000, and shares it read-only with camera
    unused: line 6: 512 of 512 pages, first 0xa0000000
    too wide: line 7: read-only would do
    escaping: 2 pages, in 1 alias

- A domain's *access* to a page is its lowest device address for it that can write, or else its
  lowest. An alias is a longest run of physical pages on which one pair of domains breaks the rules,
  while the rights of their accesses and their declared modes stay the same. Aliases are sorted by
  first page, and then by the domains' order in the image.
- Each line of the shares is judged by itself. One of its pages is *used* if both of its domains
  reach it, and an `unused` note counts the others. If a line has used pages, but lets a domain
  write that can't write any of them, a `too wide` note names the mode that would do. Notes never
  change the exit code.
- The last line counts each escaping page once. For a pass, it's the usual `isolated:` line.

An `unused` note says which pages to drop. If they make one run, it gives the first of them, as
above. Otherwise it lists the runs, lowest first. After eight, a line such as `and 1,200 more pages`
counts the pages in the rest. Here the camera declares one page too many at each end of its ring.

    $ sed '/^camera/s/0x80003000  2/0x80002000  4/' example/instrument.shares > tmp/long.shares
    $ tmp/main --all tmp/instrument.image tmp/long.shares
    unused: line 2: 2 of 4 pages, in separate runs
      1 page at 0x80002000
      1 page at 0x80005000
    isolated: no page escapes its owner (3 domains, 7 mappings)

### Listing one domain's part, with `--domain`
With `--domain NAME` anywhere among the arguments, the command prints the part of that report that
concerns one domain: the aliases that it's in, and the notes on the lines that have it as domain or
partner. The `escaping:` line counts just those aliases. A name that isn't exactly one of the
image's is refused, and so is a second `--domain`. Giving `--all` as well changes nothing.

    $ tmp/main --domain network tmp/instrument.image tmp/narrow.shares
    unused: line 6: 512 of 512 pages, first 0xa0000000
    escaping: 0 pages, in 0 aliases with network

**The verdict is still the whole table's.** That command exits with 1, since camera and dsp are in
an alias, though network is in none. Only a table with no alias at all ends with `isolated:`.

### Help, and other exit codes
`-h` or `--help` by itself prints the help, and exits with 0. With any other argument it's refused,
so when files are named, 0 always means that the table was checked and is isolated.

Stet's runtime exits with 2 if it can't start, as when main.foreign is missing, and with 102 if the
command's own memory runs out. It exits with 101 in three cases:
- The walker crashes.
- The limit on file size is too low. After bash's `ulimit -f 512`, even the example fails, with a
  message that wrongly blames "too many open files". `ulimit -f 1024`, which is 1 MiB, is enough.
- It's asked for help, and the help can't be written, as to a full disk or a closed output.

### Time and memory
- The plain check of a million mappings takes 3 to 6 seconds and 100 MB, and a 1 GiB block costs no
  more than a page. An entry counts once for each domain that uses its table. Loading takes memory
  for a few copies of the image.
- With `--all`, a million mappings take 4 seconds and 130 MB, or up to 11 seconds and 450 MB with a
  million aliases or lines of shares. It's slower if thousands of pairs of domains declare ranges
  where their pages alternate: 100 such domains with a million pages take 16 seconds.
- `--domain` takes about the time and memory of the plain check, plus what that domain's own aliases
  and notes need. It doesn't work out the other domains'.
- **Hundreds of domains that share the same pages are slow.** If 300 domains all read the same 3,000
  scattered pages, and all declare them to each other, a pass takes 42 seconds, or about 2 minutes
  with `--all`.

## What's proved
The proofs cover the verifier, and not the walker's C. They say what's true when the command
finishes. That it does finish, without crashing, is only tested.

The walker *tells the truth* if it gives the real domains and the top of the physical space, and
each of its answers stays in range and is true of every page that it speaks for.

**If the walker tells the truth**
- The verifier never blames the walker in place of giving a verdict.
- The table passes just when no two domains reach a physical page in a way that their declarations
  don't allow. That's judged page by page, whatever the size of the entries.
- Both addresses of a reported alias lead to the reported page, with the reported rights.
- All of that holds with `--all` or `--domain` too, so the verdict is the same. The aliases that
  they find have just the pages that escape, for all domains or for the named one.

The rest holds whatever the walker answers, taking its word for what each domain reaches.

**The input**
- The walker is given the image file. The check is given just the declarations of the shares file,
  each with its line's number, domain, partner, pages and mode.
- Shares that can be read as UTF-8 are refused just when a line is malformed, names an unknown
  domain or the same one twice, runs past the top, or has one of the six line breaks that aren't
  allowed. The refusal is for the first such break, if there is one, and has its line.
- No mapping or declaration that's accepted runs past the top of the physical space.

**The verdict**
- A table passes only after the walker has answered for every device address of every domain, and
  every mapping among its answers has been checked. That takes no more queries than there are pages.
- In a table that passes, two domains reach the same page only if each declares it to the other. A
  domain can write it only if both have declared that this domain may.
- An alias is found just when there is one, so sharing that's allowed is never reported. The two
  addresses that are reported break the sharing rules with their own rights.
- Without `--all` or `--domain`, the search among the mappings always finishes without crashing.
- Scanning a whole block at once finds the same page as taking its pages in turn. Mapping each of a
  block's pages by itself doesn't change the verdict.
- The counterexample that's printed is the one that the walker confirmed: its page, both domains,
  their device addresses and rights, and the mode that each one's declarations add up to.
- Once the command has started, the exit codes 0 to 3 have just the causes given above. Without a
  pass, it only exits with 0 if it has a single argument, which asks for help.

**`--all` and `--domain`**
- `--all` finds a page for two domains just when they break the sharing rules there, and only once
  for that pair. Each alias is a longest run and shows the two accesses, and the list is sorted.
- It prints a counterexample for the first page of every alias, in that order.
- It works out a note for just those lines of the shares that have unused pages or are too wide,
  with the right count and mode.
- A note's runs have only its line's unused pages, are as long as they can be, and are in order. It
  has them all if there are eight or fewer, and otherwise the lowest eight.
- Dropping the pages of those runs, or all the unused pages, and narrowing the modes as the notes
  say, never makes a pass fail.
- `--domain` prints just those aliases and notes of `--all` that concern the named domain, in the
  same words and order, and then the last line. That starts with `isolated:`, and the exit code is
  0, just when the whole table passes.
- A name for `--domain` that isn't among the walker's is refused with exit code 2, before any of a
  report is written.
- Putting an alias's length, a note or the last line's counts into words is only tested.

## What's checked each time that it runs
- Before an alias is reported, the walker translates both of its addresses again, and has to give
  that page and those rights. So it does for the alias that fails the table under `--domain`, even
  if that isn't printed. It's proved that no report skips this.
- As it walks a domain, the verifier rejects an answer that runs past the end of the device's
  addresses or of the physical space.

## What's only tested
- Only tests show that the walker tells the truth, and refuses just the images that break its
  format. With each translation it says how many pages are left in that entry, or in that gap
  between mappings, and every pass rests on that.
  - Its answers, its refusals and the verdict are compared with a second reader of the format, in
    src/model.tests, on generated and damaged images. Both follow walker/remap.h, so a mistake in
    the format itself wouldn't show.
  - test/every_page.sh checks those page counts on one image, by translating all 2^27 device pages
    of each of its two domains.
  - test/sanitizers.sh runs it on 20,000 damaged images under ASan and UBSan, and fails each of
    its allocations in turn.
  - test/glue_sanitizers.sh does the same for src/walker.c, which connects it to Stet, on two images
    and on cut and damaged copies of them. A stand-in makes the calls that Stet would.
- test/exit_101.sh checks that a low limit on file size, or help that can't be written, gives 101.
- Tests check the wording of a refusal, and the counts that are printed with a pass.
- With `--all`, tests check the length and last byte that are printed for an alias, the wording and
  order of the notes, the last line after its first word, and that blocks give the same report as
  single pages. Its aliases and notes are also compared with a page-by-page model, in
  src/by_page.tests. The words of `unused` notes are read back, and have to give just the pages to
  drop and the right rest.
- With `--domain`, tests check the counts and the name in the last line, and that the option is
  refused with no name or more than once. Its aliases and notes are also compared with that model.
- Tests check that the walker gets one query for each mapping and each gap. test/large.sh checks
  that large tables aren't taken page by page, or by every pair of mappings, and test/one_domain.sh
  that `--domain` doesn't wait for the other domains' aliases or notes. Memory was measured by hand.
- test/readme.sh checks that this page's examples run as shown.

## Working on it
`stet prove --thorough` checks the proofs, and `stet test --thorough --scripts` runs the tests. The
scripts need bash, python3, `stet` on the PATH, and a `cc` that has both sanitizers. NOTES.md has
the rules that a change has to keep.

- **What runs** is in src/, starting from src/main.stet and src/verifier.stet. The whole walker is
  walker/remap.h and walker/remap.c, in standard C.
- **What's promised** is in the claims at the top of each function, and in src/guarantees.stet.
  src/contents.stet says what a table holds and when it's isolated, without using the checker.
- **The lemmas,** which only help a proof, are in src/lemmas/.
- **The tests** of a module are beside it. Those of the whole command are in src/main.tests and
  src/command/, and the scripts in test/ run the built program and the C.
