# Reviews

## 2027-01-07, at 61ca093
**No bug found.** All of this was run on the built program.

- 4,000 random tables, against a page-by-page model written for this review. `--all` and `--domain`
  matched it byte for byte, and every plain verdict and counterexample was right. They had blocks,
  tables used by two domains, rights masked by upper entries, pages at the top of a 52-bit space,
  overlapping lines in all four modes, CR LF, and domains named `-h`, `--all` and `--`.
- 5,000 random images with cycles, missing tables, reserved bits and blocks past the top. Each got
  the right exit code.
- Files cut short, doubled, swapped, linked, piped, and replaced during a run; a report fed back in
  as shares; a byte-order mark; counts past 2^64; odd options; and a full or closed output.
- A million mappings (3 to 4 s), 65,536 domains (4 to 5 s) and a 4.2 GiB image (11 s).

### For the owner to decide
README.md or NOTES.md names each of these gaps, so none is counted as a bug.

1. **A device that can overwrite the kernel or the table passes.** Add
   `network 0x400000 0x0 2m rw` to example/instrument.layout, and take the kernel to be at 0x0. It
   prints `isolated:` and exits with 0. README.md's extra domain does catch it, but nothing warns a
   build that leaves that domain out. Should the protected memory be a required input?
2. **`--domain` exits with 1 for a domain that's in no alias,** if others are. In README.md's
   example, `--domain network` ends with `escaping: 0 pages, in 0 aliases with network`. That's the
   safe choice, but one driver's build can't go by the exit code. It's NOTES.md's open question.
3. **An `unused` note doesn't say which pages to drop.** If both domains reach just 0x1000 and
   0x3000, then `a b 0x0 4 read-only` gets `unused: line 1: 2 of 4 pages, first 0x0`. That's right,
   but dropping two pages from 0x0 on makes a passing table fail. Should it list the ranges?
4. **Hundreds of domains that share the same pages take minutes.** With 300 domains that all read
   the same 3,000 pages, no two adjacent, and all declare them to each other, a pass takes 42 s, or
   about 2 minutes with `--all` or `--domain`. With 100 domains and 4,096 pages it's 3 s, or 14 s.
   The other slow case is milder: 100 domains whose million pages alternate, all declared between
   each pair, take 16 s with `--all`. Neither is likely in a small instrument.

## 2027-01-07, at db2df68
**No bug found.** This review looked where the one above didn't, again on the built program.

- 1,500 random tables, with 12 to 52 address bits, a single domain, empty domains, junk in absent
  entries, and names like `0x1000` and `read-only`. Each verdict matched a page-by-page model. The
  aliases stayed the same with blocks split into pages, the domains reversed, or the lines split,
  doubled and shuffled. Following the notes kept every pass.
- Interrupted runs: five signals, and a killed walker, while reading, walking and printing. None
  exited with 0. A run paused for 70 s, pipes stalled as long, non-blocking pipes, a terminal and a
  socket for output all gave the whole answer.
- Build machines: one core, a busy machine, eight runs at once, an empty environment, closed
  streams, low limits, odd file names, and the command reached through a link or the PATH.
- Shares cut at every byte, in UTF-16 or Latin-1, with control characters, merge markers, other
  spellings of numbers, a 200 MB comment, or 20 million blank lines.
- A million mappings in random order, on one scratch page, under a million nested lines, or in one
  domain with 2,000 partners (3 to 12 s each), and 64 GiB mapped by single pages (a minute, 2 GB).

### For the owner to decide
The four gaps above are still open. These three are new. None lets a bad table pass.

5. **`--domain` can take minutes to print one line.** Give 64 domains the same top table by mistake,
   mapping 16,384 writable pages, no two adjacent. Add a domain `solo` with one page of its own, and
   use empty shares. The plain check reports an alias in 4 s. `--domain solo` takes 212 s and 1.6 GB
   to print `escaping: 0 pages, in 0 aliases with solo`. With 32 domains it's 52 s, against 61 s for
   `--all`. So it meets the ticket, and README.md says that it does the same check as `--all`. Should
   its time depend on just that domain's aliases?
6. **A comment runs on past a Unicode line break, and hides the next declaration.** In
   example/instrument.shares, replace the line feed after `# the mailbox ring` with U+2028. It exits
   with 1, and says that dsp "doesn't share it with camera", though an editor that breaks the line
   there shows the declaration. U+2029, U+0085, a form feed and a vertical tab do the same.
   README.md says that lines end in LF or CR LF. Should these be refused, as a bare carriage return is?
7. **A low limit on file size looks like a crash of the walker.** After bash's `ulimit -f 512`, the
   example exits with 101 and a stack trace, saying "the program has too many open files". It works
   with `ulimit -f 1024`, even on an 8 MB image. The message is from Stet's runtime, and the input
   isn't the cause, so it isn't counted as a bug. Should README.md name that limit?
