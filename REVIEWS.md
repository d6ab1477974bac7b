# Reviews

## 2027-01-07, at 61ca093
**No bug found.** All of this was run on the built program.

- 4,000 random tables, against a page-by-page model written for this review. `--all` and `--domain`
  matched it byte for byte, and every plain verdict and counterexample was right. They had blocks,
  tables used by two domains, rights masked by upper entries, pages at the top of a 52-bit space,
  overlapping lines in all four modes, CR LF, and domains named `-h`, `--all` and `--`.
- 5,000 random images with cycles, missing tables, reserved bits and blocks past the top. Each got
  the right exit code.
- Files cut short, doubled, swapped, linked, piped, and replaced during a run; a report fed back in
  as shares; a byte-order mark; counts past 2^64; odd options; and a full or closed output.
- A million mappings (3 to 4 s), 65,536 domains (4 to 5 s) and a 4.2 GiB image (11 s).

### For the owner to decide
README.md or NOTES.md names each of these gaps, so none is counted as a bug.

1. **A device that can overwrite the kernel or the table passes.** Add
   `network 0x400000 0x0 2m rw` to example/instrument.layout, and take the kernel to be at 0x0. It
   prints `isolated:` and exits with 0. README.md's extra domain does catch it, but nothing warns a
   build that leaves that domain out. Should the protected memory be a required input?
2. **`--domain` exits with 1 for a domain that's in no alias,** if others are. In README.md's
   example, `--domain network` ends with `escaping: 0 pages, in 0 aliases with network`. That's the
   safe choice, but one driver's build can't go by the exit code. It's NOTES.md's open question.
3. **An `unused` note doesn't say which pages to drop.** If both domains reach just 0x1000 and
   0x3000, then `a b 0x0 4 read-only` gets `unused: line 1: 2 of 4 pages, first 0x0`. That's right,
   but dropping two pages from 0x0 on makes a passing table fail. Should it list the ranges?
4. **Hundreds of domains that share the same pages take minutes.** With 300 domains that all read
   the same 3,000 pages, no two adjacent, and all declare them to each other, a pass takes 42 s, or
   about 2 minutes with `--all` or `--domain`. With 100 domains and 4,096 pages it's 3 s, or 14 s.
   The other slow case is milder: 100 domains whose million pages alternate, all declared between
   each pair, take 16 s with `--all`. Neither is likely in a small instrument.
