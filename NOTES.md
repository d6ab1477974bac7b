# Notes

## Open questions
- **Who may write a page that one side declares read-only?** Nobody. The spec doesn't say whose
  access a declaration describes, so a write by either domain needs both to declare the page
  `read-write`. A ring with one writer is therefore declared `read-write` by both, and the verifier
  doesn't check that its reader is mapped read-only.
- **Should the table's own memory, or the kernel's, be out of a device's reach?** The spec only
  compares domains, and an image doesn't say where it will be loaded, so this isn't checked. A
  table passes even if a device could overwrite it, and so map itself any page. To check it today,
  add a domain that maps that memory and shares none of it.
- **Should `--help` exit with 0?** It does, as is usual, even after the two files, and gives no
  verdict. A build that passed `-h` by mistake would take that for a pass. It could exit with 2.
- **Will many domains use one large table?** It's walked again for each, and all the mappings are
  listed before any is checked. So 64 domains on one table of 262,144 pages take 40 seconds and
  1.5 GB, though the image has 2 MB. To walk it once, the walker would have to say which tables
  are the same.

## Rules that must always hold
1. If the verifier passes a table, no physical page can be reached from two domains, unless they
   share it.
2. A page is shared only if both domains declare it, each naming the other.
3. Read-only sharing never licenses a write.
4. A reported alias is real: both addresses translate through the walker to the reported page, and
   the declarations don't allow it.
5. A large block gets the same verdict as its pages would if they were mapped one by one.
6. No address range wraps past the top of the physical space.

## Other rules
- Sharing is between pairs. If three domains reach a page, each of the three pairs has to declare it.
- One domain may reach a page at any number of device addresses.
- A page that can only be written counts as reached.
- Declarations add up. If a domain declares a page to the same partner as both `read-only` and
  `read-write`, it has declared it `read-write`. A declaration that no mapping uses is harmless.
- If a table has several aliases, one is reported, and it's the same one on every run.
