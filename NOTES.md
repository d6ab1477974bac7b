# Notes

## Rules that must always hold
1. In a table that passes, two domains reach the same physical page only if both declare it, each
   naming the other. One of them can write it only if both have declared that this domain may, so
   read-only sharing never licenses a write.
2. A reported alias is real: both addresses translate through the walker to the reported page, and
   the declarations don't allow it, with the rights of those two addresses. Sharing that both sides
   allow is never reported.
3. A large block gets the same verdict as its pages would if they were mapped one by one. It gets
   the same report from `--all` too, apart from the count of mappings.
4. No address range wraps past the top of the physical space.
5. When files are named, exit code 0 means that the table was checked and is isolated.
6. C code stays within its memory, since every verdict rests on its answers.
7. The verdict and the exit code are the whole table's, whatever the options. So if only other
   domains have aliases, `--domain NAME` exits with 1, and its last line is
   `escaping: 0 pages, in 0 aliases with NAME`.
8. `--all` lists a page for two domains just when they break the sharing rules there, and only once
   for that pair.
9. Dropping the unused pages and narrowing the modes, as the notes say, never makes a table that
   passes fail. Every page that an `unused` note shows is unused, and for a line with eight runs or
   fewer, it shows them all.
10. `--domain` lists just those aliases and notes of `--all` that concern the domain, in the same
    words and the same order. It takes about the time and memory of the plain check, plus what those
    need. A name that the image doesn't have is always refused.
11. Shares that hold a bare carriage return, U+000B, U+000C, U+0085, U+2028 or U+2029 are always
    refused.

## Other rules
- Sharing is between pairs. If three domains reach a page, all three pairs have to declare it.
- One domain may reach a page at any number of device addresses.
- A page that can only be written counts as reached.
- Where a domain's lines to one partner overlap, `outbound` and `inbound` make `read-write`, and
  `read-only` takes nothing away. A counterexample names the mode that they add up to.
- The plain check reports the same counterexample every time. It needn't be in the first alias that
  `--all` lists, or have the same device addresses.
- A note counts a page as used even if it's in an alias, and counts a domain as its writer even if
  the other side doesn't allow that.
- With `--domain`, the walker only confirms that domain's aliases and the plain check's
  counterexample. So a wrong answer that would only show in confirming another alias doesn't give
  exit code 3.
- If several inputs are wrong, a bad image is reported first, then bad shares, and then a name that
  the image doesn't have. In the shares, bytes that aren't UTF-8 come first, then the first
  character of rule 11, with its line counted by line feeds, and then a mistake in a line.
- After `--`, every argument is a file's name, even `--all` or `--domain`.
- The argument after `--domain` is the name even if it starts with a dash, as a domain's name may.
  `--domain=NAME` works too.
- A second `--domain` is refused even with the same name, though `--all` may be repeated.
