# Notes

## Rules that must always hold
1. If the verifier passes a table, no physical page can be reached from two domains, unless they
   share it.
2. A page is shared only if both domains declare it, each naming the other.
3. In a table that passes, a domain can write a page that another reaches only if both have declared
   that this domain may write it. So read-only sharing never licenses a write.
4. A reported alias is real: both addresses translate through the walker to the reported page, and
   the declarations don't allow it, with the rights of those two addresses. Sharing that both sides
   allow is never reported.
5. A large block gets the same verdict as its pages would if they were mapped one by one.
6. No address range wraps past the top of the physical space.
7. When files are named, exit code 0 means that the table was checked and is isolated.
8. C code stays within its memory, since every verdict rests on its answers.
9. With `--all` alone, a page is listed for two domains just when they break the sharing rules
   there, and only once for that pair. The exit code is the same as without it.
10. The report of `--all` is the same whether memory is mapped by blocks or by single pages, apart
    from the count of mappings.
11. Dropping the unused pages and narrowing the modes, as the notes of `--all` say, never makes a
    table that passes fail. Every page that an `unused` note shows is unused, and for a line with
    eight runs or fewer, it shows them all.
12. `--domain` lists just those aliases and notes of `--all` that concern the domain, in the same
    words and the same order. The verdict and the exit code are still the whole table's.
13. A name for `--domain` that the image doesn't have is always refused.
14. If only other domains have aliases, `--domain NAME` exits with 1, and its last line is
    `escaping: 0 pages, in 0 aliases with NAME`.
15. `--domain` takes about the time and memory of the plain check, plus what that domain's own
    aliases and notes need.
16. Shares that hold U+000B, U+000C, U+0085, U+2028 or U+2029 are always refused.

## Other rules
- Sharing is between pairs. If three domains reach a page, each of the three pairs has to declare it.
- A line's mode says who may write: `outbound` its own domain, `inbound` its partner, `read-write`
  both and `read-only` neither. Every mode lets both read.
- One domain may reach a page at any number of device addresses.
- A page that can only be written counts as reached.
- Declarations add up, page by page. `outbound` and `inbound` from one domain to the same partner
  make `read-write`, and `read-only` takes nothing away. A counterexample names the mode that they
  add up to.
- A declaration that no mapping uses doesn't change the verdict. `--all` notes it as unused.
- The first bare carriage return or character of rule 16 is reported ahead of any mistake in a line
  of the shares, with its line counted by line feeds. Shares that aren't UTF-8 are refused for that
  first.
- Without `--all`, one alias is reported, and it's the same one on every run. It needn't be the
  first that `--all` lists, or have the same device addresses.
- With `--all`, an access that goes from "writes" to "reads and writes" ends an alias, as any other
  change of rights does.
- A note counts a page as used even if it's in an alias, and counts a domain as its writer even if
  the other side doesn't allow that.
- With `--domain`, the walker confirms that domain's aliases and the one that the plain check finds.
  So a wrong answer that only shows in confirming another alias doesn't give exit code 3.
- After `--`, `--all` and `--domain` are files' names, like any other argument there.
- The argument after `--domain` is the name even if it starts with a dash, as a domain's name may.
  `--domain=NAME` works too.
- A second `--domain` is refused even with the same name, though `--all` may be repeated.
- A bad image or bad shares are reported ahead of a name that the image doesn't have.
