// Puts a verdict, or the findings of --all or --domain, into words.
import ./aliases { Alias }
import ./contents { declares }
import ./counterexamples { Access, Counterexample }
import ./declarations { Declaration }
import ./findings { Findings }
import ./notes { Note, Unused }
import ./page_sets { PageSet }
import ./pages { Domain, Page, PageRange, Rights, page_bytes }
import ./shares { Shares }
import ./verdicts { Verdict }

pub fn address(page: Page) -> Text {
  claim result.starts_with("0x") and result[2..].parse_digits(16) == page * 0x1000

  "0x{(page * page_bytes).hex(1)}"
}

table verb(rights: Rights) -> Str {
  :read_only  => "reads"
  :write_only => "writes"
  :read_write => "reads and writes"
}

// The words give the verdict. For an alias, they give its page, and then a line for each domain.
pub spec fn tells(
  words: [u8],
  verdict: Verdict,
  names: [Text],
  declarations: [Declaration],
) -> Bool {
  match verdict {
    :isolated(_) => words.starts_with("isolated: ")
    :aliased(Counterexample { page, first, second }) => {
      first.domain < names.size
        and second.domain < names.size
        and words
          == "alias: two domains reach the physical page at ".bytes
            + address(page).bytes
            + "\n".bytes
            + line_about(first, second.domain, page, names, declarations)
            + line_about(second, first.domain, page, names, declarations)
    }
  }
}

spec fn line_about(
  access: Access,
  other: Domain,
  page: Page,
  names: [Text],
  declarations: [Declaration],
) -> [u8] {
  require access.domain < names.size and other < names.size

  does = match access.rights {
    :read_only => "reads"
    :write_only => "writes"
    :read_write => "reads and writes"
  }

  is_outbound = declares(declarations, access.domain, other, page, [:outbound, :read_write])
  is_inbound = declares(declarations, access.domain, other, page, [:inbound, :read_write])
  sharing = if is_outbound and is_inbound {
    "shares it read-write"
  } else if is_outbound {
    "shares it outbound"
  } else if is_inbound {
    "shares it inbound"
  } else if declares(declarations, access.domain, other, page, [:read_only]) {
    "shares it read-only"
  } else {
    "doesn't share it"
  }

  "  {names[access.domain]} {does} it at device address {address(access.device_page)}, and {sharing} with {names[other]}\n"
}

pub fn text(verdict: Verdict, names: [Text], shares: Shares) -> Text {
  claim tells(result, verdict, names, shares.declarations)

  match verdict {
    :isolated(mapping_count) => {
      domains = names.size.with_noun("domain", "domains")
      "isolated: no page escapes its owner ({domains}, {mapping_count.with_noun("mapping", "mappings")})\n"
    }
    :aliased(example) => counterexample_text(example, "", names, shares)
  }
}

// The words are the aliases, the notes and the last line. Those of an alias or a note don't depend
// on the domain that was asked for.
pub spec fn shows(words: [u8], found: Findings, names: [Text], shares: Shares) -> Bool {
  words
    == listing(found.aliases, names, shares)
      + notes_listing(found.notes)
      + last_line(found, names, shares).bytes
}

pub spec fn listing(found: [Alias], names: [Text], shares: Shares) -> [u8] {
  found.flat_map(alias => alias_text(alias, names, shares).bytes)
}

pub fn aliases_text(found: [Alias], names: [Text], shares: Shares) -> Text {
  claim result == listing(found, names, shares)

  var words = ""
  for alias in found { words.add(alias_text(alias, names, shares)) }
  words
}

fn alias_text(alias: Alias, names: [Text], shares: Shares) -> Text {
  // It has the three lines of a verdict about its first page, and the first of them may say more.
  spec page = alias.start.page
  spec first = alias.start.first
  spec second = alias.start.second
  claim result.starts_with(
    "alias: two domains reach the physical page at ".bytes
      + address(page).bytes
      + if alias.end == page + 1 { "\n".bytes } else { " (first of ".bytes }
  )
  claim first.domain < names.size
    and second.domain < names.size
    and result.ends_with(
      "\n".bytes
        + line_about(first, second.domain, page, names, shares.declarations)
        + line_about(second, first.domain, page, names, shares.declarations)
    )

  count = alias.end - alias.start.page
  if count == 1 { return counterexample_text(alias.start, "", names, shares) }

  last_byte = alias.end * page_bytes - 1
  extent = " (first of {count.with_commas()}, through 0x{last_byte.hex(1)})"
  counterexample_text(alias.start, extent, names, shares)
}

pub spec fn notes_listing(found: [Note]) -> [u8] { found.flat_map(note => note_text(note).bytes) }

pub fn notes_text(found: [Note]) -> Text {
  claim result == notes_listing(found)

  var words = ""
  for note in found { words.add(note_text(note)) }
  words
}

fn note_text(note: Note) -> Text {
  line = note.line
  var words = ""
  if note.unused is some(unused) { words.add(unused_text(line, unused)) }
  if note.narrower is some(mode) {
    words.add("too wide: line {line.line_number}: {mode.word} would do\n")
  }

  words
}

fn unused_text(line: Declaration, unused: Unused) -> Text {
  heading = "unused: line {line.line_number}: {unused.count.with_commas()} of {length(line.pages)}"
  if unused.runs is [only] { return "{heading}, first {address(only.first)}\n" }

  var words = "{heading}, in separate runs\n"
  for run in unused.runs { words.add("  {length(run)} at {address(run.first)}\n") }

  rest = unused.count - unused.runs.sum(run => run.end - run.first)
  if rest > 0 {
    words.add("  and {rest.with_noun("more page", "more pages")}\n")
  }

  words
}

fn length(range: PageRange) -> Text { (range.end - range.first).with_noun("page", "pages") }

pub fn last_line(found: Findings, names: [Text], shares: Shares) -> Text {
  claim result.starts_with(if found.verdict.passes() { "isolated: " } else { "escaping: " })

  if found.verdict.passes() { return text(found.verdict, names, shares) }

  escaping =
    PageSet.of(found.aliases.map(alias => PageRange { first: alias.start.page, end: alias.end }))
  page_count = escaping.page_count().with_noun("page", "pages")
  with_whom = if found.domain is some(domain) { " with {names[domain]}" } else { "" }
  "escaping: {page_count}, in {found.aliases.size.with_noun("alias", "aliases")}{with_whom}\n"
}

fn counterexample_text(
  example: Counterexample,
  extent: Str,
  names: [Text],
  shares: Shares,
) -> Text {
  "alias: two domains reach the physical page at {address(example.page)}{extent}\n"
    + side(example.first, example.second.domain, example.page, names, shares)
    + side(example.second, example.first.domain, example.page, names, shares)
}

fn side(access: Access, other: Domain, page: Page, names: [Text], shares: Shares) -> Text {
  sharing = match shares.declared_mode(access.domain, other, page) {
    some(mode) => "shares it {mode.word}"
    none => "doesn't share it"
  }

  reach = "{verb(access.rights)} it at device address {address(access.device_page)}"
  "  {names[access.domain]} {reach}, and {sharing} with {names[other]}\n"
}
