// A slow model of --all and --domain, for tests to check them against. It follows the words of the
// requirements, one page at a time, in worlds so small that their mappings and lines often meet.
import ./aliases { Alias }
import ./counterexamples { Access, Counterexample }
import ./declarations { Declaration, Mode }
import ./notes { Note, Unused }
import ./pages { Domain, Mapping, Page, PageRange, Rights }
import ./samples { Line, Who, mapped }

// Every mapping and every line ends by this page.
pub const page_count = 12

type Start = Int where 0 <= it < 6
type Length = Int where 1 <= it <= 7
type Slot = Int where 0 <= it < 4

pub data Entry { who: Who, slot: Slot, start: Start, length: Length, rights: Rights }
pub type Entries = List<Entry> where it.size <= 10

// No two entries have the same device page, and their order there isn't that of the list.
pub fn mappings_of(entries: [Entry]) -> List<Mapping> {
  List.filled_by(entries.size, at => {
    entry = entries[at]
    device_page = 100 * entry.slot + 7 * at
    mapped(Domain(entry.who), device_page, entry.start, entry.start + entry.length, entry.rights)
  })
}

pub data Span { start: Start, length: Length }
pub type Lines = List<Line<Span>> where it.size <= 10

pub fn range_of(span: Span) -> PageRange {
  PageRange { first: span.start, end: span.start + span.length }
}

pub fn access(mappings: [Mapping], domain: Domain, page: Int) -> Access? {
  var ways = List<Access>()
  for mapping in mappings {
    if mapping.domain == domain and mapping.pages.first <= page < mapping.pages.end {
      device_page = mapping.device_page + page - mapping.pages.first
      ways.push(Access { domain, device_page, rights: mapping.rights })
    }
  }

  ways.sort_by(way => way.device_page)
  ways.first_where(way => way.rights != :read_only) else ways.first()
}

// What one of a pair does at a page, and whom its lines let write there: itself, and the other.
data Side { rights: Rights, allows: (Bool, Bool)? }

fn side(declared: [Declaration], way: Access, other: Domain, page: Int) -> Side {
  lines = declared.filter(line => {
    line.domain == way.domain
      and line.partner == other
      and line.pages.first <= page < line.pages.end
  })

  if lines.is_empty() { return Side { rights: way.rights, allows: none } }
  allows = (
    lines.any(line => line.mode is :outbound | :read_write),
    lines.any(line => line.mode is :inbound | :read_write),
  )

  Side { rights: way.rights, allows }
}

fn consents(mine: Side, theirs: Side) -> Bool {
  mine.allows is some((me, them))
    and (me or mine.rights == :read_only)
    and (them or theirs.rights == :read_only)
}

// Returns none unless the two domains break the rules at this page.
fn breach(
  mappings: [Mapping],
  declared: [Declaration],
  a: Domain,
  b: Domain,
  page: Int,
) -> (Side, Side)? {
  first = side(declared, try access(mappings, a, page), b, page)
  second = side(declared, try access(mappings, b, page), a, page)
  if consents(first, second) and consents(second, first) { none } else { (first, second) }
}

pub fn aliases_in(mappings: [Mapping], declared: [Declaration]) -> List<Alias> {
  pairs: List<(Domain, Domain)> = [(0, 1), (0, 2), (1, 2)]
  var found = List<Alias>()
  for page in 0..page_count {
    for (a, b) in pairs {
      here = breach(mappings, declared, a, b, page) else continue
      if breach(mappings, declared, a, b, page - 1) == here { continue }

      var end = page + 1
      while breach(mappings, declared, a, b, end) == here { end += 1 }
      first = access(mappings, a, page) else panic("both reach the page")
      second = access(mappings, b, page) else panic("both reach the page")
      found.push(Alias { start: Counterexample { page, first, second }, end })
    }
  }

  found
}

fn pages_of(line: Declaration) -> List<Page> {
  List.filled_by(line.pages.end - line.pages.first, at => Page(line.pages.first + at))
}

pub fn used_pages(mappings: [Mapping], line: Declaration) -> List<Page> {
  pages_of(line).filter(page => {
    access(mappings, line.domain, page) is not none
      and access(mappings, line.partner, page) is not none
  })
}

fn writes_any(mappings: [Mapping], domain: Domain, used: [Page]) -> Bool {
  used.any(page => access(mappings, domain, page)?.rights is some(:write_only | :read_write))
}

// The longest runs of these pages, which are in order.
fn runs_of(listed: [Page]) -> List<PageRange> {
  listed.filter(page => not listed.any(other => other == page - 1)).map(first => {
    var end = first + 1
    while listed.any(other => other == end) { end += 1 }
    PageRange { first, end }
  })
}

pub fn notes(mappings: [Mapping], declared: [Declaration]) -> List<Note> {
  var found = List<Note>()
  for line in declared {
    used = used_pages(mappings, line)
    others = pages_of(line).filter(page => not used.has(page))
    unused: Unused? = if others.is_empty() {
      none
    } else {
      Unused { count: others.size, runs: copy runs_of(others).first_items(8) }
    }

    var mode = line.mode
    if not writes_any(mappings, line.domain, used) {
      if mode == :read_write { mode = :inbound } else if mode == :outbound { mode = :read_only }
    }

    if not writes_any(mappings, line.partner, used) {
      if mode == :read_write { mode = :outbound } else if mode == :inbound { mode = :read_only }
    }

    narrower: Mode? = if used.is_empty() or mode == line.mode { none } else { mode }
    if unused is not none or narrower is not none { found.push(Note { line, unused, narrower }) }
  }

  found
}

pub fn aliases_with(domain: Domain, mappings: [Mapping], declared: [Declaration]) -> List<Alias> {
  aliases_in(mappings, declared).filter(alias => {
    [alias.start.first, alias.start.second].any(way => way.domain == domain)
  })
}

// Each line is judged by itself, so the other domains' lines can be left out first.
pub fn notes_with(domain: Domain, mappings: [Mapping], declared: [Declaration]) -> List<Note> {
  notes(mappings, declared.filter(line => [line.domain, line.partner].has(domain)))
}

// The same memory, with an entry for each page.
pub fn single_pages(mappings: [Mapping]) -> List<Mapping> {
  mappings.flat_map(block => List.filled_by(block.pages.end - block.pages.first, at => Mapping {
    ..block,
    device_page: block.device_page + at,
    pages: PageRange { first: block.pages.first + at, end: block.pages.first + at + 1 },
  }))
}
