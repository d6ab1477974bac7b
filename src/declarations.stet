// Reads the list of shared pages. Each line is one domain's side of an agreement:
//
//     DOMAIN PARTNER ADDRESS PAGES read-only|read-write|outbound|inbound
import ./pages { Domain, Page, PageRange, page_bytes }
import ./stray_breaks { StrayBreak }

// Who may write a shared page. Every mode lets both domains read it.
pub table Mode | word: Str    | lets_domain_write: Bool | lets_partner_write: Bool {
  read_only    | "read-only"  | false                   | false
  read_write   | "read-write" | true                    | true
  outbound     | "outbound"   | true                    | false
  inbound      | "inbound"    | false                   | true
}

pub table mode_allowing(domain_writes: Bool, partner_writes: Bool) -> Mode {
  false | false => :read_only
  true  | true  => :read_write
  true  | false => :outbound
  false | true  => :inbound
}

// The mode in which the partner allows the same writers.
pub fn Mode.reversed(self) -> Mode { mode_allowing(@lets_partner_write, @lets_domain_write) }

pub data Declaration {
  line_number: Int,
  domain: Domain,
  partner: Domain,
  pages: PageRange,
  mode: Mode,
}

pub fn Declaration.concerns(self, domain: Domain) -> Bool {
  @domain == domain or @partner == domain
}

// What can be wrong with the words of a line.
pub table Mistake | message: LogLine {
  bad_shape       | "expected DOMAIN PARTNER ADDRESS PAGES MODE"
  unknown_domain  | "the image has no such domain"
  unknown_partner | "the image has no such partner"
  own_partner     | "a domain can't be its own partner"
  bad_address     | "the address has to be hexadecimal, starting with 0x"
  unaligned       | "the address has to be a multiple of 0x1000"
  bad_count       | "the number of pages has to be decimal, and at least 1"
  past_top        | "the pages run past the top of the physical space"
  bad_mode        | "the mode has to be read-only, read-write, outbound or inbound"
}

pub type Problem = stray_break(StrayBreak) | mistake(Mistake)

pub fn Problem.message(self) -> LogLine {
  match self {
    :stray_break(stray) => stray.message
    :mistake(mistake) => mistake.message
  }
}

pub data BadLine { line_number: Int, problem: Problem }

// The line has nothing before its comment.
spec fn is_empty_line(line: Str) -> Bool { line.cut('#').0.is_blank() }

// The line has just this declaration before its comment.
spec fn states(line: Str, names: [Text], declaration: Declaration) -> Bool {
  spells(line.cut('#').0.word_list(), names, declaration)
}

spec fn spells(words: [List<u8>], names: [Text], declaration: Declaration) -> Bool {
  words.size == 5
    and is_name_of(words[0], names, declaration.domain)
    and is_name_of(words[1], names, declaration.partner)
    and words[0] != words[1]
    and spells_range(words[2], words[3], declaration.pages)
    and words[4] == match declaration.mode {
      :read_only => "read-only"
      :read_write => "read-write"
      :outbound => "outbound"
      :inbound => "inbound"
    }
}

spec fn is_name_of(word: [u8], names: [Text], domain: Int) -> Bool {
  0 <= domain < names.size and names[domain] == word
}

spec fn spells_range(address: [u8], count: [u8], range: PageRange) -> Bool {
  address.starts_with("0x")
    and address[2..].parse_digits(16) is some(start)
    and start == range.first * 0x1000
    and count.parse_digits(10) is some(page_count)
    and page_count == range.end - range.first
}

pub spec fn are_in_line_order(declarations: [Declaration]) -> Bool {
  every j in 0..declarations.size {
    every i in 0..j { declarations[i].line_number < declarations[j].line_number }
  }
}

// The declarations are those of the lines, in order. None is made up, changed, repeated or left
// out, and each has its line's number.
pub spec fn are_declarations_of(lines: [Str], names: [Text], declarations: [Declaration]) -> Bool {
  (every declaration in declarations {
    1 <= declaration.line_number <= lines.size
      and states(lines[declaration.line_number - 1], names, declaration)
  })
    and are_in_line_order(declarations)
    and every at in 0..lines.size {
      is_empty_line(lines[at])
        or any declaration in declarations { declaration.line_number == at + 1 }
    }
}

// The line isn't empty, and isn't a declaration of pages below `top` either.
spec fn is_bad_line(line: Str, names: [Text], top: Page) -> Bool {
  not is_empty_line(line) and every declaration: Declaration {
    not states(line, names, declaration) or declaration.pages.end > top
  }
}

// `names` are the image's domains, and `top` is the size of its physical space in pages.
pub fn parse(text: Str, names: [Text], top: Page) -> List<Declaration> {
  claim if succeeds { are_declarations_of(text.lines(), names, result) }

  // The lines that were read are those that any editor shows.
  claim if succeeds { stray_breaks.has_none(text) }

  // It only refuses a text that has a stray break, and names the first, or else one with a bad
  // line.
  claim if fails BadLine { line_number, problem } {
    match problem {
      :stray_break(stray) => stray_breaks.is_first(text, line_number, stray)
      :mistake(_) => stray_breaks.has_none(text)
        and text.lines().get(line_number - 1) is some(line)
        and is_bad_line(line, names, top)
    }
  }

  // No declaration runs past the top of the physical space.
  claim if succeeds {
    every declaration in result { declaration.pages.end <= top }
  }

  if stray_breaks.find(text) is some((line_number, stray)) {
    fail BadLine { line_number, problem: :stray_break(stray) }
  }

  domains = Domains(names)
  var declarations = List<Declaration>()
  for index, line in text.lines() {
    // The list has just the declarations of the lines that have been read.
    invariant are_declarations_of(text.lines()[..index], names, declarations)

    (content, _comment) = line.cut('#')
    if content.is_blank() { continue }
    declaration = parse_line(content, index + 1, domains, top) catch mistake {
      fail BadLine { line_number: index + 1, problem: :mistake(mistake) }
    }

    declarations.push(declaration)
  }

  declarations
}

type Domains { names: [Text], by_name: Map<Text, Domain> }
  claim every name in @names { @by_name.has(name) }
  claim every name, domain in @by_name { is_name_of(name, @names, domain) }

fn Domains.new(names: [Text]) -> Domains {
  claim result.names == names

  var by_name = Map<Text, Domain>()
  for domain, name in names { by_name[name] = Domain(domain) }
  Domains { names, by_name }
}

fn parse_line(line: Str, line_number: Int, domains: Domains, top: Page) -> Declaration {
  claim if succeeds { result.line_number == line_number }
  claim if succeeds {
    spells(line.word_list(), domains.names, result) and result.pages.end <= top
  }

  claim every declaration: Declaration {
    if fails and spells(line.word_list(), domains.names, declaration) {
      declaration.pages.end > top
    }
  }

  words = line.words().list()
  [name, partner_name, address, count, mode_word] = words else fail Mistake.bad_shape
  domain = domains.by_name.get(name) else fail Mistake.unknown_domain
  partner = domains.by_name.get(partner_name) else fail Mistake.unknown_partner
  if domain == partner { fail Mistake.own_partner }

  range = parse_range(address, count, top)
  mode = Mode.all.first_where(each => each.word == mode_word) else fail Mistake.bad_mode
  Declaration { line_number, domain, partner, pages: range, mode }
}

fn parse_range(address: Str, count: Str, top: Page) -> PageRange {
  claim if succeeds { spells_range(address, count, result) and result.end <= top }
  claim every range: PageRange {
    if fails and spells_range(address, count, range) { range.end > top }
  }

  digits = address.strip_prefix("0x") else fail Mistake.bad_address
  start = parse_number(digits, 16) else fail Mistake.bad_address
  if start % page_bytes != 0 { fail Mistake.unaligned }
  page_count = parse_number(count, 10) else fail Mistake.bad_count
  if page_count == 0 { fail Mistake.bad_count }

  first = Page.of(start / page_bytes) else fail Mistake.past_top
  PageRange.below(top, first, page_count) else fail Mistake.past_top
}

// Returns none if it isn't a number. One that's too large for an Int is past any physical space.
fn parse_number(digits: Str, radix: Int) -> Int? {
  require radix == 10 or radix == 16

  if digits.is_empty() or digits.bytes.any(byte => byte.to_digit(radix) is none) { return none }
  digits.parse_digits(radix) else fail Mistake.past_top
}
