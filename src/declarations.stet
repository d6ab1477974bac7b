// Reads the list of shared pages. Each line is one domain's side of an agreement:
//
//     DOMAIN PARTNER ADDRESS PAGES read-only|read-write
import ./pages { Domain, Page, PageRange, page_bytes }

pub table Mode | word: Str {
  read_only    | "read-only"
  read_write   | "read-write"
}

pub data Declaration { domain: Domain, partner: Domain, pages: PageRange, mode: Mode }

pub table Problem | message: LogLine {
  bad_shape       | "expected DOMAIN PARTNER ADDRESS PAGES MODE"
  unknown_domain  | "the image has no such domain"
  unknown_partner | "the image has no such partner"
  own_partner     | "a domain can't be its own partner"
  bad_address     | "the address has to be hexadecimal, starting with 0x"
  unaligned       | "the address has to be a multiple of 0x1000"
  bad_count       | "the number of pages has to be decimal, and at least 1"
  past_top        | "the pages run past the top of the physical space"
  bad_mode        | "the mode has to be read-only or read-write"
}

pub data BadLine { line_number: Int, problem: Problem }

// `names` are the image's domains, and `top` is the size of its physical space in pages.
pub fn parse(text: Str, names: [Text], top: Page) -> List<Declaration> {
  // No declaration runs past the top of the physical space.
  claim if succeeds {
    every declaration in result { declaration.pages.end <= top }
  }

  var domains = Map<Text, Domain>()
  for domain, name in names { domains[name] = Domain(domain) }

  var declarations = List<Declaration>()
  for index, line in text.lines() {
    (content, _comment) = line.cut('#')
    if content.is_blank() { continue }
    declaration = parse_line(content, domains, top) catch problem {
      fail BadLine { line_number: index + 1, problem }
    }

    declarations.push(declaration)
  }

  declarations
}

fn parse_line(line: Str, domains: Map<Text, Domain>, top: Page) -> Declaration {
  claim if succeeds { result.pages.end <= top }

  words = line.words().list()
  [name, partner_name, address, count, mode_word] = words else fail Problem.bad_shape
  domain = domains.get(name) else fail Problem.unknown_domain
  partner = domains.get(partner_name) else fail Problem.unknown_partner
  if domain == partner { fail Problem.own_partner }

  range = parse_range(address, count, top)
  mode = Mode.all.first_where(each => each.word == mode_word) else fail Problem.bad_mode
  Declaration { domain, partner, pages: range, mode }
}

fn parse_range(address: Str, count: Str, top: Page) -> PageRange {
  claim if succeeds { result.end <= top }

  digits = address.strip_prefix("0x") else fail Problem.bad_address
  start = parse_number(digits, 16) else fail Problem.bad_address
  if start % page_bytes != 0 { fail Problem.unaligned }
  page_count = parse_number(count, 10) else fail Problem.bad_count
  if page_count == 0 { fail Problem.bad_count }

  first = Page.of(start / page_bytes) else fail Problem.past_top
  PageRange.below(top, first, page_count) else fail Problem.past_top
}

// Returns none if it isn't a number. One that's too large for an Int is past any physical space.
fn parse_number(digits: Str, radix: Int) -> Int? {
  require radix == 10 or radix == 16

  if digits.is_empty() or digits.bytes.any(byte => byte.to_digit(radix) is none) { return none }
  digits.parse_digits(radix) else fail Problem.past_top
}
