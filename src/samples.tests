// Makes mappings and declarations for tests. A range of pages is always `first` and then `end`.
import ./declarations { Declaration, Mode }
import ./pages { DevicePage, Domain, Mapping, Page, PageRange, Rights }

pub fn mapped(
  domain: Domain,
  device_page: DevicePage,
  first: Page,
  end: Page,
  rights: Rights = :read_write,
) -> Mapping {
  Mapping { domain, device_page, pages: PageRange { first, end }, rights }
}

pub fn declared(
  domain: Domain,
  partner: Domain,
  first: Page,
  end: Page,
  mode: Mode = :read_write,
  line_number: Int = 1,
) -> Declaration {
  Declaration { line_number, domain, partner, pages: PageRange { first, end }, mode }
}

// A generated world has this many domains.
pub const domain_count = 3

pub type Who = Int where 0 <= it < domain_count

// A generated line of the shares. Each world has its own kind of `Span`, so that its lines often
// meet its mappings. If the line is `returned`, the partner has one for the same pages.
pub data Line<Span> { who: Who, to_next: Bool, span: Span, mode: Mode, returned: Mode? }

pub fn declarations_of<Span>(
  lines: [Line<Span>],
  range_of: fn(Span) -> PageRange,
) -> List<Declaration> {
  var all = List<Declaration>()
  for line in lines {
    domain = Domain(line.who)
    partner = Domain((line.who + if line.to_next { 1 } else { 2 }) % domain_count)
    PageRange { first, end } = range_of(line.span)
    all.push(declared(domain, partner, first, end, line.mode, all.size + 1))
    if line.returned is some(mode) {
      all.push(declared(partner, domain, first, end, mode, all.size + 1))
    }
  }

  all
}
