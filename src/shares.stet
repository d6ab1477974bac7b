// Decides which pages two domains share.
import ./declarations { Declaration, Mode }
import ./page_sets { PageSet, any_has }
import ./pages { Domain, Page, PageRange }

// One side of an agreement: `domain` shares with `partner`, in this mode or a wider one.
pub data Consent { domain: Domain, partner: Domain, mode: Mode }

spec fn gives(declaration: Declaration, consent: Consent) -> Bool {
  declaration.domain == consent.domain
    and declaration.partner == consent.partner
    and (consent.mode is :read_only or declaration.mode is :read_write)
}

pub spec fn is_declared(declarations: [Declaration], consent: Consent, page: Int) -> Bool {
  any declaration in declarations { gives(declaration, consent) and declaration.pages.has(page) }
}

pub type Shares { pub readonly declarations: List<Declaration>, index: Map<Consent, PageSet> }
  // The index has just what was declared.
  claim every consent: Consent {
    every page: Page {
      is_indexed(@index, consent, page) == is_declared(@declarations, consent, page)
    }
  }

spec fn is_indexed(index: Map<Consent, PageSet>, consent: Consent, page: Int) -> Bool {
  index.get(consent) is some(set) and set.has(page)
}

pub fn Shares.new(take declarations: List<Declaration>) -> Shares {
  claim result.declarations == old declarations

  groups = group(declarations)
  var index = Map<Consent, PageSet>()
  for key, ranges in groups {
    invariant every consent: Consent {
      every page: Page {
        is_indexed(index, consent, page)
          == (not _rest.has(consent) and is_grouped(groups, consent, page))
      }
    }

    index[key] = PageSet.of(ranges)
  }

  Shares { declarations, index }
}

type Groups = Map<Consent, List<PageRange>>

spec fn is_grouped(groups: Groups, consent: Consent, page: Int) -> Bool {
  groups.get(consent) is some(ranges) and any_has(ranges, page)
}

fn group(declarations: [Declaration]) -> Groups {
  claim every consent: Consent {
    every page: Page {
      is_grouped(result, consent, page) == is_declared(declarations, consent, page)
    }
  }

  var groups = Groups()
  for declaration in declarations {
    reading = Consent { domain: declaration.domain, partner: declaration.partner, mode: :read_only }
    add(edit groups, reading, declaration.pages)
    if declaration.mode is :read_write {
      add(edit groups, Consent { ..reading, mode: :read_write }, declaration.pages)
    }
  }

  groups
}

fn add(edit groups: Groups, key: Consent, range: PageRange) {
  claim every consent: Consent {
    every page: Page {
      is_grouped(groups, consent, page)
        == (is_grouped(old groups, consent, page) or (consent == key and range.has(page)))
    }
  }

  groups.get_or_insert(key, []).push(range)
}

// Returns the first page from `start` on that lacks this consent.
pub fn Shares.next_undeclared(self, consent: Consent, start: Page) -> Page {
  claim result >= start and not is_declared(@declarations, consent, result)
  claim every page in start..result { is_declared(@declarations, consent, page) }

  if @index.get(consent) is some(set) { set.next_missing(start) } else { start }
}

// The widest mode in which a domain declares a page to its partner.
pub fn Shares.declared_mode(self, domain: Domain, partner: Domain, page: Page) -> Mode? {
  claim (result is not none)
    == is_declared(@declarations, Consent { domain, partner, mode: :read_only }, page)
  claim (result == :read_write)
    == is_declared(@declarations, Consent { domain, partner, mode: :read_write }, page)

  if @next_undeclared(Consent { domain, partner, mode: :read_write }, page) > page {
    return :read_write
  }

  if @next_undeclared(Consent { domain, partner, mode: :read_only }, page) > page {
    return :read_only
  }

  none
}
