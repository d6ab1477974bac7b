// Finds the lines of the shares that allow more than the table needs.
import ./declarations { Declaration, Mode, mode_allowing }
import ./page_sets { CountedSet, PageSet }
import ./pages { Domain, Mapping, Page }

// How many of a line's pages aren't reached by both of its domains, and the lowest of them.
pub data Unused { count: Int, first: Page }

// `narrower` is the mode that would do, if the line's own is too wide.
pub data Note { line: Declaration, unused: Unused?, narrower: Mode? }

// The pages that a domain reaches, and those that it can write.
data Footprint { reached: PageSet, writable: PageSet }

// Of the pages that a domain declares to one partner: those that both reach, and those among them
// that each can write.
data Usage { used: CountedSet, domain_writes: PageSet, partner_writes: PageSet }

// Has a note for each line that needs one, in the order of the lines.
pub fn list(declarations: [Declaration], mappings: [Mapping]) -> List<Note> {
  footprints = footprints_of(mappings)
  nothing = footprint_of([])
  var notes = List<Note>()

  // A pair at a time, since the usage of all pairs at once can be far larger than the table.
  for (domain, partner), lines in declarations.group_by(line => (line.domain, line.partner)) {
    usage =
      usage_of(lines, footprints.get(domain) else nothing, footprints.get(partner) else nothing)
    for line in lines {
      note = judge(line, usage)
      if note.unused is not none or note.narrower is not none { notes.push(note) }
    }
  }

  notes.sort_by_int(note => note.line.line_number)
  notes
}

fn footprints_of(mappings: [Mapping]) -> Map<Domain, Footprint> {
  var footprints = Map<Domain, Footprint>()
  for domain, own in mappings.group_by(mapping => mapping.domain) {
    footprints[domain] = footprint_of(own)
  }

  footprints
}

fn footprint_of(mappings: [Mapping]) -> Footprint {
  writers = mappings.filter(mapping => mapping.rights is not :read_only)
  Footprint {
    reached: PageSet.of(mappings.map(mapping => mapping.pages)),
    writable: PageSet.of(writers.map(mapping => mapping.pages)),
  }
}

fn usage_of(lines: [Declaration], domain: Footprint, partner: Footprint) -> Usage {
  declared = PageSet.of(lines.map(line => line.pages))
  used = PageSet.common_to(declared, domain.reached, partner.reached)
  domain_writes = PageSet.common_to(used, domain.writable, partner.reached)
  partner_writes = PageSet.common_to(used, domain.reached, partner.writable)
  Usage { used: CountedSet(used), domain_writes, partner_writes }
}

fn judge(line: Declaration, usage: Usage) -> Note {
  first = usage.used.set.next_missing(line.pages.first)
  count = line.pages.end - line.pages.first - usage.used.count_in(line.pages)
  needed = mode_allowing(
    line.mode.lets_domain_write and usage.domain_writes.meets(line.pages),
    line.mode.lets_partner_write and usage.partner_writes.meets(line.pages),
  )

  Note {
    line,
    unused: if first < line.pages.end { Unused { count, first } } else { none },
    narrower: if usage.used.set.meets(line.pages) and needed != line.mode { needed } else { none },
  }
}
