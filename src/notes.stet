// Finds the lines of the shares that allow more than the table needs.
part lemmas/unused_counts

import ./declarations { Declaration, Mode, are_in_line_order, mode_allowing }
import ./page_sets { CountedSet, PageSet, any_has, are_apart }
import ./pages { Domain, Mapping, Page, PageRange, reaches, writes }
import ./shares

const max_listed_runs = 8

// How many of a line's pages aren't reached by both of its domains, and their lowest runs.
pub data Unused { count: Int, runs: List<PageRange> }

// `narrower` is the mode that would do, if the line's own is too wide.
pub data Note { line: Declaration, unused: Unused?, narrower: Mode? }

pub spec fn is_used(mappings: [Mapping], line: Declaration, page: Int) -> Bool {
  line.pages.has(page)
    and reaches(mappings, line.domain, page)
    and reaches(mappings, line.partner, page)
}

spec fn writes_used_page(mappings: [Mapping], line: Declaration, writer: Domain) -> Bool {
  any page: Page {
    is_used(mappings, line, page) and writes(mappings, writer, page)
  }
}

// The line's mode, without each writer that can't write any of its used pages.
spec fn narrowed_mode(mappings: [Mapping], line: Declaration) -> Mode {
  mode_allowing(
    line.mode.lets_domain_write and writes_used_page(mappings, line, line.domain),
    line.mode.lets_partner_write and writes_used_page(mappings, line, line.partner),
  )
}

spec fn is_fully_used(mappings: [Mapping], line: Declaration) -> Bool {
  every page in line.pages.first..line.pages.end { is_used(mappings, line, page) }
}

spec fn is_too_wide(mappings: [Mapping], line: Declaration) -> Bool {
  (any page: Page { is_used(mappings, line, page) }) and narrowed_mode(mappings, line) != line.mode
}

// It's a longest run of the line's unused pages.
spec fn is_unused_run(run: PageRange, mappings: [Mapping], line: Declaration) -> Bool {
  (every page in run.first..run.end { line.pages.has(page) and not is_used(mappings, line, page) })
    and (run.first == line.pages.first or is_used(mappings, line, run.first - 1))
    and (run.end == line.pages.end or is_used(mappings, line, run.end))
}

// They're in order, and only leave out an unused page if eight runs come before it.
pub spec fn are_lowest_unused_runs(
  runs: [PageRange],
  mappings: [Mapping],
  line: Declaration,
) -> Bool {
  runs.size <= 8
    and are_apart(runs)
    and (every run in runs { is_unused_run(run, mappings, line) })
    and every page in line.pages.first..line.pages.end {
      is_used(mappings, line, page)
        or any_has(runs, page)
        or (runs.size == 8 and every run in runs { run.end < page })
    }
}

pub spec fn is_right(note: Note, mappings: [Mapping]) -> Bool {
  line = note.line
  (note.unused is none) == is_fully_used(mappings, line)
    and (if note.unused is some(Unused { count, runs }) {
      are_lowest_unused_runs(runs, mappings, line)
        and count == range_list(line.pages.first, line.pages.end)
          .count(page => not is_used(mappings, line, page))
    } else {
      true
    })
    and (note.narrower is not none) == is_too_wide(mappings, line)
    and (note.narrower is none or note.narrower == narrowed_mode(mappings, line))
}

// Each note is right about a line that needs one, and no such line is without one.
pub spec fn are_notes_on(declarations: [Declaration], mappings: [Mapping], notes: [Note]) -> Bool {
  (every note in notes { is_note_on(note, declarations, mappings) })
    and (if are_in_line_order(declarations) { has_one_per_line(notes) })
    and every line in declarations { is_noted_if_needed(line, mappings, notes) }
}

pub spec fn is_note_on(note: Note, declarations: [Declaration], mappings: [Mapping]) -> Bool {
  declarations.has(note.line)
    and is_right(note, mappings)
    and (note.unused is not none or note.narrower is not none)
}

pub spec fn has_one_per_line(notes: [Note]) -> Bool {
  every i, a in notes {
    every j, b in notes { i == j or a.line.line_number != b.line.line_number }
  }
}

pub spec fn are_sorted(notes: [Note]) -> Bool {
  every at in 1..notes.size { notes[at - 1].line.line_number <= notes[at].line.line_number }
}

spec fn is_noted_if_needed(line: Declaration, mappings: [Mapping], notes: [Note]) -> Bool {
  (is_fully_used(mappings, line) and not is_too_wide(mappings, line))
    or any note in notes { note.line == line }
}

// The pages that a domain reaches, and those that it can write.
data Footprint { reached: PageSet, writable: PageSet }

spec fn is_footprint_of(footprint: Footprint, mappings: [Mapping], domain: Domain) -> Bool {
  every page: Page {
    footprint.reached.has(page) == reaches(mappings, domain, page)
      and footprint.writable.has(page) == writes(mappings, domain, page)
  }
}

// Of the pages that a domain declares to one partner: those that both reach, and those among them
// that each can write.
data Usage { used: CountedSet, domain_writes: PageSet, partner_writes: PageSet }

spec fn is_usage_for(usage: Usage, mappings: [Mapping], line: Declaration) -> Bool {
  every page in line.pages.first..line.pages.end {
    used = is_used(mappings, line, page)
    usage.used.set.has(page) == used
      and usage.domain_writes.has(page) == (used and writes(mappings, line.domain, page))
      and usage.partner_writes.has(page) == (used and writes(mappings, line.partner, page))
  }
}

// Has a note for each line that needs one, in the order of the lines.
pub fn list(declarations: [Declaration], mappings: [Mapping]) -> List<Note> {
  claim are_notes_on(declarations, mappings, result)
  claim are_sorted(result)

  footprints = footprints_of(mappings)
  nothing = footprint_of([])
  groups = shares.group(declarations)
  var notes = List<Note>()

  // A pair at a time, since the usage of all pairs at once can be far larger than the table.
  for (domain, partner), lines in groups {
    invariant every note in notes {
      is_note_on(note, declarations, mappings)
        and not _rest.has((note.line.domain, note.line.partner))
    }

    invariant if are_in_line_order(declarations) { has_one_per_line(notes) }
    invariant every line in declarations {
      _rest.has((line.domain, line.partner)) or is_noted_if_needed(line, mappings, notes)
    }

    usage =
      usage_of(lines, footprints.get(domain) else nothing, footprints.get(partner) else nothing)
    prove every line in lines { is_usage_for(usage, mappings, line) }

    notes.append(notes_on(lines, usage))
  }

  notes.sort_by_int(note => note.line.line_number)
  notes
}

fn footprints_of(mappings: [Mapping]) -> Map<Domain, Footprint> {
  claim every mapping in mappings { result.has(mapping.domain) }
  claim every domain, footprint in result { is_footprint_of(footprint, mappings, domain) }

  var footprints = Map<Domain, Footprint>()
  for domain, own in mappings.group_by(mapping => mapping.domain) {
    footprints[domain] = footprint_of(own)
  }

  footprints
}

fn footprint_of(mappings: [Mapping]) -> Footprint {
  claim every page: Page {
    result.reached.has(page) == any mapping in mappings { mapping.pages.has(page) }
  }

  claim every page: Page {
    result.writable.has(page)
      == any mapping in mappings { mapping.pages.has(page) and mapping.rights is not :read_only }
  }

  writers = mappings.filter(mapping => mapping.rights is not :read_only)
  Footprint {
    reached: PageSet.of(mappings.map(mapping => mapping.pages)),
    writable: PageSet.of(writers.map(mapping => mapping.pages)),
  }
}

fn usage_of(lines: [Declaration], domain: Footprint, partner: Footprint) -> Usage {
  claim every line in lines {
    every page in line.pages.first..line.pages.end {
      used = domain.reached.has(page) and partner.reached.has(page)
      result.used.set.has(page) == used
        and result.domain_writes.has(page) == (used and domain.writable.has(page))
        and result.partner_writes.has(page) == (used and partner.writable.has(page))
    }
  }

  declared = PageSet.of(lines.map(line => line.pages))
  used = PageSet.common_to(declared, domain.reached, partner.reached)
  domain_writes = PageSet.common_to(used, domain.writable, partner.reached)
  partner_writes = PageSet.common_to(used, domain.reached, partner.writable)
  Usage { used: CountedSet(used), domain_writes, partner_writes }
}

fn notes_on(lines: [Declaration], usage: Usage) -> List<Note> {
  claim every mappings: List<Mapping> {
    if every line in lines { is_usage_for(usage, mappings, line) } {
      are_notes_on(lines, mappings, result)
    }
  }

  var notes = List<Note>()
  for line in lines {
    note = judge(line, usage)
    if note.unused is not none or note.narrower is not none { notes.push(note) }
  }

  notes
}

fn judge(line: Declaration, usage: Usage) -> Note {
  claim result.line == line
  claim every mappings: List<Mapping> {
    if is_usage_for(usage, mappings, line) { is_right(result, mappings) }
  }

  runs = usage.used.set.gaps_in(line.pages, max_listed_runs)
  prove if runs.first() is some(run) {
    line.pages.has(run.first) and not usage.used.set.has(run.first)
  }

  count = line.pages.end - line.pages.first - usage.used.count_in(line.pages)
  needed = mode_allowing(
    line.mode.lets_domain_write and usage.domain_writes.meets(line.pages),
    line.mode.lets_partner_write and usage.partner_writes.meets(line.pages),
  )

  Note {
    line,
    unused: if runs.is_empty() { none } else { Unused { count, runs } },
    narrower: if usage.used.set.meets(line.pages) and needed != line.mode { needed } else { none },
  }
}
