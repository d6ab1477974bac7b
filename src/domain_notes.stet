// Lemmas for --domain: a domain's notes can be worked out from a part of the lines and mappings.
part of notes

pub proof fn domain_gets_its_notes(
  domain: Domain,
  declarations: [Declaration],
  mappings: [Mapping],
  all: [Note],
  kept: [Mapping],
  found: [Note],
) {
  require are_in_line_order(declarations), has_all_overlapping(kept, domain, mappings)
  require are_notes_on(declarations, mappings, all), are_sorted(all)
  require are_notes_on(declarations.filter(line => line.concerns(domain)), kept, found),
    are_sorted(found)
  claim found == all.filter(note => note.line.concerns(domain))

  lines = declarations.filter(line => line.concerns(domain))
  wanted = all.filter(note => note.line.concerns(domain))
  prove are_in_line_order(lines)

  // Each list has the other's notes, since a line has one right note, and it's the same for both.
  prove every note in found { all.has(note) } by {
    line_is_judged_alike(domain, mappings, kept, note)
    has_each_needed_note(declarations, mappings, all, note)
  }

  prove every note in wanted { found.has(note) } by {
    line_is_judged_alike(domain, mappings, kept, note)
    has_each_needed_note(lines, kept, found, note)
  }

  sorted_notes_ascend(all)
  sorted_notes_ascend(found)
  same_members_sorted(found, wanted, (a, b) => a.line.line_number < b.line.line_number)
}

proof fn line_is_judged_alike(domain: Domain, mappings: [Mapping], kept: [Mapping], note: Note) {
  require has_all_overlapping(kept, domain, mappings), note.line.concerns(domain)
  claim is_right(note, kept) == is_right(note, mappings)

  line = note.line
  prove every page: Int { is_used(kept, line, page) == is_used(mappings, line, page) }
  prove every writer: Domain {
    writes_used_page(kept, line, writer) == writes_used_page(mappings, line, writer)
  }
}

proof fn has_each_needed_note(
  lines: [Declaration],
  mappings: [Mapping],
  notes: [Note],
  note: Note,
) {
  require are_notes_on(lines, mappings, notes), is_note_on(note, lines, mappings)
  claim notes.has(note)

  prove every other in notes {
    if other.line == note.line { other == note }
  } by {
    right_note_is_unique(mappings, note, other)
  }
}

proof fn right_note_is_unique(mappings: [Mapping], a: Note, b: Note) {
  require a.line == b.line, is_right(a, mappings), is_right(b, mappings)
  claim a == b

  if a.unused is some(x) and b.unused is some(y) {
    lowest_runs_agree(mappings, a.line, x.runs, y.runs, 8)
  }
}

// The two lists are the same as far as `count`.
proof fn lowest_runs_agree(
  mappings: [Mapping],
  line: Declaration,
  a: [PageRange],
  b: [PageRange],
  count: Int,
) {
  require are_lowest_unused_runs(a, mappings, line), are_lowest_unused_runs(b, mappings, line)
  require 0 <= count <= 8
  claim min(a.size, count) == min(b.size, count)
  claim every at in 0..min(a.size, count) { a[at] == b[at] }

  if count > 0 { lowest_runs_agree(mappings, line, a, b, count - 1) }
}

proof fn sorted_notes_ascend(notes: [Note]) {
  require are_sorted(notes), has_one_per_line(notes)
  claim notes.strictly_sorted((a, b) => a.line.line_number < b.line.line_number)
}
