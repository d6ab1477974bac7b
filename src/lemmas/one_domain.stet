// Why --domain gets just its part of --all, though it drops the mappings that don't overlap the
// domain's own, and the lines that don't concern it. The first lemma is the whole argument.
part of findings

import ../aliases {
  accesses_clash_where_mappings_do, are_aliases_with, has_no_repeats, is_asked_about, is_like,
  is_listed, is_whole_alias, lists_clashes_with, place,
}
import ../counterexamples { Counterexample }
import ../notes { are_lowest_unused_runs, has_one_per_line, is_note_on, is_right, is_used }
import ../pages { PageRange }
import ../reach { Reach, is_access }

proof fn domain_gets_its_part(
  domain: Domain,
  lines: [Declaration],
  mappings: [Mapping],
  kept: [Mapping],
  found: [Alias],
  noted: [Note],
) {
  require has_all_overlapping(kept, domain, mappings), are_aliases_with(domain, kept, lines, found)
  require are_notes_on(lines.filter(line => line.concerns(domain)), kept, noted),
    notes.are_sorted(noted)
  claim every all: Findings {
    if are_disjoint(mappings) and are_in_line_order(lines) and all.is_all_of(mappings, lines) {
      found == all.aliases.filter(alias => alias.concerns(domain))
        and noted == all.notes.filter(note => note.line.concerns(domain))
    }
  } by {
    domain_gets_its_aliases(domain, lines, mappings, all.aliases, kept, found)
    domain_gets_its_notes(domain, lines, mappings, all.notes, kept, noted)
  }
}

// Wherever this domain reaches a page in either, the two have the same accesses to it.
spec fn agree_around(domain: Domain, one: Reach, other: Reach) -> Bool {
  every each: Domain {
    every page: Page {
      if one.access(domain, page) is not none or other.access(domain, page) is not none {
        one.access(each, page) == other.access(each, page)
      }
    }
  }
}

proof fn overlapping_mappings_agree(
  domain: Domain,
  mappings: [Mapping],
  whole: Reach,
  kept: [Mapping],
  partial: Reach,
) {
  require are_disjoint(mappings), has_all_overlapping(kept, domain, mappings)
  require whole.is_of(mappings), partial.is_of(kept)
  claim agree_around(domain, whole, partial)

  prove every each: Domain {
    every page: Page {
      if reaches(mappings, domain, page) { whole.access(each, page) == partial.access(each, page) }
    }
  } by {
    prove reaches(mappings, each, page) == reaches(kept, each, page)
    if whole.access(each, page) is some(a) and partial.access(each, page) is some(b) {
      prove is_access(mappings, b, page)
    }
  }
}

// A domain's aliases among the mappings that overlap its own are its part of all the aliases.
proof fn domain_gets_its_aliases(
  domain: Domain,
  lines: [Declaration],
  mappings: [Mapping],
  all: [Alias],
  kept: [Mapping],
  found: [Alias],
) {
  require are_disjoint(mappings), has_all_overlapping(kept, domain, mappings)
  require are_aliases_in(mappings, lines, all), are_aliases_with(domain, kept, lines, found)
  claim found == all.filter(alias => alias.concerns(domain))

  wanted = all.filter(alias => alias.concerns(domain))
  prove every whole: Reach {
    every partial: Reach {
      if whole.is_of(mappings)
          and (every alias in all { is_whole_alias(whole, lines, alias) })
          and partial.is_of(kept)
          and lists_clashes_with(domain, partial, lines, found) {
        found == wanted
      }
    }
  } by {
    overlapping_mappings_agree(domain, mappings, whole, kept, partial)
    filter_has_aliases_with(domain, lines, mappings, whole, all)
    agreeing_reach_has_same_aliases(domain, lines, whole, partial, found)
    aliases_with_are_unique(domain, lines, whole, found, wanted)
  }
}

proof fn filter_has_aliases_with(
  domain: Domain,
  lines: [Declaration],
  mappings: [Mapping],
  reach: Reach,
  all: [Alias],
) {
  require are_aliases_in(mappings, lines, all), reach.is_of(mappings)
  require every alias in all { is_whole_alias(reach, lines, alias) }
  claim lists_clashes_with(domain, reach, lines, all.filter(alias => alias.concerns(domain)))

  accesses_clash_where_mappings_do(mappings, lines, reach)
  sorted_aliases_ascend(all)

  // The filter keeps whichever alias lists a page for one of the domain's pairs.
  prove every a: Domain {
    every b: Domain {
      every page: Page {
        if is_asked_about(domain, a, b) and is_listed(all, a, b, page) {
          is_listed(all.filter(alias => alias.concerns(domain)), a, b, page)
        }
      }
    }
  }
}

proof fn agreeing_reach_has_same_aliases(
  domain: Domain,
  lines: [Declaration],
  whole: Reach,
  partial: Reach,
  found: [Alias],
) {
  require agree_around(domain, whole, partial), lists_clashes_with(domain, partial, lines, found)
  claim lists_clashes_with(domain, whole, lines, found)

  prove every alias in found {
    every page: Int {
      is_like(whole, lines, alias.start, page) == is_like(partial, lines, alias.start, page)
    }
  }
}

proof fn aliases_with_are_unique(
  domain: Domain,
  lines: [Declaration],
  reach: Reach,
  a: [Alias],
  b: [Alias],
) {
  require lists_clashes_with(domain, reach, lines, a), lists_clashes_with(domain, reach, lines, b)
  claim a == b

  // They have the same aliases: each has those of the other.
  prove every alias in a { b.has(alias) } by {
    has_each_whole_alias(domain, lines, reach, b, alias)
  }

  // The other way round is alike.
  prove every alias in b { a.has(alias) } by {
    has_each_whole_alias(domain, lines, reach, a, alias)
  }

  // There's only one way to sort those.
  sorted_aliases_ascend(a)
  sorted_aliases_ascend(b)
  same_members_sorted(a, b, (x, y) => place(x) < place(y))
}

proof fn has_each_whole_alias(
  domain: Domain,
  lines: [Declaration],
  reach: Reach,
  aliases: [Alias],
  alias: Alias,
) {
  require lists_clashes_with(domain, reach, lines, aliases),
    alias.concerns(domain),
    is_whole_alias(reach, lines, alias)
  claim aliases.has(alias)

  Counterexample { page, first, second } = alias.start
  prove every other in aliases {
    if other.lists(first.domain, second.domain, page) { other == alias }
  } by {
    prove every each: Int {
      is_like(reach, lines, other.start, each) == is_like(reach, lines, alias.start, each)
    }
  }
}

proof fn sorted_aliases_ascend(found: [Alias]) {
  require aliases.are_sorted(found), has_no_repeats(found)
  claim found.strictly_sorted((x, y) => place(x) < place(y))
}

proof fn domain_gets_its_notes(
  domain: Domain,
  declarations: [Declaration],
  mappings: [Mapping],
  all: [Note],
  kept: [Mapping],
  found: [Note],
) {
  require are_in_line_order(declarations), has_all_overlapping(kept, domain, mappings)
  require are_notes_on(declarations, mappings, all), notes.are_sorted(all)
  require are_notes_on(declarations.filter(line => line.concerns(domain)), kept, found),
    notes.are_sorted(found)
  claim found == all.filter(note => note.line.concerns(domain))

  lines = declarations.filter(line => line.concerns(domain))
  wanted = all.filter(note => note.line.concerns(domain))
  prove are_in_line_order(lines)

  // Each list has the other's notes, since a line has one right note, and it's the same for both.
  prove every note in found { all.has(note) } by {
    line_is_judged_alike(domain, mappings, kept, note)
    has_each_needed_note(declarations, mappings, all, note)
  }

  // The other way round is alike.
  prove every note in wanted { found.has(note) } by {
    line_is_judged_alike(domain, mappings, kept, note)
    has_each_needed_note(lines, kept, found, note)
  }

  sorted_notes_ascend(all)
  sorted_notes_ascend(found)
  same_members_sorted(found, wanted, (a, b) => a.line.line_number < b.line.line_number)
}

proof fn line_is_judged_alike(domain: Domain, mappings: [Mapping], kept: [Mapping], note: Note) {
  require has_all_overlapping(kept, domain, mappings), note.line.concerns(domain)
  claim is_right(note, kept) == is_right(note, mappings)

  line = note.line
  prove every page: Int { is_used(kept, line, page) == is_used(mappings, line, page) }
}

proof fn has_each_needed_note(
  lines: [Declaration],
  mappings: [Mapping],
  notes: [Note],
  note: Note,
) {
  require are_notes_on(lines, mappings, notes), is_note_on(note, lines, mappings)
  claim notes.has(note)

  prove every other in notes {
    if other.line == note.line { other == note }
  } by {
    right_note_is_unique(mappings, note, other)
  }
}

proof fn right_note_is_unique(mappings: [Mapping], a: Note, b: Note) {
  require a.line == b.line, is_right(a, mappings), is_right(b, mappings)
  claim a == b

  if a.unused is some(x) and b.unused is some(y) {
    lowest_runs_agree(mappings, a.line, x.runs, y.runs, 8)
  }
}

// The two lists are the same as far as `count`.
proof fn lowest_runs_agree(
  mappings: [Mapping],
  line: Declaration,
  a: [PageRange],
  b: [PageRange],
  count: Int,
) {
  require are_lowest_unused_runs(a, mappings, line), are_lowest_unused_runs(b, mappings, line)
  require 0 <= count <= 8
  claim min(a.size, count) == min(b.size, count)
  claim every at in 0..min(a.size, count) { a[at] == b[at] }

  if count > 0 { lowest_runs_agree(mappings, line, a, b, count - 1) }
}

proof fn sorted_notes_ascend(found: [Note]) {
  require notes.are_sorted(found), has_one_per_line(found)
  claim found.strictly_sorted((a, b) => a.line.line_number < b.line.line_number)
}
