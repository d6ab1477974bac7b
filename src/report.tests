import ./by_page
import ./pages { Mapping }
import ./samples { declared, mapped }

// A domain reaches the pages below 32 whose bits are set.
fn mappings_from(domain: Domain, bits: u32) -> List<Mapping> {
  reached = List.filled_by(32, page => page).filter(page => ((bits >> page) & 1) == 1)
  reached.map(page => mapped(domain, page, page, page + 1, :read_only))
}

// What a reader takes from a note's words: the pages to drop, and how many more it counts.
fn read_back(words: Str) -> (List<Int>, Int) {
  var shown = List<Int>(), more = 0
  for line in words.lines() {
    match line.words().list() {
      ["unused:", _, _, count, _, _, _, "first", start] | [count, _, "at", start] => {
        first = (start[2..].parse_digits(16) else panic("it's an address")) / page_bytes
        shown.append(List.filled_by(count.to_int() else panic("it's a count"), at => first + at))
      }
      ["and", count, "more", _] => more = count.to_int() else panic("it's a count")
      else => {}
    }
  }

  (shown, more)
}

type Edge = Int where 0 <= it < 8

test "a note's words show the unused pages of eight runs, and count the rest" (
  bits: u32,
  partner_lacks: u32,
  first: Edge,
  cut: Edge,
) {
  // Drawn bits are often alike, so the second choice makes many runs of them.
  mappings = mappings_from(0, bits ^ each(0, 0x5555_5555)) + mappings_from(1, ~partner_lacks)
  line = declared(0, 1, first, 36 - cut, :read_only)
  used = by_page.used_pages(mappings, line)

  var expected = List<Int>(), more = 0, run_count = 0
  for page in line.pages.first..line.pages.end {
    if used.has(page) { continue }
    if page == line.pages.first or used.has(page - 1) { run_count += 1 }
    if run_count <= 8 { expected.push(page) } else { more += 1 }
  }

  expect read_back(notes_text(notes.list([line], mappings))) == (expected, more)
}
