const names: List<Text> = ["camera", "dsp", "net"]
const top = 1 << 20

fn problem_in(line: Str) -> Problem? {
  _ = parse(line, names, top) catch e { return e.problem }
  none
}

test "lines are read in order, with their numbers, and without comments and blank lines" {
  text = "# rings\n\ncamera dsp 0x8000A000 4 read-write  # out\r\n \tnet\tcamera 0x0 1 read-only"
  expect parse(text, names, top) == [
    Declaration {
      line_number: 3,
      domain: 0,
      partner: 1,
      pages: PageRange { first: 0x8000a, end: 0x8000e },
      mode: :read_write,
    },
    Declaration {
      line_number: 4,
      domain: 2,
      partner: 0,
      pages: PageRange { first: 0, end: 1 },
      mode: :read_only,
    },
  ]

  expect parse("", names, top).is_empty()
}

test "a mistake is reported with its line" {
  expect parse("# one\n\ncamera dsp\n", names, top) fails BadLine {
    line_number: 3,
    problem: :mistake(:bad_shape),
  }
}

test problem_in {
  "camera dsp 0x1000 1"               => :mistake(:bad_shape)
  "camera dsp 0x1000 1 read-only too" => :mistake(:bad_shape)
  "Camera dsp 0x1000 1 read-only"     => :mistake(:unknown_domain)
  "camera gpu 0x1000 1 read-only"     => :mistake(:unknown_partner)
  "dsp dsp 0x1000 1 read-only"        => :mistake(:own_partner)
  "camera dsp 4096 1 read-only"       => :mistake(:bad_address)
  "camera dsp 0x 1 read-only"         => :mistake(:bad_address)
  "camera dsp 0x-1000 1 read-only"    => :mistake(:bad_address)
  "camera dsp 0x1800 1 read-only"     => :mistake(:unaligned)
  "camera dsp 0x1000 0 read-only"     => :mistake(:bad_count)
  "camera dsp 0x1000 -1 read-only"    => :mistake(:bad_count)
  "camera dsp 0x1000 0x10 read-only"  => :mistake(:bad_count)
  "camera dsp 0x1000 1 rw"            => :mistake(:bad_mode)
  "camera dsp 0x1000 1 Outbound"      => :mistake(:bad_mode)
}

test "a range may end at the top of the physical space, but not past it" {
  expect problem_in("camera dsp {each("0xfffff000 1", "0x0 1048576")} read-only") is none

  range = each(
    "0xfffff000 2",
    "0x100000000 1",
    "0x7ffffffffffff000 1",
    "0xfffffffffffff000 2",
    "0x1000 9223372036854775807",
    "0x1000 18446744073709551617",
  )

  expect problem_in("camera dsp {range} read-only") == :mistake(:past_top)
}

test "a declaration that's written out reads back" (first: u16, extra: u16, mode: Mode) {
  line = "net dsp 0x{(Int(first) * 4096).hex(1)} {Int(extra) + 1} {mode.word}"
  range = PageRange { first, end: Int(first) + extra + 1 }
  expect parse(line, names, top)
    == [Declaration { line_number: 1, domain: 2, partner: 1, pages: range, mode }]
}

table Ending          | text: Str  | is_allowed: Bool {
  lf                  | "\n"       | true
  cr_lf               | "\r\n"     | true
  cr                  | "\r"       | false
  cr_cr_lf            | "\r\r\n"   | false
  cr_space            | "\r \n"    | false
  vertical_tab        | "\u{b}"    | false
  form_feed           | "\u{c}"    | false
  next_line           | "\u{85}"   | false
  line_separator      | "\u{2028}" | false
  paragraph_separator | "\u{2029}" | false
}

// A line as the file's author sees it.
data WrittenLine { mode: Mode?, has_comment: Bool, ending: Ending }

test "every declaration is read, or the first bad line end is refused" (lines: List<WrittenLine>) {
  var text = ""
  for line in lines {
    if line.mode is some(mode) { text.add("camera dsp 0x0 1 {mode.word}") }
    text.add(if line.has_comment { "# note" } else { " " })
    text.add(line.ending.text)
  }

  if lines.find_where(line => not line.ending.is_allowed) is some(at) {
    expect parse(text, names, top) fails BadLine { line_number: at + 1, .. }
  } else {
    expect parse(text, names, top).map(each => each.mode) == lines.filter_map(line => line.mode)
  }
}

test "a bare carriage return is refused anywhere, ahead of any other mistake" {
  line = each("\r", "# note\r", "# a\rb\n", "camera\rdsp 0x0 1 read-only\n", "\r\r\n")
  expect parse("{each("", "camera dsp")}\r\n\n{line}", names, top) fails BadLine {
    line_number: 3,
    problem: :stray_break(:bare_return),
  }
}

fn expect_only_line_breaks_refused(character: Char) {
  if character is '\n' | '\r' { return }

  comment = "# a{character}b\n"
  if Int(character) is 0xb | 0xc | 0x85 | 0x2028 | 0x2029 {
    expect parse("camera dsp\n{comment}", names, top) fails BadLine { line_number: 2, .. }
    expect problem_in(comment) is some(problem)
      and "{problem.message()}".starts_with("U+{Int(character).hex(4).upper_ascii()} ")
  } else {
    expect parse(comment, names, top).is_empty()
  }
}

test "a comment may have any character but a line break, which is named" (character: Char) {
  expect_only_line_breaks_refused(character)
}

test "no character is taken for a line break because some of its bytes are one's" {
  for code in 0..0x3100 {
    expect_only_line_breaks_refused(Char.of(u32(code)) else panic("it's below the surrogates"))
  }
}
