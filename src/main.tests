// These tests run the real main, with the real walker, on a simulated machine.
import server/scenarios { CommandResult, run_command, start_command, write_file }
import ./images { Image, read_bit, write_bit }
import ./trees
import ./walker { LoadError, Target, Translation }

// The camera has a 2 MiB block. The DSP reads one page of it, and has a page of its own.
fn instrument() -> Image {
  var image = Image(["camera", "dsp"])
  image.map(0, 0x200, 0x8_0000, :block_2m)
  image.map(1, 5, 0x8_0003, rights: read_bit)
  image.map(1, 6, 0x9_0000)
  image
}

fn with_files(image: Image, shares: Str, scene: fn()) {
  scenarios.run(main, autostart: false, () => {
    write_file("image", image.bytes())
    write_file("shares", shares)
    scene()
  })
}

const both_sides = "camera dsp 0x80003000 1 read-write\ndsp camera 0x80003000 1 read-write\n"

test "a table whose shared page both sides declare passes" with scenarios {
  with_files(instrument(), both_sides, () => {
    expect run_command("image shares")
      == CommandResult { stdout: "isolated: no page escapes its owner (2 domains, 3 mappings)\n" }
  })
}

test "a page that only one side declares is an alias" with scenarios {
  stdout = """
    alias: two domains reach the physical page at 0x80003000
      camera reads and writes it at device address 0x203000, and shares it read-write with dsp
      dsp reads it at device address 0x5000, and doesn't share it with camera

    """

  with_files(instrument(), "camera dsp 0x80003000 1 read-write", () => {
    expect run_command("image shares") == CommandResult { exit_code: 1, stdout }
  })
}

test "a write to the top page, shared read-only, is an alias" with scenarios {
  var image = Image(["a", "b"], 52)
  image.map(0, 0, (1 << 40) - 1, rights: read_bit)
  image.map(1, (1 << 27) - 1, (1 << 40) - 1, rights: write_bit)
  stdout = """
    alias: two domains reach the physical page at 0xffffffffff000
      a reads it at device address 0x0, and shares it read-only with b
      b writes it at device address 0x7ffffff000, and shares it read-write with a

    """

  with_files(image, "a b 0xffffffffff000 1 read-only\nb a 0xffffffffff000 1 read-write", () => {
    expect run_command("image shares") == CommandResult { exit_code: 1, stdout }
  })
}

// The camera's 1 GiB block ends with the page at 0x40000000, which starts the DSP's.
fn ring() -> Image {
  var image = Image(["camera", "dsp"])
  image.map(0, 0, 1, :block_1g)
  image.map(1, 0, 0x4_0000, :block_1g, read_bit)
  image
}

const one_way = "camera dsp 0x40000000 1 outbound\ndsp camera 0x40000000 1 inbound\n"

test "a ring with one writer and two readers passes" with scenarios {
  var image = Image(["camera", "dsp", "logger"])
  image.map(0, 0, 1, :block_1g)
  image.map(1, 0, 0x4_0000, :block_1g, read_bit)
  image.map(2, 0, 0x4_0000, rights: read_bit)
  shares = one_way + """
    camera logger 0x40000000 1 outbound
    logger camera 0x40000000 1 read-write
    dsp logger 0x40000000 1 read-only
    logger dsp 0x40000000 1 read-only
    """

  with_files(image, shares, () => {
    expect run_command("image shares")
      == CommandResult { stdout: "isolated: no page escapes its owner (3 domains, 3 mappings)\n" }
  })
}

test "a ring's reader is reported at the address where it can write" with scenarios {
  var image = ring()
  image.map(1, 0x4_0000, 0x4_0000, :block_1g)
  stdout = """
    alias: two domains reach the physical page at 0x40000000
      camera reads and writes it at device address 0x3ffff000, and shares it outbound with dsp
      dsp reads and writes it at device address 0x40000000, and shares it inbound with camera

    """

  with_files(image, one_way, () => {
    expect run_command("image shares") == CommandResult { exit_code: 1, stdout }
  })
}

test "neither may write a page that both declare outbound" with scenarios {
  stdout = """
    alias: two domains reach the physical page at 0x40000000
      camera reads and writes it at device address 0x3ffff000, and shares it outbound with dsp
      dsp reads it at device address 0x0, and shares it outbound with camera

    """

  with_files(ring(), one_way.replace("inbound", "outbound"), () => {
    expect run_command("image shares") == CommandResult { exit_code: 1, stdout }
  })
}

test "a counterexample names the modes that its page's declarations add up to" with scenarios {
  var image = Image(["camera", "dsp"])
  image.map(0, 0, 2, :block_1g)
  image.map(1, 0, 0x4_0000, :block_1g, write_bit)
  shares = """
    camera dsp 0x40000000 2 outbound
    camera dsp 0x40000000 2 inbound
    dsp camera 0x40000000 2 inbound
    dsp camera 0x40000000 1 outbound
    dsp camera 0x40000000 2 read-only
    """

  stdout = """
    alias: two domains reach the physical page at 0x40001000
      camera reads and writes it at device address 0x3ffff000, and shares it read-write with dsp
      dsp writes it at device address 0x1000, and shares it inbound with camera

    """

  with_files(image, shares, () => {
    expect run_command("image shares") == CommandResult { exit_code: 1, stdout }
  })
}

test "a counterexample gives the whole of the longest name" with scenarios {
  var image = Image(["spectrometer-front-end-adc-0", "dsp"])
  image.map(0, 0, 1, :block_1g, write_bit)
  image.map(1, 0, 0x4_0000, :block_1g, read_bit)
  stdout = """
    alias: two domains reach the physical page at 0x40000000
      spectrometer-front-end-adc-0 writes it at device address 0x3ffff000, and doesn't share it with dsp
      dsp reads it at device address 0x0, and doesn't share it with spectrometer-front-end-adc-0

    """

  with_files(image, "", () => {
    expect run_command("image shares") == CommandResult { exit_code: 1, stdout }
  })
}

fn refused(message: Str) -> CommandResult {
  CommandResult { exit_code: 2, stderr: "dma-verify: {message}\n" }
}

test "input that's missing or wrong is refused" with scenarios {
  with_files(instrument(), "\ncamera dsp 0xfffff000 2 read-only", () => {
    expect run_command("x shares") == refused(`"x": no such file or folder`)
    expect run_command("image x") == refused(`"x": no such file or folder`)
    expect run_command("shares image") == refused("shares: it isn't a remapping table image")
    expect run_command("image shares")
      == refused("shares: line 2: the pages run past the top of the physical space")
    expect run_command("image").exit_code == 2
    expect run_command("--help").stdout.contains("IMAGE SHARES")
  })
}

test "the help and the refusal of an unknown mode name all four modes" with scenarios {
  with_files(ring(), "camera dsp 0x40000000 1 write-only", () => {
    expect run_command("--help").stdout.contains("read-only|read-write|outbound|inbound")
    expect run_command("image shares")
      == refused("shares: line 1: the mode has to be read-only, read-write, outbound or inbound")
  })
}

test "a request for help after the files isn't a pass" with scenarios {
  with_files(ring(), "", () => {
    expect run_command("image shares -h")
      == refused("-h or --help has to be the only argument (see --help)")
  })
}

table Argument   | word: Str {
  image          | "image"
  shares         | "shares"
  short_help     | "-h"
  long_help      | "--help"
  repeated_help  | "-hh"
  help_command   | "help"
  end_of_options | "--"
  version        | "--version"
  completions    | "--completions"
}

test "with an alias in the table, only a lone request for help exits with 0" with scenarios {
  set_time_limit(120s)
  var arguments = List<Argument>()
  for _ in 0..each(0..=3) { arguments.push(each(Argument.all)) }

  with_files(ring(), "", () => {
    ran = run_command(arguments.map(argument => argument.word).join(" "))
    if arguments is [:short_help | :long_help | :repeated_help] {
      expect ran.exit_code == 0 and ran.stdout.starts_with("usage: ") and ran.stderr == ""
    } else if arguments is [:image, :shares]
        | [:end_of_options, :image, :shares]
        | [:image, :end_of_options, :shares]
        | [:image, :shares, :end_of_options] {
      expect ran.exit_code == 1 and ran.stdout.starts_with("alias: ")
    } else {
      expect ran.exit_code == 2 and ran.stdout == "" and ran.stderr != ""
    }
  })
}

test "shares with a bare carriage return are refused" with scenarios {
  shares = "# rings\r\n# the mailbox\rcamera dsp 0x40000000 1 read-write\r"
    + "dsp camera 0x40000000 1 read-write\r"
  with_files(ring(), shares, () => {
    expect run_command("image shares")
      == refused("shares: line 2: a carriage return has to be directly followed by a line feed")
  })
}

fn hidden_break(line_number: Int, name: Str) -> CommandResult {
  refused("shares: line {line_number}: {name} isn't allowed, since some editors end a line there")
}

test "shares in which a comment hides a declaration are refused" with scenarios {
  (character, name) = each(
    ("\u{b}", "U+000B"),
    ("\u{c}", "U+000C"),
    ("\u{85}", "U+0085"),
    ("\u{2028}", "U+2028"),
    ("\u{2029}", "U+2029"),
  )

  shares = "# rings\n" + one_way.replace_first("\n", "  # the mailbox ring{character}")
  with_files(ring(), shares, () => {
    expect run_command("{each("", "--all ", "--domain dsp ")}image shares") == hidden_break(2, name)
  })
}

test "the first hidden line break is reported, ahead of a mistake in a line" with scenarios {
  (shares, expected) = each(
    (one_way.replace("1 inbound", "one inbound") + "\u{c}\n# a\rb\n", hidden_break(3, "U+000C")),
    (one_way.replace("\n", "\r\n") + "# the end\u{85}\n# \u{b}\n", hidden_break(3, "U+0085")),
  )

  with_files(ring(), shares, () => { expect run_command("image shares") == expected })
}

test "a comment may have other characters that aren't ASCII" with scenarios {
  with_files(ring(), one_way.replace_first("\n", "  # 50\u{a0}µs\t… Å\r\n"), () => {
    expect run_command("image shares")
      == CommandResult { stdout: "isolated: no page escapes its owner (2 domains, 2 mappings)\n" }
  })
}

test "shares with CR LF are accepted" with scenarios {
  with_files(ring(), "# the mailbox\r\n" + one_way.replace("\n", "\r\n"), () => {
    expect run_command("image shares")
      == CommandResult { stdout: "isolated: no page escapes its owner (2 domains, 2 mappings)\n" }
  })
}

test "a walker with a bug gives no verdict" with scenarios {
  Table.translate.answer_next(Translation { target: none, page_count: 1 })
  Table.translate.answer_next(Translation { target: none, page_count: pages.device_pages })
  stderr = "dma-verify: the walker has a bug: its answer for camera's device address 0x1000 can't be right\n"
  with_files(instrument(), both_sides, () => {
    expect run_command("image shares") == CommandResult { exit_code: 3, stderr }
  })
}

test "a walker that runs out of memory gives no verdict, and doesn't blame the image"
    with scenarios {
  Table.load.answer_next(LoadError.out_of_memory)
  stderr = "dma-verify: the walker doesn't have enough memory to load image\n"
  with_files(instrument(), both_sides, () => {
    expect run_command("image shares") == CommandResult { exit_code: 3, stderr }
  })
}

test "a verdict that can't be written isn't a pass" with scenarios {
  with_files(instrument(), both_sides, () => {
    process = start_command("image shares")
    process.close_output()
    expect process.wait_for_exit(1m) == 3
  })
}

test "--all lists every alias, whatever entries and device addresses it spans" with scenarios {
  var image = Image(["camera", "dsp", "net"], 40)
  image.map(0, 0, 0x4_0000, :block_1g)
  image.map(1, 0x200, 0x5_0000, :block_2m)
  image.map(1, 7, 0x5_0200)
  image.map(1, 3, 0x5_0201)
  image.map(2, 0, 1, :block_1g, read_bit)
  stdout = """
    alias: two domains reach the physical page at 0x40000000
      camera reads and writes it at device address 0x0, and doesn't share it with net
      net reads it at device address 0x3ffff000, and doesn't share it with camera
    alias: two domains reach the physical page at 0x50000000 (first of 514, through 0x50201fff)
      camera reads and writes it at device address 0x10000000, and doesn't share it with dsp
      dsp reads and writes it at device address 0x200000, and doesn't share it with camera
    escaping: 515 pages, in 2 aliases

    """

  with_files(image, "", () => {
    expect run_command("--all image shares") == CommandResult { exit_code: 1, stdout }
  })
}

test "--all starts another alias where a declared mode changes" with scenarios {
  var image = Image(["camera", "dsp"], 40)
  image.map(0, 0, 0x100, :block_1g)
  image.map(1, 0, 0x4_0000, :block_1g, read_bit)
  shares = """
    camera dsp 0x40010000 4 outbound
    dsp camera 0x40010000 2 inbound
    dsp camera 0x40020000 1 read-only
    dsp camera 0x40021000 2 read-only
    """

  stdout = """
    alias: two domains reach the physical page at 0x40000000 (first of 16, through 0x4000ffff)
      camera reads and writes it at device address 0x3ff00000, and doesn't share it with dsp
      dsp reads it at device address 0x0, and doesn't share it with camera
    alias: two domains reach the physical page at 0x40012000 (first of 2, through 0x40013fff)
      camera reads and writes it at device address 0x3ff12000, and shares it outbound with dsp
      dsp reads it at device address 0x12000, and doesn't share it with camera
    alias: two domains reach the physical page at 0x40014000 (first of 12, through 0x4001ffff)
      camera reads and writes it at device address 0x3ff14000, and doesn't share it with dsp
      dsp reads it at device address 0x14000, and doesn't share it with camera
    alias: two domains reach the physical page at 0x40020000 (first of 3, through 0x40022fff)
      camera reads and writes it at device address 0x3ff20000, and doesn't share it with dsp
      dsp reads it at device address 0x20000, and shares it read-only with camera
    alias: two domains reach the physical page at 0x40023000 (first of 221, through 0x400fffff)
      camera reads and writes it at device address 0x3ff23000, and doesn't share it with dsp
      dsp reads it at device address 0x23000, and doesn't share it with camera
    escaping: 254 pages, in 5 aliases

    """

  with_files(image, shares, () => {
    expect run_command("image --all shares") == CommandResult { exit_code: 1, stdout }
  })
}

test "--all prints the lowest address that can write, or else the lowest" with scenarios {
  var image = Image(["camera", "dsp"], 40)
  image.map(0, 1, 0x10, rights: read_bit)
  image.map(0, 2, 0x11, rights: read_bit)
  image.map(0, 3, 0x12, rights: read_bit)
  image.map(0, 4, 0x13, rights: read_bit)
  image.map(0, 5, 0x14)
  image.map(0, 6, 0x12, rights: write_bit)
  image.map(0, 7, 0x12)
  image.map(0, 8, 0x13, rights: write_bit)
  image.map(0, 9, 0x10, rights: read_bit)
  image.map(1, 0x4_0000, 0, :block_1g, read_bit)
  image.map(1, 0x8_0000, 0x10, :block_1g, read_bit)
  stdout = """
    alias: two domains reach the physical page at 0x10000 (first of 2, through 0x11fff)
      camera reads it at device address 0x1000, and doesn't share it with dsp
      dsp reads it at device address 0x40010000, and doesn't share it with camera
    alias: two domains reach the physical page at 0x12000 (first of 2, through 0x13fff)
      camera writes it at device address 0x6000, and doesn't share it with dsp
      dsp reads it at device address 0x40012000, and doesn't share it with camera
    alias: two domains reach the physical page at 0x14000
      camera reads and writes it at device address 0x5000, and doesn't share it with dsp
      dsp reads it at device address 0x40014000, and doesn't share it with camera
    escaping: 5 pages, in 3 aliases

    """

  with_files(image, "", () => {
    expect run_command("--all image shares") == CommandResult { exit_code: 1, stdout }
  })
}

test "--all sorts by the image's order, and counts a page once" with scenarios {
  var image = Image(["net", "dsp", "camera"], 31)
  image.map(0, 0, 0x4_0000, :block_1g, read_bit)
  image.map(1, 0x4_0000, 0x4_0000, :block_1g, read_bit)
  image.map(2, 0x200, 0x7_f000, :block_2m, read_bit)
  stdout = """
    alias: two domains reach the physical page at 0x40000000 (first of 262,144, through 0x7fffffff)
      net reads it at device address 0x0, and doesn't share it with dsp
      dsp reads it at device address 0x40000000, and doesn't share it with net
    alias: two domains reach the physical page at 0x7f000000 (first of 512, through 0x7f1fffff)
      net reads it at device address 0x3f000000, and doesn't share it with camera
      camera reads it at device address 0x200000, and doesn't share it with net
    alias: two domains reach the physical page at 0x7f000000 (first of 512, through 0x7f1fffff)
      dsp reads it at device address 0x7f000000, and doesn't share it with camera
      camera reads it at device address 0x200000, and doesn't share it with dsp
    escaping: 262,144 pages, in 3 aliases

    """

  with_files(image, "", () => {
    expect run_command("--all image shares") == CommandResult { exit_code: 1, stdout }
  })
}

test "--all notes unused pages and wide modes in a table that passes" with scenarios {
  var image = Image(["camera", "dsp", "net"], 40)
  image.map(0, 0, 2, :block_1g)
  image.map(1, 0, 0x4_0000, :block_1g, read_bit)
  image.map(2, 0, 0x10_0000, :block_1g)
  shares = """
    # the ring
    camera dsp 0x40000000 2 read-write

    dsp camera 0x40000000 4096 read-write
    dsp camera 0x40001000 1 outbound
    dsp camera 0x40000000 2 inbound
    net camera 0x100000000 1 read-write  # no longer mapped
    """

  stdout = """
    too wide: line 2: outbound would do
    unused: line 4: 4,094 of 4,096 pages, first 0x40002000
    too wide: line 4: inbound would do
    too wide: line 5: read-only would do
    unused: line 7: 1 of 1 page, first 0x100000000
    isolated: no page escapes its owner (3 domains, 3 mappings)

    """

  with_files(image, shares, () => {
    expect run_command("--all image shares") == CommandResult { stdout }
  })
}

test "--all prints its notes between the aliases and the last line" with scenarios {
  var image = Image(["camera", "dsp"], 40)
  image.map(0, 0, 0, :block_1g)
  image.map(1, 0, 0x10, rights: read_bit)
  image.map(1, 1, 0x11)
  image.map(1, 2, 0x13, rights: read_bit)
  shares = """
    camera dsp 0x10000 5 read-write
    dsp camera 0x10000 4 inbound
    dsp camera 0x13000 1 read-write
    """

  stdout = """
    alias: two domains reach the physical page at 0x11000
      camera reads and writes it at device address 0x11000, and shares it read-write with dsp
      dsp reads and writes it at device address 0x1000, and shares it inbound with camera
    unused: line 1: 2 of 5 pages, in separate runs
      1 page at 0x12000
      1 page at 0x14000
    unused: line 2: 1 of 4 pages, first 0x12000
    too wide: line 3: inbound would do
    escaping: 1 page, in 1 alias

    """

  with_files(image, shares, () => {
    expect run_command("image shares --all") == CommandResult { exit_code: 1, stdout }
  })
}

test "a note lists its unused pages if they're in separate runs" with scenarios {
  var image = Image(["a", "b"], 40)
  for domain in 0..2 {
    image.map(domain, 0, 1, rights: read_bit)
    image.map(domain, 1, 3, rights: read_bit)
  }

  stdout = """
    unused: line 1: 2 of 4 pages, in separate runs
      1 page at 0x0
      1 page at 0x2000
    unused: line 2: 1 of 3 pages, first 0x2000
    isolated: no page escapes its owner (2 domains, 4 mappings)

    """

  with_files(image, "a b 0x0 4 read-only\nb a 0x1000 3 read-only\n", () => {
    expect run_command("--all image shares") == CommandResult { stdout }
  })
}

test "a note lists eight runs, and counts the pages in the rest" with scenarios {
  var image = Image(["camera", "dsp"], 40)
  image.map(0, 0, 0, :block_1g)
  for at, page in [0x11, 0x13, 0x14, 0x16, 0x21, 0x23, 0x25, 0x31, 0x33, 0x35] {
    image.map(1, at, page, rights: read_bit)
  }

  shares = """
    camera dsp 0x10000 35 outbound  # eight runs
    camera dsp 0x10000 36 read-only  # eight runs, ending on a used page
    camera dsp 0x10000 37 read-write  # nine runs
    camera dsp 0x35000 1 outbound
    camera dsp 0x33000 1 outbound
    dsp camera 0x0 2000 inbound  # ten runs
    """

  next_seven = """
      1 page at 0x12000
      1 page at 0x15000
      10 pages at 0x17000
      1 page at 0x22000
      1 page at 0x24000
      11 pages at 0x26000
      1 page at 0x32000
    """

  stdout = """
    unused: line 1: 27 of 35 pages, in separate runs
      1 page at 0x10000
    {next_seven}
    unused: line 2: 27 of 36 pages, in separate runs
      1 page at 0x10000
    {next_seven}
    unused: line 3: 28 of 37 pages, in separate runs
      1 page at 0x10000
    {next_seven}
      and 1 more page
    too wide: line 3: outbound would do
    unused: line 6: 1,990 of 2,000 pages, in separate runs
      17 pages at 0x0
    {next_seven}
      and 1,947 more pages
    isolated: no page escapes its owner (2 domains, 11 mappings)

    """

  with_files(image, shares, () => {
    expect run_command("--all image shares") == CommandResult { stdout }
  })
}

test "a note's line number has no commas" with scenarios {
  stdout = """
    unused: line 1235: 1,000 of 1,000 pages, first 0x0
    isolated: no page escapes its owner (2 domains, 0 mappings)

    """

  with_files(Image(["camera", "dsp"]), "\r\n".repeat(1234) + "dsp camera 0x0 1000 inbound", () => {
    expect run_command("--all image shares") == CommandResult { stdout }
  })
}

test "--all prints only the last line if there's nothing to report" with scenarios {
  var image = Image(["camera", "dsp"], 40)
  image.map(0, 0, 1, :block_1g)
  image.map(1, 0, 0x4_0000, :block_1g, read_bit)
  shares = """
    camera dsp 0x40000000 1 outbound
    dsp camera 0x40000000 1 inbound
    """

  stdout = """
    isolated: no page escapes its owner (2 domains, 2 mappings)

    """

  with_files(image, shares, () => {
    expect run_command("--all image shares") == CommandResult { stdout }
  })
}

test "--all refuses what's refused without it" with scenarios {
  var image = Image(["camera", "dsp"], 40)
  image.map(0, 0, 1, :block_1g)
  image.map(1, 0, 0x4_0000, :block_1g, read_bit)
  shares = """
    camera dsp 0x50000000 1 outbound
    dsp usb 0x40000000 1 inbound
    """

  with_files(image, shares, () => {
    expect run_command("--all image shares")
      == refused("shares: line 2: the image has no such partner")
  })
}

test "the help names --all, and isn't given along with it" with scenarios {
  with_files(ring(), "", () => {
    expect run_command("--help").stdout.contains("--all")
    expect run_command(each("--all -h", "--help --all", "--all image shares -h"))
      == refused("-h or --help has to be the only argument (see --help)")
  })
}

test "--all lists nothing if the walker doesn't confirm one of its addresses" with scenarios {
  // Both domains map their first two device pages, to two physical pages that are apart.
  answers =
    [5, 7].map(page => Translation { target: Target { page, rights: :read_only }, page_count: 1 })
  for _ in 0..2 {
    for answer in answers { Table.translate.answer_next(answer) }
    Table.translate.answer_next(Translation { target: none, page_count: pages.device_pages - 2 })
  }

  wrong = each(0..4)
  for at in 0..wrong { Table.translate.answer_next(answers[at / 2]) }
  Table.translate.answer_next(Translation { target: none, page_count: 1 })

  place = "{["camera", "dsp"][wrong % 2]}'s device address {["0x0", "0x1000"][wrong / 2]}"
  stderr = "dma-verify: the walker has a bug: its answer for {place} can't be right\n"
  with_files(ring(), "", () => {
    expect run_command("--all image shares") == CommandResult { exit_code: 3, stderr }
  })
}

test "--domain gives no verdict if the walker doesn't confirm the other domains' alias"
    with scenarios {
  // The first two domains map one page, and the third maps nothing.
  answer = Translation { target: Target { page: 5, rights: :read_only }, page_count: 1 }
  for _ in 0..2 {
    Table.translate.answer_next(answer)
    Table.translate.answer_next(Translation { target: none, page_count: pages.device_pages - 1 })
  }

  Table.translate.answer_next(Translation { target: none, page_count: pages.device_pages })
  Table.translate.answer_next(Translation { target: none, page_count: 1 })

  stderr =
    "dma-verify: the walker has a bug: its answer for camera's device address 0x0 can't be right\n"
  with_files(pipeline(), "", () => {
    expect run_command("--domain network image shares") == CommandResult { exit_code: 3, stderr }
  })
}

test "a report of --all that can't be written gives no verdict" with scenarios {
  with_files(ring(), each("", one_way), () => {
    process = start_command("--all image shares")
    process.close_output()
    expect process.wait_for_exit(1m) == 3
  })
}

// The camera's block ends with the DSP's first two pages, and the DSP's second block ends with the
// network's first page.
fn pipeline(names: [Str] = ["camera", "dsp", "network"]) -> Image {
  var image = Image(names, 40)
  image.map(0, 0, 2, :block_1g)
  image.map(1, 0, 0x4_0000, :block_1g, read_bit)
  image.map(1, 0x4_0000, 0x10_0001, :block_1g)
  image.map(2, 0, 0x14_0000, :block_1g, read_bit)
  image
}

fn pipeline_with_heater() -> Image {
  var image = pipeline(["camera", "dsp", "network", "heater"])
  image.map(3, 0, 0x20_0000, :block_1g)
  image
}

const both_rings = """
  # the frame ring
  camera dsp 0x40000000 4 read-write
  dsp camera 0x40000000 2 inbound

  # the packet ring
  dsp network 0x140000000 1 read-write
  network dsp 0x140000000 2 inbound

  """

test "--domain leaves out the other domains' aliases" with scenarios {
  stdout = """
    alias: two domains reach the physical page at 0x40000000 (first of 2, through 0x40001fff)
      camera reads and writes it at device address 0x3fffe000, and doesn't share it with dsp
      dsp reads it at device address 0x0, and doesn't share it with camera
    escaping: 2 pages, in 1 alias with camera

    """

  with_files(pipeline(), "", () => {
    expect run_command("--domain camera image shares") == CommandResult { exit_code: 1, stdout }
  })
}

test "--domain with --all keeps an alias's order and a note's line number" with scenarios {
  shares = "camera dsp 0x40000000 3 outbound\nnetwork dsp 0x140000000 1 read-write\n"
  stdout = """
    alias: two domains reach the physical page at 0x140000000
      dsp reads and writes it at device address 0x7ffff000, and doesn't share it with network
      network reads it at device address 0x0, and shares it read-write with dsp
    too wide: line 2: inbound would do
    escaping: 1 page, in 1 alias with network

    """

  with_files(pipeline(), shares, () => {
    expect run_command("image --all shares --domain network")
      == CommandResult { exit_code: 1, stdout }
  })
}

test "--domain counts each of its pages once" with scenarios {
  var image = Image(["camera", "dsp", "network"], 40)
  image.map(0, 0, 2, :block_1g)
  image.map(1, 0, 0x4_0000, :block_1g, read_bit)
  image.map(2, 0, 0x4_0001, :block_1g, read_bit)
  stdout = """
    alias: two domains reach the physical page at 0x40000000 (first of 2, through 0x40001fff)
      camera reads and writes it at device address 0x3fffe000, and doesn't share it with dsp
      dsp reads it at device address 0x0, and doesn't share it with camera
    alias: two domains reach the physical page at 0x40001000
      camera reads and writes it at device address 0x3ffff000, and doesn't share it with network
      network reads it at device address 0x0, and doesn't share it with camera
    escaping: 2 pages, in 2 aliases with camera

    """

  with_files(image, "", () => {
    expect run_command("image --domain camera shares") == CommandResult { exit_code: 1, stdout }
  })
}

test "--domain lists the notes on its own lines and on those that name it" with scenarios {
  stdout = """
    unused: line 2: 2 of 4 pages, first 0x40002000
    too wide: line 2: outbound would do
    too wide: line 6: outbound would do
    unused: line 7: 1 of 2 pages, first 0x140001000
    isolated: no page escapes its owner (3 domains, 4 mappings)

    """

  with_files(pipeline(), both_rings, () => {
    expect run_command("--domain dsp image shares") == CommandResult { stdout }
  })
}

test "--domain lists a note's separate runs too" with scenarios {
  var image = Image(["camera", "dsp", "network"], 40)
  image.map(0, 0, 0, :block_1g)
  image.map(1, 0, 0x600, :block_2m, read_bit)
  image.map(1, 0x200, 0x400, :block_2m, read_bit)
  image.map(2, 0, 0x11)
  shares = """
    camera network 0x10000 3 outbound
    camera dsp 0x0 4096 read-write
    dsp camera 0x400000 1024 inbound
    """

  stdout = """
    unused: line 2: 3,072 of 4,096 pages, in separate runs
      1,024 pages at 0x0
      2,048 pages at 0x800000
    too wide: line 2: outbound would do
    escaping: 0 pages, in 0 aliases with dsp

    """

  with_files(image, shares, () => {
    expect run_command("--domain dsp image shares") == CommandResult { exit_code: 1, stdout }
  })
}

test "--domain ends a pass with the whole table's counts" with scenarios {
  shares = both_rings + "camera heater 0x200000000 1 read-only\n"
  stdout = """
    unused: line 8: 1 of 1 page, first 0x200000000
    isolated: no page escapes its owner (4 domains, 5 mappings)

    """

  with_files(pipeline_with_heater(), shares, () => {
    expect run_command("--domain heater image shares") == CommandResult { stdout }
  })
}

test "--domain doesn't pass a table whose aliases are all between other domains" with scenarios {
  stdout = """
    unused: line 1: 1 of 1 page, first 0x200000000
    escaping: 0 pages, in 0 aliases with heater

    """

  with_files(pipeline_with_heater(), "camera heater 0x200000000 1 read-only", () => {
    expect run_command("--domain heater image shares") == CommandResult { exit_code: 1, stdout }
  })
}

test "--domain only asks the walker what the plain check does, and about its own aliases" (
  entries: trees.Entries,
) with scenarios {
  set_time_limit(120s)
  with_files(trees.image_of(entries), "", () => {
    plain = run_command("image shares")
    plain_queries = Table.translate.calls.size
    for name in ["a", "b", "c"] {
      earlier_queries = Table.translate.calls.size
      ran = run_command("--domain {name} image shares")
      expect ran.exit_code == plain.exit_code
      expect Table.translate.calls.size - earlier_queries
        <= plain_queries + 2 * ran.stdout.count("alias: ")
    }
  })
}

test "--domain refuses a name that isn't exactly a domain's" with scenarios {
  name = each("Camera", "cam", "cameras", "0", "--all", "-h")
  with_files(pipeline(), each(both_rings, ""), () => {
    expect run_command("--domain {name} image shares")
      == refused("image has no domain named {name}")
    expect run_command("--domain= image shares") == refused(`image has no domain named ""`)
  })
}

test "--domain takes a name that starts with a dash" with scenarios {
  stdout = "escaping: 0 pages, in 0 aliases with -north\n"
  with_files(pipeline(["camera", "dsp", "network", "-north"]), "", () => {
    expect run_command(each("--domain -north image shares", "--domain=-north image shares"))
      == CommandResult { exit_code: 1, stdout }
  })
}

test "--domain needs a name, and can't be repeated as --all can" with scenarios {
  with_files(pipeline(), both_rings, () => {
    expect run_command("image shares --domain")
      == refused("--domain needs a value after it: NAME (see --help)")
    expect run_command("--domain image shares")
      == refused("too few arguments for IMAGE SHARES: expected 2 (see --help)")
    expect run_command("--domain camera --domain {each("dsp", "camera")} image shares")
      == refused("--domain was given twice (see --help)")
    expect run_command("--all --all image shares") == run_command("--all image shares")
  })
}

test "--domain refuses bad input, whichever domain it's about" with scenarios {
  name = each("camera", "usb")
  with_files(pipeline(), both_rings + "network dsp 0x140000800 1 inbound\n", () => {
    expect run_command("--domain {name} image shares")
      == refused("shares: line 8: the address has to be a multiple of 0x1000")
    expect run_command("--domain {name} shares shares")
      == refused("shares: it isn't a remapping table image")
  })
}

test "the help names --domain, and isn't given along with it" with scenarios {
  with_files(ring(), "", () => {
    expect run_command("--help").stdout
      .contains("  --domain NAME  list only what --all says of this domain\n")
    expect run_command("--domain dsp -h")
      == refused("-h or --help has to be the only argument (see --help)")
  })
}
