// The report of --all.
import server/scenarios { CommandResult, run_command }
import ../images { Image, read_bit, write_bit }
import ../main { with_files }
import ./fixtures { one_way, ring }

test "--all prints only the last line if there's nothing to report" with scenarios {
  with_files(ring(), one_way, () => {
    expect run_command("--all image shares")
      == CommandResult { stdout: "isolated: no page escapes its owner (2 domains, 2 mappings)\n" }
  })
}

// The aliases.

test "--all lists every alias, whatever entries and device addresses it spans" with scenarios {
  var image = Image(["camera", "dsp", "net"], 40)
  image.map(0, 0, 0x4_0000, :block_1g)
  image.map(1, 0x200, 0x5_0000, :block_2m)
  image.map(1, 7, 0x5_0200)
  image.map(1, 3, 0x5_0201)
  image.map(2, 0, 1, :block_1g, read_bit)
  stdout = """
    alias: two domains reach the physical page at 0x40000000
      camera reads and writes it at device address 0x0, and doesn't share it with net
      net reads it at device address 0x3ffff000, and doesn't share it with camera
    alias: two domains reach the physical page at 0x50000000 (first of 514, through 0x50201fff)
      camera reads and writes it at device address 0x10000000, and doesn't share it with dsp
      dsp reads and writes it at device address 0x200000, and doesn't share it with camera
    escaping: 515 pages, in 2 aliases

    """

  with_files(image, "", () => {
    expect run_command("--all image shares") == CommandResult { exit_code: 1, stdout }
  })
}

test "--all starts another alias where a declared mode changes" with scenarios {
  var image = Image(["camera", "dsp"], 40)
  image.map(0, 0, 0x100, :block_1g)
  image.map(1, 0, 0x4_0000, :block_1g, read_bit)
  shares = """
    camera dsp 0x40010000 4 outbound
    dsp camera 0x40010000 2 inbound
    dsp camera 0x40020000 1 read-only
    dsp camera 0x40021000 2 read-only
    """

  stdout = """
    alias: two domains reach the physical page at 0x40000000 (first of 16, through 0x4000ffff)
      camera reads and writes it at device address 0x3ff00000, and doesn't share it with dsp
      dsp reads it at device address 0x0, and doesn't share it with camera
    alias: two domains reach the physical page at 0x40012000 (first of 2, through 0x40013fff)
      camera reads and writes it at device address 0x3ff12000, and shares it outbound with dsp
      dsp reads it at device address 0x12000, and doesn't share it with camera
    alias: two domains reach the physical page at 0x40014000 (first of 12, through 0x4001ffff)
      camera reads and writes it at device address 0x3ff14000, and doesn't share it with dsp
      dsp reads it at device address 0x14000, and doesn't share it with camera
    alias: two domains reach the physical page at 0x40020000 (first of 3, through 0x40022fff)
      camera reads and writes it at device address 0x3ff20000, and doesn't share it with dsp
      dsp reads it at device address 0x20000, and shares it read-only with camera
    alias: two domains reach the physical page at 0x40023000 (first of 221, through 0x400fffff)
      camera reads and writes it at device address 0x3ff23000, and doesn't share it with dsp
      dsp reads it at device address 0x23000, and doesn't share it with camera
    escaping: 254 pages, in 5 aliases

    """

  with_files(image, shares, () => {
    expect run_command("image --all shares") == CommandResult { exit_code: 1, stdout }
  })
}

test "--all prints the lowest address that can write, or else the lowest" with scenarios {
  var image = Image(["camera", "dsp"], 40)
  image.map(0, 1, 0x10, rights: read_bit)
  image.map(0, 2, 0x11, rights: read_bit)
  image.map(0, 3, 0x12, rights: read_bit)
  image.map(0, 4, 0x13, rights: read_bit)
  image.map(0, 5, 0x14)
  image.map(0, 6, 0x12, rights: write_bit)
  image.map(0, 7, 0x12)
  image.map(0, 8, 0x13, rights: write_bit)
  image.map(0, 9, 0x10, rights: read_bit)
  image.map(1, 0x4_0000, 0, :block_1g, read_bit)
  image.map(1, 0x8_0000, 0x10, :block_1g, read_bit)
  stdout = """
    alias: two domains reach the physical page at 0x10000 (first of 2, through 0x11fff)
      camera reads it at device address 0x1000, and doesn't share it with dsp
      dsp reads it at device address 0x40010000, and doesn't share it with camera
    alias: two domains reach the physical page at 0x12000 (first of 2, through 0x13fff)
      camera writes it at device address 0x6000, and doesn't share it with dsp
      dsp reads it at device address 0x40012000, and doesn't share it with camera
    alias: two domains reach the physical page at 0x14000
      camera reads and writes it at device address 0x5000, and doesn't share it with dsp
      dsp reads it at device address 0x40014000, and doesn't share it with camera
    escaping: 5 pages, in 3 aliases

    """

  with_files(image, "", () => {
    expect run_command("--all image shares") == CommandResult { exit_code: 1, stdout }
  })
}

test "--all sorts by the image's order, and counts a page once" with scenarios {
  var image = Image(["net", "dsp", "camera"], 31)
  image.map(0, 0, 0x4_0000, :block_1g, read_bit)
  image.map(1, 0x4_0000, 0x4_0000, :block_1g, read_bit)
  image.map(2, 0x200, 0x7_f000, :block_2m, read_bit)
  stdout = """
    alias: two domains reach the physical page at 0x40000000 (first of 262,144, through 0x7fffffff)
      net reads it at device address 0x0, and doesn't share it with dsp
      dsp reads it at device address 0x40000000, and doesn't share it with net
    alias: two domains reach the physical page at 0x7f000000 (first of 512, through 0x7f1fffff)
      net reads it at device address 0x3f000000, and doesn't share it with camera
      camera reads it at device address 0x200000, and doesn't share it with net
    alias: two domains reach the physical page at 0x7f000000 (first of 512, through 0x7f1fffff)
      dsp reads it at device address 0x7f000000, and doesn't share it with camera
      camera reads it at device address 0x200000, and doesn't share it with dsp
    escaping: 262,144 pages, in 3 aliases

    """

  with_files(image, "", () => {
    expect run_command("--all image shares") == CommandResult { exit_code: 1, stdout }
  })
}

test "--all gives a borrowed table the rights on each domain's own path" with scenarios {
  // Both top tables lead to one middle table, and the DSP's entry only allows reads.
  var image = Image(["camera", "dsp"], 40)
  image.map(0, 0x200, 0x1_0000, :block_2m)
  image.tables[1][1] = images.entry(2, read_bit)
  shares = "camera dsp 0x10000000 512 outbound\ndsp camera 0x10000000 511 read-write\n"
  stdout = """
    alias: two domains reach the physical page at 0x101ff000
      camera reads and writes it at device address 0x3ff000, and shares it outbound with dsp
      dsp reads it at device address 0x403ff000, and doesn't share it with camera
    too wide: line 2: inbound would do
    escaping: 1 page, in 1 alias

    """

  with_files(image, shares, () => {
    expect run_command("--all image shares") == CommandResult { exit_code: 1, stdout }
  })
}

// The notes.

test "--all notes unused pages and wide modes in a table that passes" with scenarios {
  var image = Image(["camera", "dsp", "net"], 40)
  image.map(0, 0, 2, :block_1g)
  image.map(1, 0, 0x4_0000, :block_1g, read_bit)
  image.map(2, 0, 0x10_0000, :block_1g)
  shares = """
    # the ring
    camera dsp 0x40000000 2 read-write

    dsp camera 0x40000000 4096 read-write
    dsp camera 0x40001000 1 outbound
    dsp camera 0x40000000 2 inbound
    net camera 0x100000000 1 read-write  # no longer mapped
    """

  stdout = """
    too wide: line 2: outbound would do
    unused: line 4: 4,094 of 4,096 pages, first 0x40002000
    too wide: line 4: inbound would do
    too wide: line 5: read-only would do
    unused: line 7: 1 of 1 page, first 0x100000000
    isolated: no page escapes its owner (3 domains, 3 mappings)

    """

  with_files(image, shares, () => {
    expect run_command("--all image shares") == CommandResult { stdout }
  })
}

test "--all prints its notes between the aliases and the last line" with scenarios {
  var image = Image(["camera", "dsp"], 40)
  image.map(0, 0, 0, :block_1g)
  image.map(1, 0, 0x10, rights: read_bit)
  image.map(1, 1, 0x11)
  image.map(1, 2, 0x13, rights: read_bit)
  shares = """
    camera dsp 0x10000 5 read-write
    dsp camera 0x10000 4 inbound
    dsp camera 0x13000 1 read-write
    """

  stdout = """
    alias: two domains reach the physical page at 0x11000
      camera reads and writes it at device address 0x11000, and shares it read-write with dsp
      dsp reads and writes it at device address 0x1000, and shares it inbound with camera
    unused: line 1: 2 of 5 pages, in separate runs
      1 page at 0x12000
      1 page at 0x14000
    unused: line 2: 1 of 4 pages, first 0x12000
    too wide: line 3: inbound would do
    escaping: 1 page, in 1 alias

    """

  with_files(image, shares, () => {
    expect run_command("image shares --all") == CommandResult { exit_code: 1, stdout }
  })
}

test "a note lists its unused pages if they're in separate runs" with scenarios {
  var image = Image(["a", "b"], 40)
  for domain in 0..2 {
    image.map(domain, 0, 1, rights: read_bit)
    image.map(domain, 1, 3, rights: read_bit)
  }

  stdout = """
    unused: line 1: 2 of 4 pages, in separate runs
      1 page at 0x0
      1 page at 0x2000
    unused: line 2: 1 of 3 pages, first 0x2000
    isolated: no page escapes its owner (2 domains, 4 mappings)

    """

  with_files(image, "a b 0x0 4 read-only\nb a 0x1000 3 read-only\n", () => {
    expect run_command("--all image shares") == CommandResult { stdout }
  })
}

test "a note lists eight runs, and counts the pages in the rest" with scenarios {
  var image = Image(["camera", "dsp"], 40)
  image.map(0, 0, 0, :block_1g)
  for at, page in [0x11, 0x13, 0x14, 0x16, 0x21, 0x23, 0x25, 0x31, 0x33, 0x35] {
    image.map(1, at, page, rights: read_bit)
  }

  shares = """
    camera dsp 0x10000 35 outbound  # eight runs
    camera dsp 0x10000 36 read-only  # eight runs, ending on a used page
    camera dsp 0x10000 37 read-write  # nine runs
    camera dsp 0x35000 1 outbound
    camera dsp 0x33000 1 outbound
    dsp camera 0x0 2000 inbound  # ten runs
    """

  next_seven = """
      1 page at 0x12000
      1 page at 0x15000
      10 pages at 0x17000
      1 page at 0x22000
      1 page at 0x24000
      11 pages at 0x26000
      1 page at 0x32000
    """

  stdout = """
    unused: line 1: 27 of 35 pages, in separate runs
      1 page at 0x10000
    {next_seven}
    unused: line 2: 27 of 36 pages, in separate runs
      1 page at 0x10000
    {next_seven}
    unused: line 3: 28 of 37 pages, in separate runs
      1 page at 0x10000
    {next_seven}
      and 1 more page
    too wide: line 3: outbound would do
    unused: line 6: 1,990 of 2,000 pages, in separate runs
      17 pages at 0x0
    {next_seven}
      and 1,947 more pages
    isolated: no page escapes its owner (2 domains, 11 mappings)

    """

  with_files(image, shares, () => {
    expect run_command("--all image shares") == CommandResult { stdout }
  })
}

test "a note's line number has no commas" with scenarios {
  stdout = """
    unused: line 1235: 1,000 of 1,000 pages, first 0x0
    isolated: no page escapes its owner (2 domains, 0 mappings)

    """

  with_files(Image(["camera", "dsp"]), "\r\n".repeat(1234) + "dsp camera 0x0 1000 inbound", () => {
    expect run_command("--all image shares") == CommandResult { stdout }
  })
}
