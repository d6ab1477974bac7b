// The report of --domain.
import server/scenarios { CommandResult, run_command }
import ../images { Image, read_bit, write_bit }
import ../main { with_files }
import ../trees
import ../walker { Table }
import ./fixtures { both_rings, pipeline, pipeline_with_heater }

test "--domain leaves out the other domains' aliases" with scenarios {
  stdout = """
    alias: two domains reach the physical page at 0x40000000 (first of 2, through 0x40001fff)
      camera reads and writes it at device address 0x3fffe000, and doesn't share it with dsp
      dsp reads it at device address 0x0, and doesn't share it with camera
    escaping: 2 pages, in 1 alias with camera

    """

  with_files(pipeline(), "", () => {
    expect run_command("--domain camera image shares") == CommandResult { exit_code: 1, stdout }
  })
}

test "--domain with --all keeps an alias's order and a note's line number" with scenarios {
  shares = "camera dsp 0x40000000 3 outbound\nnetwork dsp 0x140000000 1 read-write\n"
  stdout = """
    alias: two domains reach the physical page at 0x140000000
      dsp reads and writes it at device address 0x7ffff000, and doesn't share it with network
      network reads it at device address 0x0, and shares it read-write with dsp
    too wide: line 2: inbound would do
    escaping: 1 page, in 1 alias with network

    """

  with_files(pipeline(), shares, () => {
    expect run_command("image --all shares --domain network")
      == CommandResult { exit_code: 1, stdout }
  })
}

test "--domain lists a pair that doesn't share a page, though both share it with a third"
    with scenarios {
  var image = Image(["camera", "dsp", "-north"], 40)
  image.map(0, 0, 1, :block_1g, read_bit)
  image.map(1, 0, 0x4_0000, :block_1g, read_bit)
  image.map(2, 0, 0x4_0000, rights: read_bit)
  shares = """
    camera dsp 0x40000000 1 read-only
    dsp camera 0x40000000 1 read-only
    dsp -north 0x40000000 1 read-only
    -north dsp 0x40000000 1 read-write
    """

  stdout = """
    alias: two domains reach the physical page at 0x40000000
      camera reads it at device address 0x3ffff000, and doesn't share it with -north
      -north reads it at device address 0x0, and doesn't share it with camera
    too wide: line 4: read-only would do
    escaping: 1 page, in 1 alias with -north

    """

  with_files(image, shares, () => {
    expect run_command("--domain=-north image shares") == CommandResult { exit_code: 1, stdout }
  })
}

test "--domain counts each of its pages once" with scenarios {
  var image = Image(["camera", "dsp", "network"], 40)
  image.map(0, 0, 2, :block_1g)
  image.map(1, 0, 0x4_0000, :block_1g, read_bit)
  image.map(2, 0, 0x4_0001, :block_1g, read_bit)
  stdout = """
    alias: two domains reach the physical page at 0x40000000 (first of 2, through 0x40001fff)
      camera reads and writes it at device address 0x3fffe000, and doesn't share it with dsp
      dsp reads it at device address 0x0, and doesn't share it with camera
    alias: two domains reach the physical page at 0x40001000
      camera reads and writes it at device address 0x3ffff000, and doesn't share it with network
      network reads it at device address 0x0, and doesn't share it with camera
    escaping: 2 pages, in 2 aliases with camera

    """

  with_files(image, "", () => {
    expect run_command("image --domain camera shares") == CommandResult { exit_code: 1, stdout }
  })
}

test "--domain lists the notes on its own lines and on those that name it" with scenarios {
  stdout = """
    unused: line 2: 2 of 4 pages, first 0x40002000
    too wide: line 2: outbound would do
    too wide: line 6: outbound would do
    unused: line 7: 1 of 2 pages, first 0x140001000
    isolated: no page escapes its owner (3 domains, 4 mappings)

    """

  with_files(pipeline(), both_rings, () => {
    expect run_command("--domain dsp image shares") == CommandResult { stdout }
  })
}

test "--domain lists a note's separate runs too" with scenarios {
  var image = Image(["camera", "dsp", "network"], 40)
  image.map(0, 0, 0, :block_1g)
  image.map(1, 0, 0x600, :block_2m, read_bit)
  image.map(1, 0x200, 0x400, :block_2m, read_bit)
  image.map(2, 0, 0x11)
  shares = """
    camera network 0x10000 3 outbound
    camera dsp 0x0 4096 read-write
    dsp camera 0x400000 1024 inbound
    """

  stdout = """
    unused: line 2: 3,072 of 4,096 pages, in separate runs
      1,024 pages at 0x0
      2,048 pages at 0x800000
    too wide: line 2: outbound would do
    escaping: 0 pages, in 0 aliases with dsp

    """

  with_files(image, shares, () => {
    expect run_command("--domain dsp image shares") == CommandResult { exit_code: 1, stdout }
  })
}

test "--domain ends a pass with the whole table's counts" with scenarios {
  shares = both_rings + "camera heater 0x200000000 1 read-only\n"
  stdout = """
    unused: line 8: 1 of 1 page, first 0x200000000
    isolated: no page escapes its owner (4 domains, 5 mappings)

    """

  with_files(pipeline_with_heater(), shares, () => {
    expect run_command("--domain heater image shares") == CommandResult { stdout }
  })
}

test "--domain doesn't pass a table whose aliases are all between other domains" with scenarios {
  stdout = """
    unused: line 1: 1 of 1 page, first 0x200000000
    escaping: 0 pages, in 0 aliases with heater

    """

  with_files(pipeline_with_heater(), "camera heater 0x200000000 1 read-only", () => {
    expect run_command("--domain heater image shares") == CommandResult { exit_code: 1, stdout }
  })
}

test "--domain leaves out the others' alias even on a page that the domain reaches" with scenarios {
  var image = Image(["camera", "dsp", "monitor"], 40)
  image.map(0, 0, 1, :block_1g)
  image.map(1, 0, 0x4_0000, :block_1g, write_bit)
  image.map(2, 0, 0x4_0000, rights: read_bit)
  shares = """
    monitor camera 0x40000000 1 inbound
    camera monitor 0x40000000 1 outbound
    monitor dsp 0x40000000 1 inbound
    dsp monitor 0x40000000 2 read-write
    camera dsp 0x40000000 4 read-only
    """

  stdout = """
    unused: line 4: 1 of 2 pages, first 0x40001000
    too wide: line 4: outbound would do
    escaping: 0 pages, in 0 aliases with monitor

    """

  with_files(image, shares, () => {
    expect run_command("--all --domain monitor --all image shares")
      == CommandResult { exit_code: 1, stdout }
  })
}

test "--domain only asks the walker what the plain check does, and about its own aliases" (
  entries: trees.Entries,
) with scenarios {
  set_time_limit(120s)
  with_files(trees.image_of(entries), "", () => {
    plain = run_command("image shares")
    plain_queries = Table.translate.calls.size
    for name in ["a", "b", "c"] {
      earlier_queries = Table.translate.calls.size
      ran = run_command("--domain {name} image shares")
      expect ran.exit_code == plain.exit_code
      expect Table.translate.calls.size - earlier_queries
        <= plain_queries + 2 * ran.stdout.count("alias: ")
    }
  })
}
