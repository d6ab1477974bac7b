// Runs the real main, with the real walker, on a simulated machine. The plain check's tests are
// here, and the command's other tests are in command/, by subject.
import server/scenarios { CommandResult, run_command, write_file }
import ./command/fixtures { both_sides, instrument, one_way, ring }
import ./images { Image, read_bit, write_bit }

pub fn with_files(image: Image, shares: Str, scene: fn()) {
  scenarios.run(main, autostart: false, () => {
    write_file("image", image.bytes())
    write_file("shares", shares)
    scene()
  })
}

pub fn refused(message: Str) -> CommandResult {
  CommandResult { exit_code: 2, stderr: "dma-verify: {message}\n" }
}

test "a table whose shared page both sides declare passes" with scenarios {
  with_files(instrument(), both_sides, () => {
    expect run_command("image shares")
      == CommandResult { stdout: "isolated: no page escapes its owner (2 domains, 3 mappings)\n" }
  })
}

test "a page that only one side declares is an alias" with scenarios {
  stdout = """
    alias: two domains reach the physical page at 0x80003000
      camera reads and writes it at device address 0x203000, and shares it read-write with dsp
      dsp reads it at device address 0x5000, and doesn't share it with camera

    """

  with_files(instrument(), "camera dsp 0x80003000 1 read-write", () => {
    expect run_command("image shares") == CommandResult { exit_code: 1, stdout }
  })
}

test "a write to the top page, shared read-only, is an alias" with scenarios {
  var image = Image(["a", "b"], 52)
  image.map(0, 0, (1 << 40) - 1, rights: read_bit)
  image.map(1, (1 << 27) - 1, (1 << 40) - 1, rights: write_bit)
  stdout = """
    alias: two domains reach the physical page at 0xffffffffff000
      a reads it at device address 0x0, and shares it read-only with b
      b writes it at device address 0x7ffffff000, and shares it read-write with a

    """

  with_files(image, "a b 0xffffffffff000 1 read-only\nb a 0xffffffffff000 1 read-write", () => {
    expect run_command("image shares") == CommandResult { exit_code: 1, stdout }
  })
}

test "a ring with one writer and two readers passes" with scenarios {
  var image = ring(["camera", "dsp", "logger"])
  image.map(2, 0, 0x4_0000, rights: read_bit)
  shares = one_way + """
    camera logger 0x40000000 1 outbound
    logger camera 0x40000000 1 read-write
    dsp logger 0x40000000 1 read-only
    logger dsp 0x40000000 1 read-only
    """

  with_files(image, shares, () => {
    expect run_command("image shares")
      == CommandResult { stdout: "isolated: no page escapes its owner (3 domains, 3 mappings)\n" }
  })
}

test "a ring's reader is reported at the address where it can write" with scenarios {
  var image = ring()
  image.map(1, 0x4_0000, 0x4_0000, :block_1g)
  stdout = """
    alias: two domains reach the physical page at 0x40000000
      camera reads and writes it at device address 0x3ffff000, and shares it outbound with dsp
      dsp reads and writes it at device address 0x40000000, and shares it inbound with camera

    """

  with_files(image, one_way, () => {
    expect run_command("image shares") == CommandResult { exit_code: 1, stdout }
  })
}

test "neither may write a page that both declare outbound" with scenarios {
  stdout = """
    alias: two domains reach the physical page at 0x40000000
      camera reads and writes it at device address 0x3ffff000, and shares it outbound with dsp
      dsp reads it at device address 0x0, and shares it outbound with camera

    """

  with_files(ring(), one_way.replace("inbound", "outbound"), () => {
    expect run_command("image shares") == CommandResult { exit_code: 1, stdout }
  })
}

test "a counterexample names the modes that its page's declarations add up to" with scenarios {
  var image = Image(["camera", "dsp"])
  image.map(0, 0, 2, :block_1g)
  image.map(1, 0, 0x4_0000, :block_1g, write_bit)
  shares = """
    camera dsp 0x40000000 2 outbound
    camera dsp 0x40000000 2 inbound
    dsp camera 0x40000000 2 inbound
    dsp camera 0x40000000 1 outbound
    dsp camera 0x40000000 2 read-only
    """

  stdout = """
    alias: two domains reach the physical page at 0x40001000
      camera reads and writes it at device address 0x3ffff000, and shares it read-write with dsp
      dsp writes it at device address 0x1000, and shares it inbound with camera

    """

  with_files(image, shares, () => {
    expect run_command("image shares") == CommandResult { exit_code: 1, stdout }
  })
}

test "a counterexample gives the whole of the longest name" with scenarios {
  var image = Image(["spectrometer-front-end-adc-0", "dsp"])
  image.map(0, 0, 1, :block_1g, write_bit)
  image.map(1, 0, 0x4_0000, :block_1g, read_bit)
  stdout = """
    alias: two domains reach the physical page at 0x40000000
      spectrometer-front-end-adc-0 writes it at device address 0x3ffff000, and doesn't share it with dsp
      dsp reads it at device address 0x0, and doesn't share it with spectrometer-front-end-adc-0

    """

  with_files(image, "", () => {
    expect run_command("image shares") == CommandResult { exit_code: 1, stdout }
  })
}
