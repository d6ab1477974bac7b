// Which images, shares and names are refused, and which mistake is reported first.
import server/scenarios { CommandResult, run_command }
import ../images { Image }
import ../main { refused, with_files }
import ./fixtures { both_rings, instrument, one_way, pipeline, ring }

test "input that's missing or wrong is refused" with scenarios {
  with_files(instrument(), "\ncamera dsp 0xfffff000 2 read-only", () => {
    expect run_command("x shares") == refused(`"x": no such file or folder`)
    expect run_command("image x") == refused(`"x": no such file or folder`)
    expect run_command("shares image") == refused("shares: it isn't a remapping table image")
    expect run_command("image shares")
      == refused("shares: line 2: the pages run past the top of the physical space")
    expect run_command("image").exit_code == 2
  })
}

test "the refusal of an unknown mode names all four" with scenarios {
  with_files(ring(), "camera dsp 0x40000000 1 write-only", () => {
    expect run_command("image shares")
      == refused("shares: line 1: the mode has to be read-only, read-write, outbound or inbound")
  })
}

test "shares are held to the image's own physical space" with scenarios {
  var image = Image(["camera", "dsp"], 31)
  image.map(0, 0, 0, :block_1g)
  image.map(1, 0, 0x4_0000, :block_1g)
  with_files(
    image,
    "camera dsp 0x7ffff000 1 read-only\ndsp camera 0x7ffff000 2 read-only\n",
    () => {
      expect run_command("image shares")
        == refused("shares: line 2: the pages run past the top of the physical space")
    },
  )
}

test "--all refuses what's refused without it" with scenarios {
  shares = """
    camera dsp 0x50000000 1 outbound
    dsp usb 0x40000000 1 inbound
    """

  with_files(ring(), shares, () => {
    expect run_command("--all image shares")
      == refused("shares: line 2: the image has no such partner")
  })
}

test "--domain refuses bad input, whichever domain it's about" with scenarios {
  name = each("camera", "usb")
  with_files(pipeline(), both_rings + "network dsp 0x140000800 1 inbound\n", () => {
    expect run_command("--domain {name} image shares")
      == refused("shares: line 8: the address has to be a multiple of 0x1000")
    expect run_command("--domain {name} shares shares")
      == refused("shares: it isn't a remapping table image")
  })
}

test "a block past the top is reported ahead of a name that the image doesn't have" with scenarios {
  var image = Image(["camera"], 31)
  image.map(0, 0, 0x4_0001, :block_1g)
  with_files(image, "", () => {
    expect run_command("--domain usb image shares")
      == refused("image: in camera, entry 0 of table 0 runs past the top of the physical space")
  })
}

test "--domain refuses a name that isn't exactly a domain's" with scenarios {
  name = each("Camera", "cam", "cameras", "0", "--all", "-h")
  with_files(pipeline(), each(both_rings, ""), () => {
    expect run_command("--domain {name} image shares")
      == refused("image has no domain named {name}")
    expect run_command("--domain= image shares") == refused(`image has no domain named ""`)
  })
}

// Line breaks in the shares.

test "shares with CR LF are accepted" with scenarios {
  with_files(ring(), "# the mailbox\r\n" + one_way.replace("\n", "\r\n"), () => {
    expect run_command("image shares")
      == CommandResult { stdout: "isolated: no page escapes its owner (2 domains, 2 mappings)\n" }
  })
}

test "a comment may have other characters that aren't ASCII" with scenarios {
  with_files(ring(), one_way.replace_first("\n", "  # 50\u{a0}µs\t… Å\r\n"), () => {
    expect run_command("image shares")
      == CommandResult { stdout: "isolated: no page escapes its owner (2 domains, 2 mappings)\n" }
  })
}

test "shares with a bare carriage return are refused" with scenarios {
  shares = "# rings\r\n# the mailbox\rcamera dsp 0x40000000 1 read-write\r"
    + "dsp camera 0x40000000 1 read-write\r"
  with_files(ring(), shares, () => {
    expect run_command("image shares")
      == refused("shares: line 2: a carriage return has to be directly followed by a line feed")
  })
}

fn hidden_break(line_number: Int, name: Str) -> CommandResult {
  refused("shares: line {line_number}: {name} isn't allowed, since some editors end a line there")
}

test "shares in which a comment hides a declaration are refused" with scenarios {
  (character, name) = each(
    ("\u{b}", "U+000B"),
    ("\u{c}", "U+000C"),
    ("\u{85}", "U+0085"),
    ("\u{2028}", "U+2028"),
    ("\u{2029}", "U+2029"),
  )

  shares = "# rings\n" + one_way.replace_first("\n", "  # the mailbox ring{character}")
  with_files(ring(), shares, () => {
    expect run_command("{each("", "--all ", "--domain dsp ")}image shares") == hidden_break(2, name)
  })
}

test "the first hidden line break is reported, ahead of a mistake in a line" with scenarios {
  (shares, expected) = each(
    (one_way.replace("1 inbound", "one inbound") + "\u{c}\n# a\rb\n", hidden_break(3, "U+000C")),
    (one_way.replace("\n", "\r\n") + "# the end\u{85}\n# \u{b}\n", hidden_break(3, "U+0085")),
    ("camera usb 0x0 1 read-only\r\n# rings\u{b}\u{2029}\n# old\rnew\n", hidden_break(2, "U+000B")),
  )

  with_files(ring(), shares, () => { expect run_command("image shares") == expected })
}
