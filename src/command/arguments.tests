// The help, and which command lines are accepted.
import server/scenarios { CommandResult, run_command, write_file }
import ../images { Image, write_bit }
import ../main { refused, with_files }
import ./fixtures { both_rings, pipeline, ring }

test "the help names both options and all four modes" with scenarios {
  stdout = """
    usage: dma-verify [options] IMAGE SHARES
    Checks that no physical page is reachable from two domains, unless both declare it as shared.
      IMAGE          the built remapping table
      SHARES         lines of DOMAIN PARTNER ADDRESS PAGES read-only|read-write|outbound|inbound
      --all          list every alias, and note the shares that allow more than is needed
      --domain NAME  list only what --all says of this domain
      -h, --help

    """

  with_files(ring(), "", () => { expect run_command("--help") == CommandResult { stdout } })
}

test "a request for help with any other argument is refused, so it isn't a pass" with scenarios {
  command =
    each("image shares -h", "--all -h", "--help --all", "--all image shares -h", "--domain dsp -h")
  with_files(ring(), "", () => {
    expect run_command(command) == refused("-h or --help has to be the only argument (see --help)")
  })
}

table Argument   | word: Str {
  image          | "image"
  shares         | "shares"
  short_help     | "-h"
  long_help      | "--help"
  repeated_help  | "-hh"
  help_command   | "help"
  end_of_options | "--"
  version        | "--version"
  completions    | "--completions"
}

test "with an alias in the table, only a lone request for help exits with 0" with scenarios {
  set_time_limit(120s)
  var arguments = List<Argument>()
  for _ in 0..each(0..=3) { arguments.push(each(Argument.all)) }

  with_files(ring(), "", () => {
    ran = run_command(arguments.map(argument => argument.word).join(" "))
    if arguments is [:short_help | :long_help | :repeated_help] {
      expect ran.exit_code == 0 and ran.stdout.starts_with("usage: ") and ran.stderr == ""
    } else if arguments is [:image, :shares]
        | [:end_of_options, :image, :shares]
        | [:image, :end_of_options, :shares]
        | [:image, :shares, :end_of_options] {
      expect ran.exit_code == 1 and ran.stdout.starts_with("alias: ")
    } else {
      expect ran.exit_code == 2 and ran.stdout == "" and ran.stderr != ""
    }
  })
}

test "after --, an option's name is a file's" with scenarios {
  var image = Image(["camera"], 40)
  image.map(0, 0, 0, :block_1g)
  image.map(0, 0x4_0000, 0, :block_1g, write_bit)
  with_files(ring(), "", () => {
    name = each("--all", "--domain")
    write_file(name, image.bytes())
    expect run_command("-- {name} shares")
      == CommandResult { stdout: "isolated: no page escapes its owner (1 domain, 2 mappings)\n" }
  })
}

test "--domain takes a name that starts with a dash" with scenarios {
  stdout = "escaping: 0 pages, in 0 aliases with -north\n"
  with_files(pipeline(["camera", "dsp", "network", "-north"]), "", () => {
    expect run_command(each("--domain -north image shares", "--domain=-north image shares"))
      == CommandResult { exit_code: 1, stdout }
  })
}

test "--domain needs a name, and can't be repeated as --all can" with scenarios {
  with_files(pipeline(), both_rings, () => {
    expect run_command("image shares --domain")
      == refused("--domain needs a value after it: NAME (see --help)")
    expect run_command("--domain image shares")
      == refused("too few arguments for IMAGE SHARES: expected 2 (see --help)")
    expect run_command("--domain camera --domain {each("dsp", "camera")} image shares")
      == refused("--domain was given twice (see --help)")
    expect run_command("--all --all image shares") == run_command("--all image shares")
  })
}
