// dma-verify [--all] [--domain NAME] IMAGE SHARES
//
// Exits with 0 if the table is isolated, 1 for an alias, 2 for input that's refused, and 3 if it
// couldn't give a verdict.
must be proved

import cli
import io
import system
import tasks { Exit }
import ./declarations { are_declarations_of }
import ./findings { Findings }
import ./pages { Domain, Page }
import ./report
import ./shares { Shares }
import ./survey { WalkerFault }
import ./verifier
import ./walker { Table }

// Checks that no physical page is reachable from two domains, unless both declare it as shared.
data Options {
  image: cli.File,  // the built remapping table
  shares: cli.File,  // lines of DOMAIN PARTNER ADDRESS PAGES read-only|read-write|outbound|inbound
  all: Bool,  // list every alias, and note the shares that allow more than is needed
  domain: cli.AnyText?,  // list only what --all says of this domain
}

Options is cli.Cli {
  image as "IMAGE", shares as "SHARES", domain as "--domain NAME"
}

type Failure = bad_input(LogLine) | no_verdict(LogLine)

fn load_table(file: cli.File) -> Table {
  image = io.read(file.path()) catch e { fail Failure.bad_input("{e}") }
  Table.load(image) catch e {
    match e {
      :bad_image(reason) => fail Failure.bad_input("{file}: {system.unquoted_line(reason)}")
      :out_of_memory =>
        fail Failure.no_verdict("the walker doesn't have enough memory to load {file}")
    }
  }
}

fn load_shares(file: cli.File, names: [Text], top: Page) -> Shares {
  text = io.read_text(file.path()) catch e { fail Failure.bad_input("{e}") }
  declared = declarations.parse(text, names, top) catch e {
    fail Failure.bad_input("{file}: line {e.line_number}: {e.problem.message()}")
  }

  Shares(declared)
}

// It's the domain whose name the command line gives, or none if that gives no name.
spec fn is_chosen(domain: Domain?, options: Options, names: [Text]) -> Bool {
  match options.domain {
    none => domain is none
    some(name) => domain is some(at) and at < names.size and names[at] == name.text()
  }
}

fn chosen_domain(options: Options, names: [Text]) -> Domain? {
  claim fails == (options.domain is some(name) and not names.has(name.text()))
  claim if succeeds { is_chosen(result, options, names) }

  name = (try options.domain).text()
  Domain(names.find(name) else fail Failure.bad_input("{options.image} has no domain named {name}"))
}

fn blame_walker(fault: WalkerFault, names: [Text]) -> Failure {
  place = "{names[fault.domain]}'s device address {report.address(fault.device_page)}"
  :no_verdict("the walker has a bug: its answer for {system.unquoted_line(place)} can't be right")
}

fn blame_output(e: io.Error) -> Failure { :no_verdict("the verdict couldn't be written: {e}") }

// The list can be far larger than the table, so it's written a batch at a time. `io.with_stdout`
// would do that too, but it exits with 141 on a closed pipe.
fn print_findings(found: Findings, names: [Text], shares: Shares) {
  claim if succeeds {
    io.printed() is some(words) and report.shows(words, found, names, shares)
  }

  for batch in found.aliases.chunks(1000) {
    invariant io.printed() is some(words)
      and words + report.listing(_rest.remaining().flat_map(each => each), names, shares)
        == report.listing(found.aliases, names, shares)

    io.write_stdout(report.aliases_text(batch, names, shares))
  }

  for batch in found.notes.chunks(1000) {
    invariant io.printed() is some(words)
      and words + report.notes_listing(_rest.remaining().flat_map(each => each))
        == report.listing(found.aliases, names, shares) + report.notes_listing(found.notes)

    io.write_stdout(report.notes_text(batch))
  }

  io.write_stdout(report.last_line(found, names, shares))
}

spec fn has_passed() -> Bool {
  verifier.verify returned :isolated(_)
    or any verifier.audit returned found { found.verdict.passes() }
}

spec fn has_found_alias() -> Bool {
  verifier.verify returned :aliased(_)
    or any verifier.audit returned found { not found.verdict.passes() }
}

spec fn were_read_from(file: cli.File, shares: Shares) -> Bool {
  any io.read_text(path, _) returned text {
    path == file.path()
      and any Table.domain_names returned names {
        are_declarations_of(text.lines(), names, shares.declarations)
      }
  }
}

fn check_files(options: Options) -> u8 {
  // A firmware build goes by the exit code, which is 0 just when the verifier passed the table.
  claim if succeeds { (result == 0) == has_passed() }

  // What's printed is the verifier's one verdict, with the table's names for the domains.
  claim verifier.verify.calls.size + verifier.audit.calls.size <= 1
  claim if succeeds and not options.all and options.domain is none {
    io.printed() is some(words) and any verifier.verify(_, shares) returned verdict {
      any Table.domain_names returned names {
        report.tells(words, verdict, names, shares.declarations)
      }
    }
  }

  claim if succeeds and (options.all or options.domain is not none) {
    io.printed() is some(words) and any verifier.audit(_, shares, _) returned found {
      any Table.domain_names returned names {
        is_chosen(found.domain, options, names) and report.shows(words, found, names, shares)
      }
    }
  }

  // The walker only ever has one table, which is the image file's.
  claim Table.load.calls.size <= 1
  claim before Table.load(image) {
    any io.read(path, _) returned contents { path == options.image.path() and contents == image }
  }

  // The check is given the declarations of the shares file, about that table's domains.
  claim before verifier.verify(_, shares) { were_read_from(options.shares, shares) }
  claim before verifier.audit(_, shares, _) { were_read_from(options.shares, shares) }

  // The shares can only be refused for what that file says about those domains.
  claim before declarations.parse(text, names, _) {
    (any io.read_text(path, _) returned contents {
      path == options.shares.path() and contents == text
    }) and (any Table.domain_names returned given { given == names })
  }

  // Declarations are held to this table's own physical space.
  claim before declarations.parse(_, _, top) {
    any Table.physical_pages returned size { size == top }
  }

  table = load_table(options.image)
  names = table.domain_names()
  shares = load_shares(options.shares, names, table.physical_pages())
  domain = chosen_domain(options, names)
  if options.all or domain is not none {
    found = verifier.audit(table, shares, domain) catch e { fail blame_walker(e, names) }
    print_findings(found, names, shares) catch e { fail blame_output(e) }
    return if found.verdict.passes() { 0 } else { 1 }
  }

  verdict = verifier.verify(table, shares) catch e { fail blame_walker(e, names) }
  io.write_stdout(report.text(verdict, names, shares)) catch e { fail blame_output(e) }
  if verdict.passes() { 0 } else { 1 }
}

// The command line has one argument, which asks for help. So it names no files.
spec fn only_asks_for_help() -> Bool {
  (any cli.read<Options>(_, _, _, _, _) failed e { e.reason is :help })
    and last Env.args returned [_]
}

// The command line gives a name that isn't among the walker's.
spec fn asks_for_unknown_domain() -> Bool {
  Table.domain_names returned _ and any cli.read<Options>(_, _, _, _, _) returned options {
    options.domain is some(name)
      and every Table.domain_names returned names { not names.has(name.text()) }
  }
}

fn main() -> u8 {
  // The files are those that the command line names.
  claim before check_files(options) {
    any cli.read<Options>(_, _, _, _, _) returned given { given == options }
  }

  // The claims below are about what main returns, so nothing else may end the program.
  claim Exit.quit never called

  // Each exit code has just the causes that README.md gives it.
  claim result <= 3
  claim if result == 0 { has_passed() or only_asks_for_help() }
  claim if result == 1 { has_found_alias() }
  claim (result == 2)
    == ((cli.read failed _ and not only_asks_for_help())
      or io.read failed _
      or Table.load failed :bad_image(_)
      or io.read_text failed _
      or declarations.parse failed _
      or asks_for_unknown_domain())
  claim (result == 3)
    == (Table.load failed :out_of_memory
      or verifier.verify failed _
      or verifier.audit failed _
      or io.write_stdout failed _)

  // Input that's refused gets no part of a report.
  claim if result == 2 { io.write_stdout never called }

  options = cli.read<Options>("dma-verify", reject_repeats: true, prints_help: false) catch e {
    // The help exits with 0, which a build that named its files would take for a pass.
    if e.reason is :help and Env.args().size != 1 {
      return cli.report(cli.invalid("dma-verify", "-h or --help has to be the only argument"))
    }

    return cli.report(e)
  }

  check_files(options) catch failure {
    match failure {
      :bad_input(message) => io.report(2, "dma-verify: {message}")
      :no_verdict(message) => io.report(3, "dma-verify: {message}")
    }
  }
}
