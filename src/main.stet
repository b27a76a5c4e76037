// shelves [--top N] [--skip LINK]... [--skip-from FILE]... [--print0] LIBRARY
import cli
import io
import ./analysis { Analysis, analyze }
import ./library { Library }
import ./link_graph { top }
import ./meaning { is_endless }
import ./report { plan_paths, report }
import ./scan { scan }
import ./skips { BadSkip, find_links, read_names }
import ./wording { escaped }

// Works out how large a library becomes when an export follows its symbolic links.
data Options {
  library: cli.File,
  top: RankCount = 20,  // how many links to rank
  skip: List<cli.File>,  // a link to leave out, wherever the export meets it
  skip_from: List<cli.FileOrDash>,  // more links to skip, as --print0 writes them
  print0: Bool,  // print only the full paths of all the links to leave out, each with a NUL
}

type RankCount = Int where it >= 1

Options is cli.Cli {
  library as "LIBRARY", skip as "--skip LINK", skip_from as "--skip-from FILE"
}

table Outcome | exit_code: u8 {
  finite      | 0
  endless     | 1
  unreadable  | 2
  output_lost | 3
}

fn outcome_of(library: Library, analysis: Analysis) -> Outcome {
  if library.uncounted.any(entry => entry.reason is :unreadable(_)) { return :unreadable }
  if analysis.totals[top] is none { :endless } else { :finite }
}

// The table of exit codes in README.md.
spec fn promised_exit_code(library: Library) -> Int {
  if any entry in library.uncounted { entry.reason is :unreadable(_) } { return 2 }
  if is_endless(library.graph.nodes, top) { 1 } else { 0 }
}

fn links_to_skip(options: Options) -> Set<Text> {
  var names = options.skip.map(link => "{link.text()}")
  for file in options.skip_from { names.append(read_names(file.path())) }
  find_links(names)
}

fn main() -> u8 {
  claim cli.read<Options> failed _
    or links_to_skip failed _
    or scan failed _
    or (scan returned _ and io.with_stdout called)
  claim if links_to_skip failed _ or scan failed _ { result == 2 and io.with_stdout never called }
  claim every scan(_, _) returned library {
    result == if io.with_stdout failed _ { 3 } else { promised_exit_code(library) }
  }

  options = cli.read<Options>("shelves") catch e { return cli.report(e) }
  skipped = links_to_skip(options) catch e {
    io.print_error(match e {
      BadSkip(bad) => "shelves: can't skip \"{escaped(bad.name)}\": {bad.problem}"
      io.Error(failure) => "shelves: {failure}"
    })

    return Outcome.unreadable.exit_code
  }

  library = scan(options.library.path(), skipped) catch e {
    return io.report(Outcome.unreadable.exit_code, "shelves: {e}")
  }

  analysis = analyze(library)
  output = if options.print0 {
    plan_paths(library, analysis)
  } else {
    report(library, analysis, options.top).into_bytes()
  }

  io.with_stdout(add => add(output)) catch e {
    return io.report(Outcome.output_lost.exit_code, "shelves: the output is incomplete: {e}")
  }

  outcome = outcome_of(library, analysis)
  if outcome is :unreadable {
    io.print_error(
      "shelves: part of the library couldn't be read, and may hold more books or cycles"
    )
  }

  outcome.exit_code
}
