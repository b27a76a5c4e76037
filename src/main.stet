// shelves [--top N] [--skip LINK]... [--skip-from FILE]... [--keep LINK]... [--fit SIZE] [--print0]
//   LIBRARY
import big { Nat }
import cli
import io
import ./analysis { Analysis, analyze }
import ./fit_size { FitSize }
import ./library { Library }
import ./link_graph { top }
import ./link_names { BadLink, find_kept_links, find_links, read_names }
import ./meaning { is_endless }
import ./report { cant_keep, cant_trace, plan_paths, report, warnings }
import ./scan { scan }
import ./spellings { needed_links }
import ./unsafe_links { UnsafeLinks, unsafe_links }
import ./wording { escaped }

// Works out how large a library becomes when an export follows its symbolic links.
data Options {
  library: cli.File,
  top: RankCount = 20,  // how many links to rank
  skip: List<cli.File>,  // a link to leave out, wherever the export meets it
  skip_from: List<cli.FileOrDash>,  // more links to skip, as --print0 writes them
  keep: List<cli.File>,  // a link that mustn't be suggested or trimmed
  fit: FitSize?,  // trim links until the export has at most this many bytes (or K, M, G, T)
  print0: Bool,  // print only the full paths of all the links to leave out, each with a NUL
}

type RankCount = Int where it >= 1

Options is cli.Cli {
  library as "LIBRARY",
  skip as "--skip LINK",
  skip_from as "--skip-from FILE",
  keep as "--keep LINK",
  fit as "--fit SIZE"
}

table Outcome | exit_code: u8 {
  fine        | 0
  endless     | 1
  trimmed     | 1
  bad_link    | 2
  kept_cycle  | 2
  unreadable  | 2
  output_lost | 3
  too_large   | 4
}

fn is_partly_unreadable(library: Library) -> Bool {
  library.uncounted.any(entry => entry.reason is :unreadable(_))
}

fn outcome_of(library: Library, analysis: Analysis, unsafe: UnsafeLinks) -> Outcome {
  if is_partly_unreadable(library) or unsafe.unread is not none { return :unreadable }
  if analysis.fit.is_impossible() { return :too_large }
  if analysis.totals[top] is none { return :endless }
  if analysis.fit.trimmed_links().is_empty() { :fine } else { :trimmed }
}

// The table of exit codes in README.md.
spec fn promised_exit_code(library: Library, size: Nat?, analysis: Analysis) -> Int {
  if any entry in library.uncounted { entry.reason is :unreadable(_) } { return 2 }
  if size is some(limit) and analysis.once.amount(:bytes) > limit.value() { return 4 }
  if analysis.fit is :too_small_for_kept(_) { return 4 }
  if is_endless(library.graph.nodes, top) { return 1 }
  if analysis.fit is :trimmed(_, trimmed) and trimmed.links.size > 0 { 1 } else { 0 }
}

fn links_to_skip(options: Options) -> Set<Text> {
  var names = options.skip.map(link => "{link.text()}")
  for file in options.skip_from { names.append(read_names(file.path())) }
  find_links(names)
}

fn links_to_keep(options: Options, skipped: Set<Text>) -> Set<Text> {
  find_kept_links(options.keep.map(link => "{link.text()}"), skipped)
}

fn refuse_link(verb: Str, bad: BadLink) -> u8 {
  claim result == Outcome.bad_link.exit_code

  io.print_error("shelves: can't {verb} \"{escaped(bad.name)}\": {bad.problem}")
  Outcome.bad_link.exit_code
}

fn warn_if_unreadable(library: Library) {
  if is_partly_unreadable(library) {
    io.print_error(
      "shelves: part of the library couldn't be read, and may hold more books or cycles"
    )
  }
}

fn main() -> u8 {
  claim cli.read<Options> failed _
    or links_to_skip failed _
    or links_to_keep failed _
    or scan failed _
    or analyze failed _
    or (analyze returned _ and io.with_stdout called)
  claim if links_to_skip failed _ or links_to_keep failed _ or scan failed _ or analyze failed _ {
    result == 2 and io.with_stdout never called
  }

  claim before scan(_, skipping, _) {
    last links_to_skip returned links and identical(links, skipping)
  }

  claim before links_to_keep(_, skipping) {
    last links_to_skip returned links and identical(links, skipping)
  }

  claim before analyze(analyzed, _) { last scan returned library and identical(library, analyzed) }

  claim before analyze(analyzed, _) {
    last links_to_keep returned links and identical(links, analyzed.kept)
  }

  claim before analyze(_, size) {
    last cli.read<Options> returned options and size == options.fit?.bytes
  }

  claim every analyze(library, size) returned analysis {
    result
      == if io.with_stdout failed _ {
        3
      } else if needed_links failed _ {
        2
      } else {
        promised_exit_code(library, size, analysis)
      }
  }

  options = cli.read<Options>("shelves") catch e { return cli.report(e) }
  skipped = links_to_skip(options) catch e {
    match e {
      BadLink(bad) => return refuse_link("skip", bad)
      io.Error(failure) => {
        io.print_error("shelves: {failure}")
        return Outcome.unreadable.exit_code
      }
    }
  }

  kept = links_to_keep(options, skipped) catch bad { return refuse_link("keep", bad) }
  library = scan(options.library.path(), skipped, kept) catch e {
    return io.report(Outcome.unreadable.exit_code, "shelves: {e}")
  }

  analysis = analyze(library, options.fit?.bytes) catch cycle {
    io.print_error(cant_keep(library, cycle))
    warn_if_unreadable(library)
    return Outcome.kept_cycle.exit_code
  }

  unsafe = unsafe_links(options.library.text(), library, analysis)
  output = if options.print0 {
    plan_paths(library, analysis)
  } else {
    report(library, analysis, unsafe.paths, options.top).into_bytes()
  }

  io.with_stdout(add => add(output)) catch e {
    return io.report(Outcome.output_lost.exit_code, "shelves: the output is incomplete: {e}")
  }

  for line in warnings(library, analysis, unsafe.paths) { io.print_error(line) }
  if unsafe.unread is some(unread) { io.print_error(cant_trace(library, unread)) }
  warn_if_unreadable(library)
  outcome_of(library, analysis, unsafe).exit_code
}
