// Writes what was worked out about a library.
import big { Nat }
import system
import ./analysis { Analysis }
import ./bulk { Bulk }
import ./cut_off { CutOff }
import ./library { Library, Reason }
import ./link_graph { Link, top }
import ./outline { Outline }
import ./ranking { Ranked }
import ./spellings { UnreadSpelling }
import ./suggestion_choice { Suggested }
import ./suggestions { KeptCycle }
import ./wording { Row, aligned, escaped, in_words, short_name, with_commas, with_noun }

// Every link to leave out, for `xargs -0`, with the exact bytes of their names.
pub fn plan_paths(library: Library, analysis: Analysis) -> List<u8> {
  if analysis.fit.is_impossible() { return [] }
  analysis.planned_paths(library).flat_map(path => system.raw_name_bytes(path) + [0])
}

// The whole report, for a person to read.
pub fn report(library: Library, analysis: Analysis, unsafe_paths: [Text], max_ranked: Int) -> Text {
  var out = "Library: {escaped(library.places[top].path)}\n"
  if not library.skipped.is_empty() {
    out.add("Skipped: {library.skipped.size.with_noun("link", "links")}\n")
  }

  if not library.kept.is_empty() {
    out.add("Kept: {library.kept.size.with_noun("link", "links")}\n")
  }

  if broken_line(library) is some(line) { out.add("{line}\n") }
  out.add("Export: {headline(analysis.totals[top], analysis.is_partial[top])}\n")
  suggested = analysis.suggestions.links
  if not suggested.is_empty() {
    remaining = headline(analysis.suggestions.total, analysis.is_remaining_partial)
    count = suggested.size.with_noun("suggested link", "suggested links")
    out.add("Without {count}: {remaining}\n")
  }

  if cut_off_line(analysis.cut_off) is some(line) { out.add("{line}\n") }
  if fit_line(analysis) is some(line) { out.add("{line}\n") }
  out.add("Each book once: {headline(analysis.once, analysis.is_remaining_partial)}\n")
  if unsafe_line(unsafe_paths) is some(line) { out.add("{line}\n") }
  add_section(edit out, "Cycles", tangle_lines(library, analysis))
  add_section(edit out, "Suggested links to leave out", suggestion_lines(library, suggested))
  add_section(edit out, "Cut off", cut_off_names(library, analysis.cut_off))
  trimmed = analysis.fit.trimmed_links()
  add_section(edit out, "Links to trim", link_lines(library, analysis, trimmed))
  unsafe_names = unsafe_paths.map(path => name_of(library, path))
  add_section(edit out, "Skip these, but don't delete them", unsafe_names)
  links = if suggested.is_empty() and trimmed.is_empty() { "Links" } else { "Remaining links" }
  add_section(edit out, "{links} by the bulk they add", rank_lines(library, analysis, max_ranked))
  add_section(edit out, "Shelves", shelf_lines(library, analysis))
  add_section(edit out, "Not counted", uncounted_lines(library))
  out
}

// The opening lines that go to standard error too, so that `--print0` doesn't hide them.
pub fn warnings(library: Library, analysis: Analysis, unsafe_paths: [Text]) -> List<Text> {
  [
    broken_line(library),
    cut_off_line(analysis.cut_off),
    cant_fit(analysis),
    unsafe_line(unsafe_paths),
  ].filter_map(line => line)
}

fn add_section(edit out: Text, title: Str, lines: [Text]) {
  if lines.is_empty() { return }
  out.add("\n{title}:\n")
  for line in lines { out.add("  {line}\n") }
}

fn name_of(library: Library, path: Str) -> Text { short_name(library.places[top].path, path) }

fn place_name(library: Library, node: Size) -> Text { name_of(library, library.places[node].path) }

fn link_name(library: Library, link: Link) -> Text {
  "{name_of(library, library.link_paths[link.number])} -> {place_name(library, link.to)}"
}

fn headline(total: Bulk?, is_partial: Bool) -> Text {
  bulk = total else return "endless"
  if is_partial { "at least {in_words(bulk)}" } else { in_words(bulk) }
}

pub fn cant_keep(library: Library, cycle: KeptCycle) -> Text {
  links = cycle.links.map(link => "\n  {link_name(library, link)}").sorted().join("")
  "shelves: the kept links make a cycle that no other link can break:{links}"
}

fn broken_line(library: Library) -> Text? {
  count = library.uncounted.count(entry => entry.reason is :broken_link | :link_loop)
  if count == 0 { none } else { "Broken: {count.with_noun("link", "links")}" }
}

fn cut_off_line(cut_off: CutOff) -> Text? {
  if cut_off.shelves.is_empty() { return none }
  mark = if cut_off.is_partial { "at least " } else { "" }
  shelves = cut_off.shelves.size.with_noun("shelf", "shelves")
  "Cut off by the suggestions: {mark}{shelves}, {in_words(cut_off.books)}"
}

fn unsafe_line(paths: [Text]) -> Text? {
  if paths.is_empty() { none } else { "Unsafe to delete: {paths.size.with_noun("link", "links")}" }
}

pub fn cant_trace(library: Library, unread: UnreadSpelling) -> Text {
  problem = "{name_of(library, unread.path)}: {explain(:unreadable(unread.cause))}"
  "shelves: {problem}, so no planned link is known to be safe to delete"
}

fn cant_fit(analysis: Analysis) -> Text? {
  match analysis.fit {
    :too_small(size) => "Can't fit {with_noun(size, "byte")}"
    :too_small_for_kept(size) => {
      // What's unreadable can only add books, but it may hide a cheaper way to one.
      doubt = if analysis.is_remaining_partial { ", as far as could be read" } else { "" }
      "Can't fit {with_noun(size, "byte")} with the kept links{doubt}"
    }
    :not_asked | :trimmed(_, _) => none
  }
}

fn fit_line(analysis: Analysis) -> Text? {
  match analysis.fit {
    :not_asked => none
    :too_small(_) | :too_small_for_kept(_) => cant_fit(analysis)
    :trimmed(size, trimmed) => {
      // Trimming loses no shelf, so the export still reaches just the same unreadable parts.
      is_partial = analysis.is_remaining_partial
      links = trimmed.links.size.with_noun("link", "links")
      doubt = if is_partial { ", so it may not fit" } else { "" }
      total = headline(trimmed.total, is_partial)
      "Trimmed to {with_noun(size, "byte")} by {links}: {total}{doubt}"
    }
  }
}

fn tangle_lines(library: Library, analysis: Analysis) -> List<Text> {
  var lines = List<Text>()
  for tangle in analysis.tangles {
    // An unreadable folder that the tangle reaches may lead back into it.
    mark = if tangle.links.any(link => analysis.is_partial[link.from]) { "at least " } else { "" }
    lines.push(match tangle.folder_count {
      1 => "{mark}1 shelf leads to itself by:"
      else => "{mark}{tangle.folder_count.with_commas()} shelves lead to each other by:"
    })

    lines.append(tangle.links.map(link => "  {link_name(library, link)}").sorted())
  }

  lines
}

fn suggestion_lines(library: Library, suggested: [Suggested]) -> List<Text> {
  var lines = List<Text>()
  for entry in suggested.sorted_by(entry => library.link_paths[entry.link.number][..]) {
    Outline { first, omitted, last } = entry.outline
    var round_trip = first.map(node => place_name(library, node))
    if omitted > 0 { round_trip.push("({omitted.with_commas()} more)") }
    round_trip.append((last + [entry.link.to]).map(node => place_name(library, node)))
    lines.push(link_name(library, entry.link))
    lines.push("  closes the cycle {round_trip.join(" > ")}")
  }

  lines
}

fn cut_off_names(library: Library, cut_off: CutOff) -> List<Text> {
  cut_off.shelves.map(node => place_name(library, node)).sorted_by(name => shelf_order(name))
}

// The folders outside the library go last.
fn shelf_order(name: Str) -> (Bool, Str) { (name.starts_with("/"), name) }

// A plus sign marks a number that might be larger if everything could be read.
fn cells(numbers: [Nat], is_partial: Bool) -> List<Text> {
  numbers.map(number => with_commas(number) + if is_partial { "+" } else { "" })
}

fn rank_lines(library: Library, analysis: Analysis, max_ranked: Int) -> List<Text> {
  shown = analysis.ranking[..min(max_ranked, analysis.ranking.size)]
  var lines = link_lines(library, analysis, shown)
  hidden = analysis.ranking.size - shown.size
  if hidden > 0 { lines.push("and {hidden.with_commas()} more (see --top)") }
  lines
}

fn link_lines(library: Library, analysis: Analysis, shown: [Ranked]) -> List<Text> {
  if shown.is_empty() { return [] }
  var rows: List<Row> = [Row { numbers: ["files", "bytes", "followed"], name: "link" }]
  for Ranked { link, times, added } in shown {
    // Anything unreadable in the export may hide another way to this link, wherever the link is.
    numbers = cells([added.files, added.bytes, times], analysis.is_remaining_partial)
    rows.push(Row { numbers, name: link_name(library, link) })
  }

  aligned(rows)
}

fn shelf_lines(library: Library, analysis: Analysis) -> List<Text> {
  var rows = List<Row>()
  for node, place in library.places {
    if not place.is_folder { continue }
    numbers: List<Text> = match analysis.totals[node] {
      some(total) => cells([total.files, total.bytes], analysis.is_partial[node])
      none => ["endless", "-"]
    }

    rows.push(Row { numbers, name: name_of(library, place.path) })
  }

  rows[1..].sort_by(row => shelf_order(row.name))  // The top stays first.
  rows.insert(0, Row { numbers: ["files", "bytes"], name: "shelf" })
  aligned(rows)
}

fn uncounted_lines(library: Library) -> List<Text> {
  library.uncounted.map(entry => "{name_of(library, entry.path)}: {explain(entry.reason)}").sorted()
}

fn explain(reason: Reason) -> Text {
  match reason {
    :broken_link => "a link to nothing"
    :link_loop => "a link that goes through too many other links"
    :special_file => "a pipe, a socket or a device"
    :unreadable(cause) => "couldn't be read ({cause})"
  }
}
