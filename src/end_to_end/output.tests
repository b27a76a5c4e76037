// Reads back what the tool printed.
import server/scenarios { run_command }
import ../disk_samples { DiskSample }

pub const unreadable_warning =
  "shelves: part of the library couldn't be read, and may hold more books or cycles\n"

// The words of each row of a table in the report, without the heading.
pub fn table_rows(stdout: Str, title: Str) -> List<List<Text>> {
  (_, some(rest)) = stdout.cut_text("{title}:\n") else return []
  rest.cut_text("\n\n").0.lines()[1..].map(line => line.words().map(word => "{word}"))
}

// The lines of a section of the report that has no heading.
pub fn listed(stdout: Str, title: Str) -> List<Text> {
  (_, some(rest)) = stdout.cut_text("\n{title}:\n") else return []
  rest.cut_text("\n\n").0.lines().map(line => "{line.trim()}")
}

// The drawn links that `--print0` names, with these options.
pub fn printed_links(sample: DiskSample, options: Str) -> List<Int> {
  paths = run_command("{options} --print0").stdout
  List
    .filled_by(sample.links.size, link => link)
    .filter(link => paths.contains("{sample.link_path(link)}\0"))
}
