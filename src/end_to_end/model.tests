// What the report should say of a DiskSample, going by the slow model's walks.
import ../disk_samples { DiskSample, Walk, folders }

pub fn shown_name(path: Str) -> Text {
  if path == folders[0] { "." } else { path.trim_prefix("{folders[0]}/") }
}

fn marked(numbers: [Int], walk: Walk) -> List<Text> {
  numbers.map(number => "{number.with_commas()}{if walk.is_partial { "+" } else { "" }}")
}

pub fn total_words(walk: Walk) -> Text {
  if walk.is_endless { return "endless" }
  mark = if walk.is_partial { "at least " } else { "" }
  "{mark}{walk.files.with_noun("file", "files")}, {walk.bytes.with_noun("byte", "bytes")}"
}

pub fn shelf_row(sample: DiskSample, folder: Int) -> List<Text> {
  walk = sample.walk(folder)
  if walk.is_endless { return ["endless", "-", shown_name(folders[folder])] }
  marked([walk.files, walk.bytes], walk) + [shown_name(folders[folder])]
}

pub fn link_row(sample: DiskSample, link: Int, left_out: [Int]) -> List<Text> {
  walk = sample.walk(0, left_out)
  less = sample.walk(0, left_out + [link])
  times = walk.followed.count(other => other == link)
  marked([walk.files - less.files, walk.bytes - less.bytes, times], walk)
    + [shown_name(sample.link_path(link)), "->", shown_name(folders[sample.links[link].1])]
}

// The line for what only `before` enters, or nothing if `after` enters it all.
pub fn cut_off_line(sample: DiskSample, before: Walk, after: Walk) -> Text {
  entered = before.entered.difference(after.entered)
  if entered.is_empty() { return "" }
  mark = if entered.any(folder => sample.has_gap(folder)) { "at least " } else { "" }
  books = total_words(sample.once(Walk { entered }))
  "Cut off by the suggestions: {mark}{entered.size.with_noun("shelf", "shelves")}, {books}\n"
}
