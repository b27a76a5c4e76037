// How the modules that read the disk name a path, and word what went wrong there.
import io
import system

pub const changed = "it changed during the scan"

pub fn path_inside(folder: Str, name: Str) -> Text {
  require not name.is_empty()
  claim result.size > folder.size

  if folder.ends_with("/") { "{folder}{name}" } else { "{folder}/{name}" }
}

pub fn cause_of(failure: io.Error) -> Text {
  if failure.reason is :invalid { "the path is too long" } else { "{failure.reason}" }
}

// An export follows a link wherever it leads, so this program has to as well.
pub fn on_disk(path: Str) -> Path { system.any_path(path) }
