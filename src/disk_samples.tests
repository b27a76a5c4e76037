// Small libraries on a simulated disk, some partly locked, and a slow model of what a user can see
// of them. It shares nothing with the program.
import file_details
import io
import system

// `target` is spelled as for `ln -s`.
pub fn add_link(path: Str, target: Str) {
  file_details.make_symlink(system.any_path(target), system.any_path(path))
}

pub fn repoint_link(path: Str, target: Str) {
  io.remove(system.any_path(path))
  add_link(path, target)
}

// The first is the library. Folder n holds one book of n + 1 bytes.
pub const folders: List<Text> = [
  "/here/lib",
  "/here/lib/a",
  "/here/lib/a/b",
  "/here/lib/c",
  "/here/depot",
  "/here/depot/d",
]

const subfolders: List<(Int, Int)> = [(0, 1), (1, 2), (0, 3), (4, 5)]

pub type Folder = Int where 0 <= it < 6
pub type Lockable = Int where 1 <= it < 6

// Each link is (from, to), and is named by its position.
pub data DiskSample { links: List<(Folder, Folder)>, locked: List<Lockable> }
  where links.size <= 7, locked.size <= 2

pub fn DiskSample.link_path(self, link: Int) -> Text { "{folders[@links[link].0]}/link{link}" }

pub fn DiskSample.create(self) {
  for number, folder in folders {
    io.make_folders(system.any_path(folder))
    io.save(system.any_path("{folder}/book"), "x".repeat(number + 1))
  }

  for link, (_, to) in @links { add_link(@link_path(link), folders[to]) }
  for folder in reverse Set.of(@locked).keys().sorted() {
    file_details.chmod(system.any_path(folders[folder]), 0)
  }
}

// What a walk of every branch met. `followed` has a link once for each time that it was followed.
pub data Walk {
  files: Int = 0,
  bytes: Int = 0,
  followed: List<Int> = [],
  entered: Set<Int> = Set(),
  is_endless: Bool = false,
  is_partial: Bool = false,
}

pub fn DiskSample.walk(self, start: Int, left_out: [Int] = []) -> Walk {
  var walk = Walk {}
  @walk_inside(start, left_out, [], edit walk)
  walk
}

fn DiskSample.walk_inside(self, at: Int, left_out: [Int], inside: [Int], edit walk: Walk) {
  walk.entered.add(at)
  if inside.has(at) {
    walk.is_endless = true
    return
  }

  if @locked.any(folder => folder == at) {
    walk.is_partial = true
    return
  }

  walk.files += 1
  walk.bytes += at + 1
  for (parent, child) in subfolders {
    if parent == at { @walk_inside(child, left_out, inside + [at], edit walk) }
  }

  for link, (from, to) in @links {
    if from != at or left_out.has(link) { continue }
    if @locked.any(folder => folders[to].starts_with("{folders[folder]}/")) {
      walk.is_partial = true
    } else {
      walk.followed.push(link)
      @walk_inside(to, left_out, inside + [at], edit walk)
    }
  }
}

// Whether the folder is locked, or holds a link into one that is.
pub fn DiskSample.has_gap(self, at: Int) -> Bool {
  @locked.any(locked => {
    locked == at
      or @links.any(((from, to)) => from == at and folders[to].starts_with("{folders[locked]}/"))
  })
}

// The same walk, if it had copied each book only once.
pub fn DiskSample.once(self, walk: Walk) -> Walk {
  read = walk.entered.keys().filter(folder => @locked.all(locked => locked != folder))
  Walk { ..walk, files: read.size, bytes: read.sum(folder => folder + 1) }
}

// Spells some links anew by way of an earlier one, so that they still lead where they did. Returns
// the links that each one is then spelled through.
pub fn DiskSample.respell(self, choices: [u8]) -> List<List<Int>> {
  var through = List<List<Int>>.filled(@links.size, [])
  for link, choice in choices.first_items(@links.size) {
    if link == 0 { continue }
    (from, to) = @links[link]
    via = Int(choice / 2) % link
    start = if choice % 2 == 0 { "" } else { way_to_root(from) }
    target = "{start}{@link_path(via)}/./{way_to_root(@links[via].1)}/{folders[to]}/"
    repoint_link(@link_path(link), target)
    through[link] = through[via] + [via]
  }

  through
}

fn way_to_root(folder: Int) -> Text { "../".repeat(folders[folder].count("/")) }
