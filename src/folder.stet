// Finds, reads and saves the files in the folder that's being converted.
import io
import ./includes
import ./reader
import ./tree { BadInput, File, FileId, Tree }

pub const extensions: List<Text> = [".yaml", ".yml", ".json"]

pub fn has_extension(name: Str) -> Bool {
  extensions.any(each => name.lower_ascii().ends_with(each))
}

// Takes off what a user may write around a path from inside the folder, as in ./eu/.
pub fn plain_path(written: Str) -> Text { written.trim_suffix("/").trim_prefix("./") }

// The plain paths that match a file: `.`, each folder above it, and its own.
pub fn paths_to(file_name: Str) -> List<Text> {
  parts = file_name.split('/').list()
  var paths: List<Text> = ["."]
  for count in 1..=parts.size { paths.push(parts[..count].join("/")) }
  paths
}

// `links` are the symbolic links that were passed over, and `unread` has those and what's unwanted.
pub data Listing { files: List<Text> = [], links: List<Text> = [], unread: Set<Text> }

// Lists the YAML and JSON files, apart from those that are hidden or at or below an excluded path,
// and the file of answers under any of its names.
pub fn list(folder: io.Folder, to_exclude: [Text], answers: io.Stat?) -> Listing {
  excluded = to_exclude.map(path => plain_path(path))
  entries = folder.walk("", below => is_wanted(below, excluded))
  unwanted = entries.map(entry => entry.name).filter(name => not is_wanted(name, excluded))
  for at, path in excluded {
    if not unwanted.any(name => path == name or path.starts_with("{name}/")) {
      fail BadInput {
        message: "--exclude {to_exclude[at]} matches nothing. Give its path from inside the folder.",
      }
    }
  }

  var listing = Listing { unread: Set.of(unwanted) }
  for entry in entries {
    if not is_wanted(entry.name, excluded) { continue }
    if answers is some(stat) and stat.is_same_file(entry.stat) {
      listing.unread.add(entry.name)
      continue
    }

    if entry.stat.kind is :link { listing.links.push(entry.name) }
    if entry.stat.kind is :file and has_extension(entry.name) { listing.files.push(entry.name) }
  }

  listing.unread.extend(listing.links)
  listing
}

fn is_wanted(path: Str, excluded: [Text]) -> Bool {
  not path.split('/').any(name => name.starts_with(".")) and not excluded.any(each => each == path)
}

pub fn read_all(folder: io.Folder, listing: Listing) -> Tree {
  var read = Tree {}
  for name in listing.files {
    _ = reader.read_file(edit read, name, folder.read_text(name))
  }

  includes.link(edit read, listing.unread)
  read
}

// The files at or below the paths that are given with --only, or all of them if there are none.
pub fn choose(read: Tree, only: [Text] = []) -> Set<FileId> {
  claim if only.is_empty() {
    succeeds and every id: FileId, _ in read.files { result.has(id) }
  }

  wanted = Set.of(only.map(path => plain_path(path)))
  var chosen = Set<FileId>(), matched = Set<Text>()
  for id: FileId, file in read.files {
    matches = paths_to(file.name).filter(path => wanted.has(path))
    if only.is_empty() or not matches.is_empty() { chosen.add(id) }
    matched.extend(matches)
  }

  if only.first_where(path => not matched.has(plain_path(path))) is some(path) {
    fail BadInput {
      message: "--only {path} matches nothing that's being read. Give its path from inside the folder.",
    }
  }

  chosen
}

// Replaces a file in one step, unless someone has edited it since it was read.
pub fn save(folder: io.Folder, file: File, text: Str) {
  if folder.read(file.name) != file.text.bytes { fail folder.error(file.name, :changed) }
  folder.save(file.name, text)
}

// An earlier run may have been stopped after it replaced a file, but before that reached the disk.
pub fn sync(folder: io.Folder, files: [File]) {
  folder.sync_all(Set.of(files.map(file => parent(file.name))).keys())
}

fn parent(path: Str) -> Text {
  if path.cut_last('/') is (above, some(_)) { above } else { "" }
}
