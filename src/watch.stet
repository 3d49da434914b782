// Notices when a list is written to while the run is reading its input.
import cli
import file_details
import system { FileTime }
import ./problems { BadInput }

// A write moves `changed` even if it keeps the size and puts `modified` back, as `cp -p` may.
data Stamp { device: Int, inode: Int, size: Int, modified: FileTime, changed: FileTime }

// Returns none for a pipe, or anything else that isn't a plain file.
fn stamp_of(list: cli.File) -> Stamp? {
  found = try file_details.metadata(list.path(), follow: true)
  if found.kind is not :file { return none }

  Stamp {
    device: found.device,
    inode: found.inode,
    size: found.size,
    modified: found.modified,
    changed: found.changed,
  }
}

// Lists are watched by name, since there may be too many to keep open.
pub type Watch { lists: List<(cli.File, Stamp?)> = [] }

pub fn Watch.new() -> Watch { Watch {} }

// Only the writes that come after this are noticed.
pub fn Watch.add(edit self, list: cli.File) { @lists.push((list, stamp_of(list))) }

pub fn Watch.fail_if_changed(self) {
  var names = Set<Text>()
  for (list, stamp) in @lists {
    if stamp_of(list) != stamp { names.add(list.text()) }
  }

  if not names.is_empty() {
    fail BadInput { message: "{names.keys().join(", ")}: changed while the input was being read" }
  }
}
