// Finds which files have the gray pages' names now, so that no color page is among them. Files are
// compared by what the system knows them by, since many paths can lead to one.
import file_details
import io
import system
import unix

pub data FileId { device: Int, inode: Int }

// `ids` has whatever is under each name, and for a link, what it leads to as well. `failure` is
// that of the first look that failed, in which case some may be missing.
pub data Occupants { ids: Set<FileId> = Set(), failure: io.Error? = none }

// The targets are in `folder`.
pub fn find(targets: [Path], folder: Path) -> Occupants {
  claim result.failure is not none
    or every target in targets { is_missing_or_among(target, result.ids) }

  var found = Occupants {}
  for done, target in targets {
    invariant found.failure is not none
      or every other in targets[..done] { is_missing_or_among(other, found.ids) }

    found.add(target, folder) catch e {
      if found.failure is none { found.failure = e }
    }
  }

  found
}

fn Occupants.add(edit self, target: Path, folder: Path) {
  there = look_at(target) else return
  @ids.add(there.id)
  if there.is_link and linked_file(target, folder) is some(id) { @ids.add(id) }
}

// Whether a color page is one of them, or was named by a link that is.
pub fn Occupants.include(self, source: Path) -> Bool {
  there = look_at(source) else return false
  @ids.has(there.id) or (there.is_link and io.stat(source) is some(stat) and @ids.has(id_of(stat)))
}

pub data Entry { id: FileId, is_link: Bool }

// What has this name, without following it if it's a link.
pub fn look_at(path: Path) -> Entry? {
  found = try file_details.metadata(path, follow: false)
  Entry { id: FileId { device: found.device, inode: found.inode }, is_link: found.kind is :link }
}

// Is none unless the link leads straight to something in or below the folder.
pub fn linked_file(link: Path, folder: Path) -> FileId? {
  below = system.decode_file_name(file_details.link_target(link))

  // A Folder refuses a path that could leave it, or that goes through another link.
  found = io.Folder.open_to_read(folder).stat(below) catch e {
    if e.reason is :invalid | :link { return none }
    fail e
  }

  found.map(id_of)
}

fn id_of(stat: io.Stat) -> FileId { FileId { device: stat.device, inode: stat.inode } }

spec fn is_missing_or_among(path: Path, ids: Set<FileId>) -> Bool {
  any file_details.metadata(asked, _) returned found {
    asked == path and (if found is some(there) { ids.has(id_in(there)) })
  }
}

// Whether the system said that the file that `source` leads to isn't the one under `target`.
pub spec fn were_seen_apart(source: Path, target: Path) -> Bool {
  any file_details.metadata(asked, _) returned found {
    asked == target and (if found is some(there) { was_seen_not_to_be(source, id_in(there)) })
  }
}

// Whether the system said that the path leads to some other file, or to none.
pub spec fn was_seen_not_to_be(path: Path, id: FileId) -> Bool {
  followed = any io.stat(asked) returned found {
    asked == path
      and (if found is some(stat) { stat.device != id.device or stat.inode != id.inode })
  }

  followed or any file_details.metadata(asked, _) returned found {
    asked == path and (if found is some(there) { there.kind is not :link and id_in(there) != id })
  }
}

spec fn id_in(found: unix.Metadata) -> FileId {
  FileId { device: found.device, inode: found.inode }
}
