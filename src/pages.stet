// The book's files: where each page is read from, and where its gray version goes.
import cli
import file_details
import io
import system
import unicode
import ./replacing
import ./rules { was_seen_free_or_gray }
import ./source { Source }

// A format that gray pages can be written in. Its name is its extension.
pub type Format = png | pgm

pub type Page { pub readonly source: Source, target: Path, pub readonly format: Format }

pub type PageError =
  | same_target(first: Text, second: Text)
  | would_overwrite(name: Text)
  | in_the_way(target: Text)
  | unreadable_target(cause: io.Error)

pub fn PageError.message(self) -> Text {
  match self {
    :same_target(first, second) => "{first} and {second} would be written to the same file"
    :would_overwrite(name) => "{name} would be overwritten, so choose another folder for --out"
    :in_the_way(target) =>
      "{target} isn't a gray picture, so move it or choose another folder for --out"
    :unreadable_target(cause) =>
      "can't read {cause.unquoted()}, so move it or choose another folder for --out"
  }
}

// Gives each file a target in `folder`, unless one would replace another, a page of the book or
// anything but a gray picture.
pub fn plan(files: [cli.File], folder: Path, format: Format) -> List<Page> {
  claim if succeeds {
    result.size == files.size and every i, page in result {
      page.source.path == files[i].path() and page.format == format
    }
  }

  // The system said of each color page that it isn't the file at any page's target.
  claim if succeeds {
    every page in result {
      every other in result { were_seen_apart(page.source.path, other.target) }
    }
  }

  // Before any page is written, each one's name was found to be free, or a gray picture's.
  claim if succeeds {
    every page in result { was_seen_free_or_gray(page.target) }
  }

  // However long the book is, and wherever it is, each page takes a few looks and one check at
  // most.
  claim never uses files except [io.stat, look_at, linked_file, Page.check_target]
  claim io.stat.calls.size <= files.size and Page.check_target.calls.size <= files.size
  claim look_at.calls.size <= 2 * files.size and linked_file.calls.size <= files.size

  // No target is followed, since the runtime complains aloud if a link leads out of the folder.
  claim before io.stat(path) {
    any file in files { path == file.path() }
  }

  var pages = List<Page>(), names_by_target = Map<Text, Text>()
  for file in files {
    name = file.text()
    target_name = "{stem(name)}.{format.name}"

    // A memory stick takes É.png and é.png for one file, and a Mac both ways to encode the accent.
    key = unicode.name_key(target_name)
    if names_by_target.get(key) is some(first) { fail PageError.same_target(first, name) }
    names_by_target[key] = name
    pages.push(Page { source: Source(file), target: "{folder}/{target_name}", format })
  }

  // A target that can't be looked up, or is a link, is refused below in its turn.
  var replaced = Set<FileId>(), failure: io.Error? = none, has_link = false
  for done, page in pages {
    invariant failure is not none
      or every other in pages[..done] { is_missing_or_among(other.target, replaced) }

    found = look_at(page.target) catch e {
      if failure is none { failure = e }
      continue
    }

    there = found else continue
    replaced.add(there.id)
    if there.is_link {
      has_link = true
      if linked_file(page.target, folder) is some(id) { replaced.add(id) }
    }
  }

  for done, page in pages {
    invariant every other in pages[..done] { is_not_among(other.source.path, replaced) }

    // A page may have been named by one of those links.
    if (has_link and look_at(page.source.path) is some(there) and replaced.has(there.id))
        or (io.stat(page.source.path) is some(stat) and replaced.has(id_of(stat))) {
      fail PageError.would_overwrite(page.source.name)
    }
  }

  for page in pages { page.check_target() }
  if failure is some(e) { fail e }
  pages
}

data Entry { id: FileId, is_link: Bool }

// What has this name, without following it if it's a link.
fn look_at(path: Path) -> Entry? {
  found = try file_details.metadata(path, follow: false)
  Entry { id: FileId { device: found.device, inode: found.inode }, is_link: found.kind is :link }
}

// Is none unless the link leads straight to something in or below the folder. It refuses the book
// either way.
fn linked_file(link: Path, folder: Path) -> FileId? {
  found = {
    below = system.decode_file_name(file_details.link_target(link))
    io.Folder.open_to_read(folder).stat(below)
  } catch _ {
    return none
  }

  found.map(id_of)
}

fn Page.check_target(self) {
  may_replace = replacing.is_free_or_gray(@target) catch replacing.CantRead { cause } {
    fail PageError.unreadable_target(cause)
  }

  if not may_replace { fail PageError.in_the_way(@target.display()) }
}

spec fn is_missing_or_among(path: Path, ids: Set<FileId>) -> Bool {
  any file_details.metadata(asked, _) returned found {
    asked == path
      and (if found is some(there) { ids.has(FileId { device: there.device, inode: there.inode }) })
  }
}

spec fn is_not_among(path: Path, ids: Set<FileId>) -> Bool {
  any io.stat(asked) returned found {
    asked == path and (if found is some(stat) { not ids.has(id_of(stat)) })
  }
}

// What a file is known by, whichever path leads to it.
data FileId { device: Int, inode: Int }

fn id_of(stat: io.Stat) -> FileId { FileId { device: stat.device, inode: stat.inode } }

spec fn were_seen_apart(source: Path, target: Path) -> Bool {
  any io.stat(first) returned at_source {
    first == source and any file_details.metadata(second, _) returned at_target {
      second == target
        and not (at_source is some(a)
          and at_target is some(b)
          and a.device == b.device
          and a.inode == b.inode)
    }
  }
}

pub fn Page.save(self, pieces: [List<u8>]) {
  @check_target()  // A file may have been put there while the book was being read.
  io.save_with(@target, add => for piece in pieces { add(piece) })
}

// A file's name, without its folder or its extension.
fn stem(path: Str) -> Str {
  name = path.cut_last('/').1 else path
  name.cut_last('.').0
}

expect stem(each("p.1.ppm", "../a.b/p.1.ppm")) == "p.1"
expect stem(each("cover", "a.b/cover")) == "cover"
