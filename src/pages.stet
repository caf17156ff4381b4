// The book's files: where each page is read from, and where its gray version goes.
import cli
import io
import unicode
import ./occupants { Occupants, linked_file, look_at, was_seen_not_to_be, were_seen_apart }
import ./replacing
import ./rules { was_seen_free_or_gray }
import ./source { Source }

// A format that gray pages can be written in. Its name is its extension.
pub type Format = png | pgm

pub type Page { pub readonly source: Source, target: Path, pub readonly format: Format }

pub type PageError =
  | same_target(first: Text, second: Text)
  | would_overwrite(name: Text)
  | in_the_way(target: Text)
  | unreadable_target(cause: io.Error)

pub fn PageError.message(self) -> Text {
  match self {
    :same_target(first, second) => "{first} and {second} would be written to the same file"
    :would_overwrite(name) => "{name} would be overwritten, so choose another folder for --out"
    :in_the_way(target) =>
      "{target} isn't a gray picture, so move it or choose another folder for --out"
    :unreadable_target(cause) =>
      "can't read {cause.unquoted()}, so move it or choose another folder for --out"
  }
}

// Gives each file a target in `folder`, unless one would replace another, a page of the book or
// anything but a gray picture.
pub fn plan(files: [cli.File], folder: Path, format: Format) -> List<Page> {
  claim if succeeds {
    result.size == files.size and every i, page in result {
      page.source.path == files[i].path() and page.format == format
    }
  }

  // The system said of each color page that it isn't the file at any page's target.
  claim if succeeds {
    every page in result {
      every other in result { were_seen_apart(page.source.path, other.target) }
    }
  }

  // Before any page is written, each one's name was found to be free, or a gray picture's.
  claim if succeeds {
    every page in result { was_seen_free_or_gray(page.target) }
  }

  // However long the book is, and wherever it is, each page takes a few looks and one check at
  // most.
  claim never uses files except [io.stat, look_at, linked_file, Page.check_target]
  claim io.stat.calls.size <= files.size and Page.check_target.calls.size <= files.size
  claim look_at.calls.size <= 2 * files.size and linked_file.calls.size <= files.size

  // No target is followed, since the runtime complains aloud if a link leads out of the folder.
  claim before io.stat(path) {
    any file in files { path == file.path() }
  }

  pages = files.map(file => {
    Page { source: Source(file), target: "{folder}/{target_name(file.text(), format)}", format }
  })

  // If several things are wrong, the first of these checks to fail gives the refusal.
  check_names_differ(pages)
  found = occupants.find(pages.map(page => page.target), folder)
  check_none_is_overwritten(pages, found)
  for page in pages { page.check_target() }

  // A look that failed has usually just failed again, in its page's turn. If it hasn't, there's
  // still a file that wasn't compared with the pages.
  if found.failure is some(e) { fail e }
  pages
}

fn check_names_differ(pages: [Page]) {
  var names_by_target = Map<Text, Text>()
  for page in pages {
    name = page.source.name

    // A memory stick takes É.png and é.png for one file, and a Mac both ways to encode the accent.
    key = unicode.name_key(target_name(name, page.format))
    if names_by_target.get(key) is some(first) { fail PageError.same_target(first, name) }
    names_by_target[key] = name
  }
}

fn check_none_is_overwritten(pages: [Page], found: Occupants) {
  claim if succeeds {
    every page in pages {
      every id in found.ids { was_seen_not_to_be(page.source.path, id) }
    }
  }

  for page in pages {
    if found.include(page.source.path) { fail PageError.would_overwrite(page.source.name) }
  }
}

fn Page.check_target(self) {
  may_replace = replacing.is_free_or_gray(@target) catch replacing.CantRead { cause } {
    fail PageError.unreadable_target(cause)
  }

  if not may_replace { fail PageError.in_the_way(@target.display()) }
}

pub fn Page.save(self, pieces: [List<u8>]) {
  @check_target()  // A file may have been put there while the book was being read.
  io.save_with(@target, add => for piece in pieces { add(piece) })
}

fn target_name(source: Str, format: Format) -> Text { "{stem(source)}.{format.name}" }

// A file's name, without its folder or its extension.
fn stem(path: Str) -> Str {
  name = path.cut_last('/').1 else path
  name.cut_last('.').0
}

expect stem(each("p.1.ppm", "../a.b/p.1.ppm")) == "p.1"
expect stem(each("cover", "a.b/cover")) == "cover"
