// The book's files: where each page is read from, and where its gray version goes.
import cli
import crc
import io
import ./netpbm
import ./picture { Picture }
import ./png

// A format that gray pages can be written in. Its name is its extension.
pub type Format = png | pgm

pub type Page { source: Path, target: Path, pub readonly format: Format, pub readonly name: Text }

pub type PageError =
  | same_target(first: Text, second: Text)
  | would_overwrite(name: Text)
  | changed(name: Text)
  | unreadable(name: Text, reason: picture.Unreadable)

pub fn PageError.message(self) -> Text {
  match self {
    :same_target(first, second) => "{first} and {second} would be written to the same file"
    :would_overwrite(name) => "{name} would be overwritten, so choose another folder for --out"
    :changed(name) => "{name} changed after it was sampled"
    :unreadable(name, reason) => "can't read {name}: {reason.message}"
  }
}

// Gives each file a target in `folder`, unless one would replace another or a color page.
pub fn plan(files: [cli.File], folder: Path, format: Format) -> List<Page> {
  var pages = List<Page>(), names_by_target = Map<Text, Text>()
  for file in files {
    name = file.text()
    target_name = "{stem(name)}.{format.name}"

    // A memory stick takes A.png and a.png for one file.
    key = target_name.lower_ascii()
    if names_by_target.get(key) is some(first) { fail PageError.same_target(first, name) }
    names_by_target[key] = name
    pages.push(Page { source: file.path(), target: "{folder}/{target_name}", format, name })
  }

  for page in pages {
    if io.is_within(page.source, folder)
        and pages.any(other => io.is_same_file(page.source, other.target)) {
      fail PageError.would_overwrite(page.name)
    }
  }

  pages
}

// Returns the picture, and a checksum of its file.
pub fn Page.load(self) -> (Picture, u32) {
  file = io.read(@source)
  (@decode(file), crc.crc32(0, file))
}

// Refuses a page that isn't the one that the conversion was chosen for.
pub fn Page.load_again(self, checksum: u32) -> Picture {
  file = io.read(@source)
  if crc.crc32(0, file) != checksum { fail PageError.changed(@name) }
  @decode(file)
}

fn Page.decode(self, file: [u8]) -> Picture {
  (if png.is_png(file) { png.decode(file) } else { netpbm.decode(file) }) catch reason {
    fail PageError.unreadable(@name, reason)
  }
}

pub fn Page.save(self, pieces: [List<u8>]) {
  io.save_with(@target, add => for piece in pieces { add(piece) })
}

// A file's name, without its folder or its extension.
fn stem(path: Str) -> Str {
  name = path.cut_last('/').1 else path
  name.cut_last('.').0
}

expect stem(each("p.1.ppm", "../a.b/p.1.ppm")) == "p.1"
expect stem(each("cover", "a.b/cover")) == "cover"
