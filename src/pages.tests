import file_details
import system { FakeDisk, FakeEnv }

with Fs, Disk, FileInfo, FileControl = FakeDisk.new()

pub fn page_at(from: Path, target: Path) -> Page {
  Page { source: source.named(from, "a page"), target, format: :png }
}

data Named { files: List<cli.File> }

Named is cli.Cli { files as "PAGE" }

test "a long book inside the output folder is planned without comparing every two pages"
    with Env = FakeEnv { trusts_arguments: true } {
  names = List.filled_by(50, i => "scans/{i}.png")
  for name in names { Fs.files[name] = [] }
  Env.arguments = names
  expect plan(cli.read<Named>("graybook").files, ".", :png).size == 50
  expect Fs.stat_path.calls.size + FileInfo.stat.calls.size <= 3 * 50
}

test "a failing disk never lets a page be planned over itself, or over a link to it"
    with Env = FakeEnv { trusts_arguments: true } {
  Env.arguments = [each("out/a.png", "out/b.pgm")]
  for name in ["out/a.png", "out/b.pgm"] { Fs.files[name] = copy "P5 1 1 255\na".bytes }
  file_details.make_symlink("b.pgm", "out/b.png")
  files = cli.read<Named>("graybook").files
  expect plan(files, "out", :png) fails PageError.would_overwrite(_)
  simulate(() => { expect plan(files, "out", :png) fails _ })
}
