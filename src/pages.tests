import system { FakeDisk, FakeEnv }

with Fs, Disk, FileInfo, FileControl = FakeDisk.new()

pub fn page_at(from: Path, target: Path) -> Page {
  Page { source: source.named(from, "a page"), target, format: :png }
}

data Named { files: List<cli.File> }

Named is cli.Cli { files as "PAGE" }

test "a long book inside the output folder is planned without comparing every two pages"
    with Env = FakeEnv { trusts_arguments: true } {
  names = List.filled_by(50, i => "scans/{i}.png")
  for name in names { Fs.files[name] = [] }
  Env.arguments = names
  expect plan(cli.read<Named>("graybook").files, ".", :png).size == 50
  expect Fs.stat_path.calls.size + FileInfo.stat.calls.size <= 3 * 50
}
