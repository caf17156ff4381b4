// Runs the real main on a simulated machine. The tests in command/ share these helpers, and each
// file there has one subject.
import server/scenarios { CommandResult, read_file_bytes, run_command, write_file }
import ./color { Color, black, white }
import ./netpbm
import ./plain
import ./png
import ./png_files
import ./png_writer { chunk }
import ./samples { leaf, mango, ppm, square, usual_copier }

pub const red_print = 0xdc1e1e
pub const blue_print = 0x1e46d2

pub fn with_book(scene: fn()) {
  scenarios.run(main, autostart: false, () => {
    write_file("mango.ppm", ppm(square(mango, leaf)))
    write_file("words.ppm", ppm(square(black, white)))
    scene()
  })
}

pub fn with_two_pages(scene: fn()) {
  with_book(() => {
    write_file("a.ppm", stripes([0xffffff, 0x000000, 0xffffff, red_print, 0xffffff]))
    write_file("b.ppm", stripes([0xffffff, 0x000000, 0x000000, 0xffffff], width: 1))
    scene()
  })
}

// A PPM that's one pixel high, with a stripe of each color, which is given as 0xrrggbb.
pub fn stripes(colors: [Int], width: Int = 2) -> List<u8> {
  ppm(samples.painted(width * colors.size, 1, (x, _) => {
    rgb = colors[x / width]
    Color { red: u8(rgb >> 16), green: u8(rgb >> 8 & 255), blue: u8(rgb & 255) }
  }))
}

pub fn written(path: Str) -> List<u8> {
  read_file_bytes(path) else panic("the page wasn't written")
}

pub fn grays_in(path: Str) -> List<u8> {
  png.decode(written(path)).rgb.chunks(3).map(rgb => rgb[0])
}

pub fn refusal(message: Str) -> CommandResult {
  CommandResult { exit_code: 1, stderr: "graybook: {message}\n" }
}

test "no page is overwritten" with scenarios {
  with_book(() => {
    write_file("cover.pgm", "P5 1 1 255\na")
    expect run_command("cover.pgm -o . --format pgm")
      == refusal("cover.pgm would be overwritten, so choose another folder for --out")
    expect written("cover.pgm") == "P5 1 1 255\na".bytes
    expect run_command("mango.ppm old/Mango.ppm -o gray")
      == refusal("mango.ppm and old/Mango.ppm would be written to the same file")
  })
}

fn in_the_way(name: Str) -> CommandResult {
  refusal("{name} isn't a gray picture, so move it or choose another folder for --out")
}

test "a color original that isn't in the run is left alone" with scenarios {
  with_book(() => {
    original = png_files.of_picture(square(mango, leaf))
    write_file("scans/mango.png", original)
    write_file("masters/mango.png", original)
    expect run_command("scans/mango.png -o masters") == in_the_way("masters/mango.png")
    expect written("masters/mango.png") == original
  })
}

test "a color picture or a text under the last page's name refuses the whole book" with scenarios {
  with_two_pages(() => {
    (format, older) =
      each(("pgm", "P6\n2 1\n51\n,\u{6}\u{6}\u{8}\u{1c}\n"), ("png", "Order 40 copies.\n"))
    write_file("out/b.{format}", older)
    expect run_command("a.ppm b.ppm -o out --format {format}") == in_the_way("out/b.{format}")
    expect written("out/b.{format}") == older.bytes
    expect run_command("out/a.{format} -o again")
      == refusal("\"out/a.{format}\": no such file or folder")
  })
}

test "the first file that's in the way is named, and a page of the run before any" with scenarios {
  with_two_pages(() => {
    for name in ["a", "b"] { write_file("out/{name}.png", "") }
    expect run_command("a.ppm b.ppm -o out") == in_the_way("out/a.png")
    expect run_command("b.ppm a.ppm -o out") == in_the_way("out/b.png")

    write_file("out/c.png", ppm(square(mango, leaf)))
    scenarios.main_host().edit_disk(disk => {
      with Fs, Disk, FileInfo, FileControl = edit disk {
        file_details.make_symlink("loop.png", "out/loop.png")
      }
    })

    write_file("loop.ppm", ppm(square(black, white)))
    expect run_command("a.ppm loop.ppm -o out") == in_the_way("out/a.png")
    expect run_command("loop.ppm a.ppm -o out") == in_the_way("out/loop.png")
    expect run_command("{each("a.ppm", "loop.ppm")} out/c.png -o out")
      == refusal("out/c.png would be overwritten, so choose another folder for --out")
  })
}

test "a file that can't be read is in the way, even if it's gray" with scenarios {
  with_two_pages(() => {
    scenarios.main_host().edit_disk(disk => {
      disk.write_file("out/b.png", "P5 1 1 255\na")
      with Fs, Disk, FileInfo, FileControl = edit disk { file_details.chmod("out/b.png", 0o200) }
    })

    expect run_command("a.ppm b.ppm -o out") == refusal(
      "can't read out/b.png: access is denied, so move it or choose another folder for --out"
    )
    expect read_file_bytes("out/a.png") is none
  })
}

test "a book can be converted again, into the same folder" with scenarios {
  with_two_pages(() => {
    format = each("png", "pgm")
    expect run_command("a.ppm b.ppm -o out --format {format} --saving 0").exit_code == 0
    first = written("out/a.{format}")
    expect run_command("a.ppm b.ppm -o out --format {format}").exit_code == 0
    expect written("out/a.{format}") != first
  })
}

test "an old gray page is replaced, and other files in the folder don't matter" with scenarios {
  with_two_pages(() => {
    write_file("out/a.pgm", "P5\n2 1\n255\nAB")
    write_file("out/b.png", "Order 40 copies.\n")
    expect run_command("a.ppm b.ppm -o out --format pgm") == CommandResult {
      stdout: """
        Gray is 30.1% red, 58.6% green and 11.3% blue, the best of 562 weightings.
        Contrasts lost: 0 of 6 sampled (ordinary brightness: 0)

        Toner coverage on the copy:
           32.7% (ordinary 35.8%)  a.ppm
           50.0% (ordinary 50.0%)  b.ppm
        One book takes about 16.5 of a cartridge's rated pages (ordinary brightness: 17.2).

        No sampled colors merge.

        """,
    }

    expect netpbm.decode(written("out/a.pgm")).sheet.width == 10
    expect written("out/b.png") == "Order 40 copies.\n".bytes
  })
}

test "no page is lost on a disk that takes two spellings for one name" with scenarios {
  with_book(() => {
    // In the last pair, the second accent is a character of its own.
    (first, second) = each(("Ñame", "ñame"), ("caf\u{e9}", "cafe\u{301}"))
    scenarios.main_host().edit_disk(disk => disk.ignores_case = true)
    write_file("a/{first}.ppm", ppm(square(mango, leaf)))
    write_file("b/{second}.ppm", ppm(square(black, white)))
    expect run_command("a/{first}.ppm b/{second}.ppm -o gray")
      == refusal("a/{first}.ppm and b/{second}.ppm would be written to the same file")
  })
}

test "a missing or damaged page is reported before anything is written" with scenarios {
  with_book(() => {
    write_file("torn.ppm", "P6 9 9 255\nabc")
    expect run_command("mango.ppm torn.ppm -o gray")
      == refusal("can't read torn.ppm: it's cut short")
    expect run_command("lost.ppm -o gray") == refusal(`"lost.ppm": no such file or folder`)
    expect read_file_bytes("gray/mango.png") is none
  })
}

test "a height that only a header claims is refused, even while the page is being drafted"
    with scenarios {
  with_book(() => {
    one_band = List.filled(64 * 2501, u8(0))
    write_file("tall.png", png_files.file_of(20_000, 0x7fff_ffff, [1, 0, 0], one_band))
    for i in 0..8 { write_file("{i}.ppm", ppm(square(black, white))) }
    pages = List.filled_by(8, i => "{i}.ppm").join(" ")
    expect run_command("{pages} tall.png -o gray --format {each("pgm", "png")}")
      == refusal("can't read tall.png: it's cut short")
  })
}

test "a wrong command line exits with 2" with scenarios {
  with_book(() => {
    expect run_command(each("mango.ppm", "-o gray", "mango.ppm -o gray --saving 26")).exit_code == 2
  })
}

fn with_scan(scene: fn()) {
  with_book(() => {
    colors = [
      0xf0ebdc, 0xe6e1d2, 0x282328, 0x322d32, 0xf0ebdc, 0xf5e6e1, 0xdc3228, 0xdc3228, 0xf0ebdc,
      0xf0ebdc,
    ]
    write_file("words.ppm", stripes(colors, width: 1))
    scene()
  })
}

test "cream paper comes out white, and print black" with scenarios {
  with_scan(() => {
    expect run_command("words.ppm -o out --paper F0EBDC --print #282328") == CommandResult {
      stdout: """
        Paper is #f0ebdc and print is #282328, with a grain of 10.
        Gray is 30.1% red, 58.6% green and 11.3% blue, the best of 562 weightings.
        Contrasts lost: 0 of 4 sampled (ordinary brightness: 0)

        Toner coverage on the copy:
           33.5% (ordinary 40.9%)  words.ppm
        One book takes about 6.7 of a cartridge's rated pages (ordinary brightness: 8.2).

        No sampled colors merge.

        """,
    }

    expect grays_in("out/words.png") == [255, 255, 0, 0, 255, 255, 120, 120, 255, 255]
  })
}

test "the scanner's lid beside the page is erased, and the report points to the first"
    with scenarios {
  with_book(() => {
    write_file("one.ppm", stripes([0xd7cdaf, 0x282328, 0xd7cdaf]))
    write_file("two.ppm", stripes([0xd7cdaf, 0xffffff, 0xd7cdaf, 0x282328, 0x000000]))
    cleaned = "-o out --paper d7cdaf --print 282328"
    expect run_command("one.ppm two.ppm {cleaned}") == CommandResult {
      stdout: """
        Paper is #d7cdaf and print is #282328, with a grain of 10.
        Gray is 30.1% red, 58.6% green and 11.3% blue, the best of 562 weightings.
        Contrasts lost: 0 of 3 sampled (ordinary brightness: 0)
        Erased as paper or print: 3 contrasts, as at (2, 0) in two.ppm

        Toner coverage on the copy:
           33.3% (ordinary 49.9%)  one.ppm
           40.0% (ordinary 50.0%)  two.ppm
        One book takes about 14.7 of a cartridge's rated pages (ordinary brightness: 20.0).

        No sampled colors merge.

        """,
    }

    write_file("lid.ppm", stripes([0xd7cdaf, 0xd7cdaf, 0xffffff]))
    expect run_command("lid.ppm {cleaned}").stdout
      .contains("print: 1 contrast, as at (4, 0) in lid.ppm\n")
    expect run_command("one.ppm lid.ppm two.ppm {cleaned}").stdout
      .contains("print: 4 contrasts, as at (4, 0) in lid.ppm\n")
  })
}

test "a pair that merges once it's cleaned is listed in its scanned colors" with scenarios {
  with_book(() => {
    write_file("mist.ppm", stripes([0xc8c8c8, 0xa5a5a5, 0x232323, 0x000000]))
    expect run_command("mist.ppm -o out --paper aaaaaa --grain 0") == CommandResult {
      stdout: """
        Paper is #aaaaaa, with a grain of 0.
        Gray is 30.1% red, 58.6% green and 11.3% blue, the best of 562 weightings.
        Contrasts lost: 1 of 3 sampled (ordinary brightness: 1)

        Toner coverage on the copy:
           45.4% (ordinary 68.1%)  mist.ppm
        One book takes about 9.1 of a cartridge's rated pages (ordinary brightness: 13.6).

        Colors that still merge:
          #c8c8c8 and #a5a5a5: 1 contrast on 1 page, as at (2, 0) in mist.ppm

        """,
    }

    expect grays_in("out/mist.png") == [255, 255, 248, 248, 91, 91, 0, 0]
  })
}

test "nothing is written if cleaning would lose a cloud that the scan shows" with scenarios {
  with_book(() => {
    write_file("cloud.ppm", stripes([0xffffff, 0xd7d7d7]))
    expect run_command("cloud.ppm -o out --paper e6e6e6") == refusal(
      "cleaning would lose 1 contrast where ordinary brightness loses 0, so try a smaller --grain or other colors"
    )
    expect run_command("out -o again") == refusal(`"out": no such file or folder`)
  })
}

test "auto finds one paper and one print for the whole book, a channel at a time" with scenarios {
  with_book(() => {
    write_file(
      "a.ppm",
      stripes([0xf0ebdc, 0xf5e1d7, 0x281e2d, 0x23281e, 0xebf0e1, 0xebf0e1], width: 1),
    )
    write_file("b.ppm", stripes([0x96c8f0, 0x501914, 0x91c8f0, 0x551914]))
    expect run_command("a.ppm b.ppm -o out --paper auto --print auto --grain 5") == CommandResult {
      stdout: """
        Paper is #ebe1e1 and print is #281914, with a grain of 5.
        Gray is 30.1% red, 58.6% green and 11.3% blue, the best of 562 weightings.
        Contrasts lost: 0 of 5 sampled (ordinary brightness: 0)

        Toner coverage on the copy:
           32.7% (ordinary 38.9%)  a.ppm
           59.0% (ordinary 64.3%)  b.ppm
        One book takes about 18.3 of a cartridge's rated pages (ordinary brightness: 20.6).

        No sampled colors merge.

        """,
    }

    expect grays_in("out/a.png") == [255, 254, 6, 16, 255, 255]
    expect grays_in("out/b.png") == [214, 214, 28, 28, 213, 213, 34, 34]
  })
}

test "auto takes print to be pure black in a book that has none" with scenarios {
  with_book(() => {
    write_file("mango.ppm", stripes([0xf0ebdc, 0xdc3228, 0x288c32, 0xf0ebdc]))
    expect run_command("mango.ppm -o out --print auto --grain 0 --format pgm") == CommandResult {
      stdout: """
        Print is #000000, with a grain of 0.
        Gray is 46.9% red, 43.8% green and 9.4% blue, the best of 562 weightings.
        Contrasts lost: 0 of 3 sampled (ordinary brightness: 1)

        Toner coverage on the copy:
           33.4% (ordinary 43.1%)  mango.ppm
        One book takes about 6.7 of a cartridge's rated pages (ordinary brightness: 8.6).

        No sampled colors merge.

        """,
    }
  })
}

test "one color can be found and the other named" with scenarios {
  with_scan(() => {
    (asked, line) = each(
      ("--paper auto --print 101010", "Paper is #f0ebdc and print is #101010,"),
      ("--paper e0e0e0 --print auto", "Paper is #e0e0e0 and print is #282328,"),
    )
    expect run_command("words.ppm -o out {asked}").stdout.starts_with(line)
  })
}

test "the colors and the grain can be at their limits" with scenarios {
  with_scan(() => {
    printed = run_command("words.ppm -o out --paper 969696 --print 505050 --grain 30").stdout
    expect printed.starts_with("Paper is #969696 and print is #505050, with a grain of 30.\n")
  })
}

test "a wrong color or grain exits with 2, and names its option" with scenarios {
  with_scan(() => {
    wrong = each(
      "--paper f0eb95",
      "--paper f095dc",
      "--paper 95ebdc",
      "--paper fff",
      "--paper=",
      "--paper AUTO",
      "--print 282351",
      "--print 285128",
      "--print 512328",
      "--print black",
      "--grain 10",
      "--grain 31 --paper f0ebdc",
      "--grain -1 --print 282328",
    )
    ran = run_command("words.ppm -o out {wrong}")
    expect (ran.exit_code, ran.stdout) == (2, "") and ran.stderr.contains(wrong[..7])
  })
}

test "a night sky is lifted, and its moon stays as it is" with scenarios {
  with_book(() => {
    write_file("night.ppm", stripes([0xffffff, 0x141e5a, 0xfad728, 0x141e5a, 0xffffff]))
    expect run_command("night.ppm -o out --darkest 90") == CommandResult {
      stdout: """
        Gray is 30.1% red, 58.6% green and 11.3% blue, the best of 562 weightings.
        Dark grays are lifted to 90.
        Contrasts lost: 0 of 4 sampled (ordinary brightness: 0)

        Toner coverage on the copy:
           35.8% (ordinary 43.0%)  night.ppm
        One book takes about 7.2 of a cartridge's rated pages (ordinary brightness: 8.6).

        No sampled colors merge.

        """,
    }

    expect grays_in("out/night.png") == [255, 255, 90, 90, 214, 214, 90, 90, 255, 255]
  })
}

test "a darkest gray of 0 lifts nothing, and isn't reported" with scenarios {
  with_book(() => {
    write_file("plain.ppm", stripes([0xffffff, 0x141e5a, 0xfad728, 0x141e5a, 0xffffff]))
    expect run_command("plain.ppm -o out --darkest 0") == CommandResult {
      stdout: """
        Gray is 30.1% red, 58.6% green and 11.3% blue, the best of 562 weightings.
        Contrasts lost: 0 of 4 sampled (ordinary brightness: 0)

        Toner coverage on the copy:
           39.1% (ordinary 43.0%)  plain.ppm
        One book takes about 7.8 of a cartridge's rated pages (ordinary brightness: 8.6).

        No sampled colors merge.

        """,
    }

    expect grays_in("out/plain.png") == [255, 255, 63, 63, 214, 214, 63, 63, 255, 255]
  })
}

test "a gray at the darkest or just above it isn't moved" with scenarios {
  with_book(() => {
    write_file("steps.ppm", stripes([0x555555, 0xffffff, 0x5a5a5a, 0xffffff, 0x5f5f5f]))
    expect run_command("steps.ppm -o out --darkest 90 --saving 0 --format pgm") == CommandResult {
      stdout: """
        Gray is 30.1% red, 58.6% green and 11.3% blue, the best of 562 weightings.
        Dark grays are lifted to 90.
        Contrasts lost: 0 of 4 sampled (ordinary brightness: 0)

        Toner coverage on the copy:
           46.3% (ordinary 46.7%)  steps.ppm
        One book takes about 9.3 of a cartridge's rated pages (ordinary brightness: 9.3).

        No sampled colors merge.

        """,
    }

    expect written("out/steps.pgm")
      == concat(["P5\n10 1\n255\n", [90, 90, 255, 255, 90, 90, 255, 255, 95, 95]])
  })
}

test "the weightings are judged on the lifted grays" with scenarios {
  with_book(() => {
    write_file("tree.ppm", stripes([0xffffff, 0x145a3c, 0xc82828, 0x145a3c, 0xffffff]))
    write_file("moon.ppm", stripes([0xffffff, 0x141e5a, 0xfad728, 0x141e5a, 0xffffff]))
    expect run_command("tree.ppm moon.ppm -o out --darkest 128") == CommandResult {
      stdout: """
        Gray is 56.3% red, 43.8% green and 0.0% blue, the best of 562 weightings.
        Dark grays are lifted to 128.
        Contrasts lost: 0 of 8 sampled (ordinary brightness: 2)

        Toner coverage on the copy:
           35.3% (ordinary 49.7%)  tree.ppm
           28.0% (ordinary 43.0%)  moon.ppm
        One book takes about 12.7 of a cartridge's rated pages (ordinary brightness: 18.5).

        No sampled colors merge.

        """,
    }

    expect grays_in("out/tree.png") == [255, 255, 128, 128, 166, 166, 128, 128, 255, 255]
    expect grays_in("out/moon.png") == [255, 255, 128, 128, 236, 236, 128, 128, 255, 255]
  })
}

test "a scan is cleaned and then lifted" with scenarios {
  with_book(() => {
    write_file("scan.ppm", stripes([0xf0ebdc, 0x373c78, 0xebcd46, 0xf0ebdc]))
    expect run_command("scan.ppm -o out --paper f0ebdc --print 282328 --darkest 70")
      == CommandResult {
        stdout: """
          Paper is #f0ebdc and print is #282328, with a grain of 10.
          Gray is 30.1% red, 58.6% green and 11.3% blue, the best of 562 weightings.
          Dark grays are lifted to 70.
          Contrasts lost: 0 of 3 sampled (ordinary brightness: 0)

          Toner coverage on the copy:
             26.3% (ordinary 35.2%)  scan.ppm
          One book takes about 5.3 of a cartridge's rated pages (ordinary brightness: 7.0).

          No sampled colors merge.

          """,
      }

    expect grays_in("out/scan.png") == [255, 255, 70, 70, 219, 219, 255, 255]
  })
}

test "black print isn't lifted, and the report has its line though no gray changed" with scenarios {
  with_book(() => {
    unlifted = run_command("words.ppm -o gray").stdout
    expect run_command("words.ppm -o out --darkest 128").stdout
      == unlifted.replace("Contrasts lost", "Dark grays are lifted to 128.\nContrasts lost")
    expect png.decode(written("out/words.png")) == square(black, white)
  })
}

test "a scan's print stays black beside a lifted sky" with scenarios {
  with_book(() => {
    write_file("scan.ppm", stripes([0xf0ebdc, 0x282328, 0x373c78, 0x322d32]))
    printed = run_command("scan.ppm -o out --paper f0ebdc --print 282328 --darkest 128").stdout
    expect printed.contains("Contrasts lost: 0 of 3 sampled")
    expect grays_in("out/scan.png") == [255, 255, 0, 0, 128, 128, 0, 0]
  })
}

test "the saving is lowered in a lifted book, and the darkest gray isn't" with scenarios {
  with_book(() => {
    write_file("fog.ppm", ppm(square(color.neutral(170), color.neutral(202))))
    expect run_command("fog.ppm -o out --saving 25 --darkening 0 --darkest 90").stdout.contains(
      "lowered from 25 to 15 to keep contrasts.\nDark grays are lifted to 90.\nContrasts lost: 0 "
    )
  })
}

test "nothing is written if lifting would merge two dark rocks" with scenarios {
  with_book(() => {
    write_file("rocks.ppm", stripes([0xffffff, 0x2d2d2d, 0x5a5a5a, 0xffffff]))
    words = "lifting dark grays would lose 1 contrast where ordinary brightness loses 0, "
      + "so try a lower --darkest"
    expect run_command("rocks.ppm -o out --darkest 128") == refusal(words)
    expect run_command("rocks.ppm -o out --darkest 128 --paper ffffff --grain 0") == refusal(words)
    expect run_command("rocks.ppm -o out --darkest 128 --print 141414")
      == refusal("cleaning and {words}, a smaller --grain or other colors")
    expect run_command("out -o again") == refusal(`"out": no such file or folder`)
  })
}

test "a wrong darkest gray exits with 2, and names its option" with scenarios {
  with_book(() => {
    ran = run_command("words.ppm -o out --darkest{each(" 129", " -1", " 90.5", " dark", "=", "")}")
    expect (ran.exit_code, ran.stdout) == (2, "") and ran.stderr.contains("--darkest")
  })
}

test "the report's toner and lost contrasts are those of the grays in the file" with scenarios {
  with_book(() => {
    // Ordinary brightness loses the mangoes, which leaves room to lose the rocks.
    (fruit, foliage, dark_rock, rock) = (0xdc3228, 0x288c32, 0x0a0a0a, 0x4b4b4b)
    colors = [foliage, fruit, foliage, fruit, foliage, 0xffffff, dark_rock, rock, 0, blue_print]
    write_file("rocks.ppm", stripes(colors))
    printed = run_command("rocks.ppm -o out --darkest {each(0, 1, 90, 128)}").stdout

    copies = grays_in("out/rocks.png").map(gray => plain.copied(usual_copier, gray))
    lost = List.filled_by(9, i => (copies[2 * i] - copies[2 * i + 2]).abs()).count(gap => gap < 20)
    percent = 100.0 * F64(copies.sum(level => 255 - level)) / F64(255 * copies.size)
    expect printed.contains("Contrasts lost: {lost} of 9 sampled (ordinary brightness: 4)\n")
    expect printed.contains(" {percent.to_fixed(1)}% (ordinary")
    expect printed.contains("#0a0a0a and #4b4b4b: 1 contrast") == printed.contains("lifted to 128")
  })
}

test "a page that's stored on its side stays upright" with scenarios {
  with_book(() => {
    page = png_files.of_picture(samples.painted(4, 2, (x, _) => if x < 1 { black } else { white }))
    write_file("side.png", png_files.with_chunk(page, "IDAT", chunk("eXIf", png_files.exif_of(6))))
    expect run_command("side.png -o out").exit_code == 0
    expect png_files.bodies(written("out/side.png"), "eXIf") == [png_files.exif_of(6)]
    expect grays_in("out/side.png") == [0, 255, 255, 255, 0, 255, 255, 255]
  })
}

test "a gray PNG gets any orientation of 2 to 8 from before the pixels, and no other Exif" (
  exif: png_files.Exif,
  is_before_pixels: Bool,
  is_interlaced: Bool,
) with scenarios {
  set_time_limit(120s)

  with_book(() => {
    // An interlaced page is read whole, and the last of several pages is drafted.
    page = png_files.file_of(1, 1, [8, 2, u8(is_interlaced)], "\0abc")
    next = if is_before_pixels { "IDAT" } else { "IEND" }
    names = List.filled_by(6, i => "{i}.png")
    for name in names {
      write_file(name, png_files.with_chunk(page, next, chunk("eXIf", exif.bytes())))
    }

    write_file("plain.png", page)
    expect run_command("plain.png {names.join(" ")} -o out").exit_code == 0

    expected = if is_before_pixels and 2 <= exif.orientation <= 8 {
      kept = chunk("eXIf", png_files.exif_of(u8(exif.orientation)))
      png_files.with_chunk(written("out/plain.png"), "IDAT", kept)
    } else {
      written("out/plain.png")
    }

    for name in names { expect written("out/{name}") == expected }
  })
}

test "a PGM with a comment and two bytes to a pixel is a page" with scenarios {
  with_book(() => {
    pixels = [u8(0x7f), 0x40, 0, 0x7f].flat_map(byte => [byte; 4])
    write_file("deep.pgm", concat(["P5\n# scanned\n8 1\n32639\n", pixels]))
    expect run_command("deep.pgm -o out") == CommandResult {
      stdout: """
        Gray is 30.1% red, 58.6% green and 11.3% blue, the best of 562 weightings.
        Contrasts lost: 0 of 3 sampled (ordinary brightness: 0)

        Toner coverage on the copy:
           37.1% (ordinary 41.0%)  deep.pgm
        One book takes about 7.4 of a cartridge's rated pages (ordinary brightness: 8.2).

        No sampled colors merge.

        """,
    }
  })
}

test "two pages whose names differ only by folder and case are refused" with scenarios {
  with_book(() => {
    for name in ["mango.ppm", "old/Mango.ppm"] {
      write_file(name, stripes([0xffffff, 0x000000, 0xffffff]))
    }

    expect run_command("mango.ppm old/Mango.ppm -o out")
      == refusal("mango.ppm and old/Mango.ppm would be written to the same file")
    expect read_file_bytes("out/mango.png") is none
  })
}

test "a gray page of the run is reported before a text that's in an earlier page's way"
    with scenarios {
  with_two_pages(() => {
    write_file("out/a.pgm", "Order 40 copies.\n")
    write_file("out/b.pgm", "P5\n2 1\n255\nAB")
    expect run_command("a.ppm out/b.pgm -o out --format pgm")
      == refusal("out/b.pgm would be overwritten, so choose another folder for --out")
    expect written("out/a.pgm") == "Order 40 copies.\n".bytes
    expect written("out/b.pgm") == "P5\n2 1\n255\nAB".bytes
  })
}

test "a PPM that lacks its last byte, or has a second picture, refuses the book" with scenarios {
  with_two_pages(() => {
    page = stripes([0xffffff, 0x000000, 0xffffff])
    write_file("torn.ppm", page[..page.size - 1])
    write_file("both.ppm", page + page)
    expect run_command("a.ppm torn.ppm -o out") == refusal("can't read torn.ppm: it's cut short")
    expect run_command("both.ppm -o out") == refusal(
      "can't read both.ppm: it has more data after the picture, and each page needs a file of its own"
    )
    expect read_file_bytes("out/a.png") is none and read_file_bytes("out/both.png") is none
  })
}
