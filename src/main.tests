// Runs the real main on a simulated machine. The tests in command/ share these helpers, and each
// file there has one subject.
import server/scenarios { CommandResult, read_file_bytes, run_command, write_file }
import ./color { Color, black, white }
import ./plain
import ./png
import ./samples { leaf, mango, ppm, square, usual_copier }

pub const red_print = 0xdc1e1e
pub const blue_print = 0x1e46d2

pub fn with_book(scene: fn()) {
  scenarios.run(main, autostart: false, () => {
    write_file("mango.ppm", ppm(square(mango, leaf)))
    write_file("words.ppm", ppm(square(black, white)))
    scene()
  })
}

pub fn with_two_pages(scene: fn()) {
  with_book(() => {
    write_file("a.ppm", stripes([0xffffff, 0x000000, 0xffffff, red_print, 0xffffff]))
    write_file("b.ppm", stripes([0xffffff, 0x000000, 0x000000, 0xffffff], width: 1))
    scene()
  })
}

// A PPM that's one pixel high, with a stripe of each color, which is given as 0xrrggbb.
pub fn stripes(colors: [Int], width: Int = 2) -> List<u8> {
  ppm(samples.painted(width * colors.size, 1, (x, _) => {
    rgb = colors[x / width]
    Color { red: u8(rgb >> 16), green: u8(rgb >> 8 & 255), blue: u8(rgb & 255) }
  }))
}

pub fn written(path: Str) -> List<u8> {
  read_file_bytes(path) else panic("the page wasn't written")
}

pub fn grays_in(path: Str) -> List<u8> {
  png.decode(written(path)).rgb.chunks(3).map(rgb => rgb[0])
}

pub fn refusal(message: Str) -> CommandResult {
  CommandResult { exit_code: 1, stderr: "graybook: {message}\n" }
}

test "a wrong command line exits with 2" with scenarios {
  with_book(() => {
    expect run_command(each("mango.ppm", "-o gray", "mango.ppm -o gray --saving 26")).exit_code == 2
  })
}

fn with_scan(scene: fn()) {
  with_book(() => {
    colors = [
      0xf0ebdc, 0xe6e1d2, 0x282328, 0x322d32, 0xf0ebdc, 0xf5e6e1, 0xdc3228, 0xdc3228, 0xf0ebdc,
      0xf0ebdc,
    ]
    write_file("words.ppm", stripes(colors, width: 1))
    scene()
  })
}

test "cream paper comes out white, and print black" with scenarios {
  with_scan(() => {
    expect run_command("words.ppm -o out --paper F0EBDC --print #282328") == CommandResult {
      stdout: """
        Paper is #f0ebdc and print is #282328, with a grain of 10.
        Gray is 30.1% red, 58.6% green and 11.3% blue, the best of 562 weightings.
        Contrasts lost: 0 of 4 sampled (ordinary brightness: 0)

        Toner coverage on the copy:
           33.5% (ordinary 40.9%)  words.ppm
        One book takes about 6.7 of a cartridge's rated pages (ordinary brightness: 8.2).

        No sampled colors merge.

        """,
    }

    expect grays_in("out/words.png") == [255, 255, 0, 0, 255, 255, 120, 120, 255, 255]
  })
}

test "the scanner's lid beside the page is erased, and the report points to the first"
    with scenarios {
  with_book(() => {
    write_file("one.ppm", stripes([0xd7cdaf, 0x282328, 0xd7cdaf]))
    write_file("two.ppm", stripes([0xd7cdaf, 0xffffff, 0xd7cdaf, 0x282328, 0x000000]))
    cleaned = "-o out --paper d7cdaf --print 282328"
    expect run_command("one.ppm two.ppm {cleaned}") == CommandResult {
      stdout: """
        Paper is #d7cdaf and print is #282328, with a grain of 10.
        Gray is 30.1% red, 58.6% green and 11.3% blue, the best of 562 weightings.
        Contrasts lost: 0 of 3 sampled (ordinary brightness: 0)
        Erased as paper or print: 3 contrasts, as at (2, 0) in two.ppm

        Toner coverage on the copy:
           33.3% (ordinary 49.9%)  one.ppm
           40.0% (ordinary 50.0%)  two.ppm
        One book takes about 14.7 of a cartridge's rated pages (ordinary brightness: 20.0).

        No sampled colors merge.

        """,
    }

    write_file("lid.ppm", stripes([0xd7cdaf, 0xd7cdaf, 0xffffff]))
    expect run_command("lid.ppm {cleaned}").stdout
      .contains("print: 1 contrast, as at (4, 0) in lid.ppm\n")
    expect run_command("one.ppm lid.ppm two.ppm {cleaned}").stdout
      .contains("print: 4 contrasts, as at (4, 0) in lid.ppm\n")
  })
}

test "a pair that merges once it's cleaned is listed in its scanned colors" with scenarios {
  with_book(() => {
    write_file("mist.ppm", stripes([0xc8c8c8, 0xa5a5a5, 0x232323, 0x000000]))
    expect run_command("mist.ppm -o out --paper aaaaaa --grain 0") == CommandResult {
      stdout: """
        Paper is #aaaaaa, with a grain of 0.
        Gray is 30.1% red, 58.6% green and 11.3% blue, the best of 562 weightings.
        Contrasts lost: 1 of 3 sampled (ordinary brightness: 1)

        Toner coverage on the copy:
           45.4% (ordinary 68.1%)  mist.ppm
        One book takes about 9.1 of a cartridge's rated pages (ordinary brightness: 13.6).

        Colors that still merge:
          #c8c8c8 and #a5a5a5: 1 contrast on 1 page, as at (2, 0) in mist.ppm

        """,
    }

    expect grays_in("out/mist.png") == [255, 255, 248, 248, 91, 91, 0, 0]
  })
}

test "nothing is written if cleaning would lose a cloud that the scan shows" with scenarios {
  with_book(() => {
    write_file("cloud.ppm", stripes([0xffffff, 0xd7d7d7]))
    expect run_command("cloud.ppm -o out --paper e6e6e6") == refusal(
      "cleaning would lose 1 contrast where ordinary brightness loses 0, so try a smaller --grain or other colors"
    )
    expect run_command("out -o again") == refusal(`"out": no such file or folder`)
  })
}

test "auto finds one paper and one print for the whole book, a channel at a time" with scenarios {
  with_book(() => {
    write_file(
      "a.ppm",
      stripes([0xf0ebdc, 0xf5e1d7, 0x281e2d, 0x23281e, 0xebf0e1, 0xebf0e1], width: 1),
    )
    write_file("b.ppm", stripes([0x96c8f0, 0x501914, 0x91c8f0, 0x551914]))
    expect run_command("a.ppm b.ppm -o out --paper auto --print auto --grain 5") == CommandResult {
      stdout: """
        Paper is #ebe1e1 and print is #281914, with a grain of 5.
        Gray is 30.1% red, 58.6% green and 11.3% blue, the best of 562 weightings.
        Contrasts lost: 0 of 5 sampled (ordinary brightness: 0)

        Toner coverage on the copy:
           32.7% (ordinary 38.9%)  a.ppm
           59.0% (ordinary 64.3%)  b.ppm
        One book takes about 18.3 of a cartridge's rated pages (ordinary brightness: 20.6).

        No sampled colors merge.

        """,
    }

    expect grays_in("out/a.png") == [255, 254, 6, 16, 255, 255]
    expect grays_in("out/b.png") == [214, 214, 28, 28, 213, 213, 34, 34]
  })
}

test "auto takes print to be pure black in a book that has none" with scenarios {
  with_book(() => {
    write_file("mango.ppm", stripes([0xf0ebdc, 0xdc3228, 0x288c32, 0xf0ebdc]))
    expect run_command("mango.ppm -o out --print auto --grain 0 --format pgm") == CommandResult {
      stdout: """
        Print is #000000, with a grain of 0.
        Gray is 46.9% red, 43.8% green and 9.4% blue, the best of 562 weightings.
        Contrasts lost: 0 of 3 sampled (ordinary brightness: 1)

        Toner coverage on the copy:
           33.4% (ordinary 43.1%)  mango.ppm
        One book takes about 6.7 of a cartridge's rated pages (ordinary brightness: 8.6).

        No sampled colors merge.

        """,
    }
  })
}

test "one color can be found and the other named" with scenarios {
  with_scan(() => {
    (asked, line) = each(
      ("--paper auto --print 101010", "Paper is #f0ebdc and print is #101010,"),
      ("--paper e0e0e0 --print auto", "Paper is #e0e0e0 and print is #282328,"),
    )
    expect run_command("words.ppm -o out {asked}").stdout.starts_with(line)
  })
}

test "the colors and the grain can be at their limits" with scenarios {
  with_scan(() => {
    printed = run_command("words.ppm -o out --paper 969696 --print 505050 --grain 30").stdout
    expect printed.starts_with("Paper is #969696 and print is #505050, with a grain of 30.\n")
  })
}

test "a wrong color or grain exits with 2, and names its option" with scenarios {
  with_scan(() => {
    wrong = each(
      "--paper f0eb95",
      "--paper f095dc",
      "--paper 95ebdc",
      "--paper fff",
      "--paper=",
      "--paper AUTO",
      "--print 282351",
      "--print 285128",
      "--print 512328",
      "--print black",
      "--grain 10",
      "--grain 31 --paper f0ebdc",
      "--grain -1 --print 282328",
    )
    ran = run_command("words.ppm -o out {wrong}")
    expect (ran.exit_code, ran.stdout) == (2, "") and ran.stderr.contains(wrong[..7])
  })
}

test "a night sky is lifted, and its moon stays as it is" with scenarios {
  with_book(() => {
    write_file("night.ppm", stripes([0xffffff, 0x141e5a, 0xfad728, 0x141e5a, 0xffffff]))
    expect run_command("night.ppm -o out --darkest 90") == CommandResult {
      stdout: """
        Gray is 30.1% red, 58.6% green and 11.3% blue, the best of 562 weightings.
        Dark grays are lifted to 90.
        Contrasts lost: 0 of 4 sampled (ordinary brightness: 0)

        Toner coverage on the copy:
           35.8% (ordinary 43.0%)  night.ppm
        One book takes about 7.2 of a cartridge's rated pages (ordinary brightness: 8.6).

        No sampled colors merge.

        """,
    }

    expect grays_in("out/night.png") == [255, 255, 90, 90, 214, 214, 90, 90, 255, 255]
  })
}

test "a darkest gray of 0 lifts nothing, and isn't reported" with scenarios {
  with_book(() => {
    write_file("plain.ppm", stripes([0xffffff, 0x141e5a, 0xfad728, 0x141e5a, 0xffffff]))
    expect run_command("plain.ppm -o out --darkest 0") == CommandResult {
      stdout: """
        Gray is 30.1% red, 58.6% green and 11.3% blue, the best of 562 weightings.
        Contrasts lost: 0 of 4 sampled (ordinary brightness: 0)

        Toner coverage on the copy:
           39.1% (ordinary 43.0%)  plain.ppm
        One book takes about 7.8 of a cartridge's rated pages (ordinary brightness: 8.6).

        No sampled colors merge.

        """,
    }

    expect grays_in("out/plain.png") == [255, 255, 63, 63, 214, 214, 63, 63, 255, 255]
  })
}

test "a gray at the darkest or just above it isn't moved" with scenarios {
  with_book(() => {
    write_file("steps.ppm", stripes([0x555555, 0xffffff, 0x5a5a5a, 0xffffff, 0x5f5f5f]))
    expect run_command("steps.ppm -o out --darkest 90 --saving 0 --format pgm") == CommandResult {
      stdout: """
        Gray is 30.1% red, 58.6% green and 11.3% blue, the best of 562 weightings.
        Dark grays are lifted to 90.
        Contrasts lost: 0 of 4 sampled (ordinary brightness: 0)

        Toner coverage on the copy:
           46.3% (ordinary 46.7%)  steps.ppm
        One book takes about 9.3 of a cartridge's rated pages (ordinary brightness: 9.3).

        No sampled colors merge.

        """,
    }

    expect written("out/steps.pgm")
      == concat(["P5\n10 1\n255\n", [90, 90, 255, 255, 90, 90, 255, 255, 95, 95]])
  })
}

test "the weightings are judged on the lifted grays" with scenarios {
  with_book(() => {
    write_file("tree.ppm", stripes([0xffffff, 0x145a3c, 0xc82828, 0x145a3c, 0xffffff]))
    write_file("moon.ppm", stripes([0xffffff, 0x141e5a, 0xfad728, 0x141e5a, 0xffffff]))
    expect run_command("tree.ppm moon.ppm -o out --darkest 128") == CommandResult {
      stdout: """
        Gray is 56.3% red, 43.8% green and 0.0% blue, the best of 562 weightings.
        Dark grays are lifted to 128.
        Contrasts lost: 0 of 8 sampled (ordinary brightness: 2)

        Toner coverage on the copy:
           35.3% (ordinary 49.7%)  tree.ppm
           28.0% (ordinary 43.0%)  moon.ppm
        One book takes about 12.7 of a cartridge's rated pages (ordinary brightness: 18.5).

        No sampled colors merge.

        """,
    }

    expect grays_in("out/tree.png") == [255, 255, 128, 128, 166, 166, 128, 128, 255, 255]
    expect grays_in("out/moon.png") == [255, 255, 128, 128, 236, 236, 128, 128, 255, 255]
  })
}

test "a scan is cleaned and then lifted" with scenarios {
  with_book(() => {
    write_file("scan.ppm", stripes([0xf0ebdc, 0x373c78, 0xebcd46, 0xf0ebdc]))
    expect run_command("scan.ppm -o out --paper f0ebdc --print 282328 --darkest 70")
      == CommandResult {
        stdout: """
          Paper is #f0ebdc and print is #282328, with a grain of 10.
          Gray is 30.1% red, 58.6% green and 11.3% blue, the best of 562 weightings.
          Dark grays are lifted to 70.
          Contrasts lost: 0 of 3 sampled (ordinary brightness: 0)

          Toner coverage on the copy:
             26.3% (ordinary 35.2%)  scan.ppm
          One book takes about 5.3 of a cartridge's rated pages (ordinary brightness: 7.0).

          No sampled colors merge.

          """,
      }

    expect grays_in("out/scan.png") == [255, 255, 70, 70, 219, 219, 255, 255]
  })
}

test "black print isn't lifted, and the report has its line though no gray changed" with scenarios {
  with_book(() => {
    unlifted = run_command("words.ppm -o gray").stdout
    expect run_command("words.ppm -o out --darkest 128").stdout
      == unlifted.replace("Contrasts lost", "Dark grays are lifted to 128.\nContrasts lost")
    expect png.decode(written("out/words.png")) == square(black, white)
  })
}

test "a scan's print stays black beside a lifted sky" with scenarios {
  with_book(() => {
    write_file("scan.ppm", stripes([0xf0ebdc, 0x282328, 0x373c78, 0x322d32]))
    printed = run_command("scan.ppm -o out --paper f0ebdc --print 282328 --darkest 128").stdout
    expect printed.contains("Contrasts lost: 0 of 3 sampled")
    expect grays_in("out/scan.png") == [255, 255, 0, 0, 128, 128, 0, 0]
  })
}

test "the saving is lowered in a lifted book, and the darkest gray isn't" with scenarios {
  with_book(() => {
    write_file("fog.ppm", ppm(square(color.neutral(170), color.neutral(202))))
    expect run_command("fog.ppm -o out --saving 25 --darkening 0 --darkest 90").stdout.contains(
      "lowered from 25 to 15 to keep contrasts.\nDark grays are lifted to 90.\nContrasts lost: 0 "
    )
  })
}

test "nothing is written if lifting would merge two dark rocks" with scenarios {
  with_book(() => {
    write_file("rocks.ppm", stripes([0xffffff, 0x2d2d2d, 0x5a5a5a, 0xffffff]))
    words = "lifting dark grays would lose 1 contrast where ordinary brightness loses 0, "
      + "so try a lower --darkest"
    expect run_command("rocks.ppm -o out --darkest 128") == refusal(words)
    expect run_command("rocks.ppm -o out --darkest 128 --paper ffffff --grain 0") == refusal(words)
    expect run_command("rocks.ppm -o out --darkest 128 --print 141414")
      == refusal("cleaning and {words}, a smaller --grain or other colors")
    expect run_command("out -o again") == refusal(`"out": no such file or folder`)
  })
}

test "a wrong darkest gray exits with 2, and names its option" with scenarios {
  with_book(() => {
    ran = run_command("words.ppm -o out --darkest{each(" 129", " -1", " 90.5", " dark", "=", "")}")
    expect (ran.exit_code, ran.stdout) == (2, "") and ran.stderr.contains("--darkest")
  })
}

test "the report's toner and lost contrasts are those of the grays in the file" with scenarios {
  with_book(() => {
    // Ordinary brightness loses the mangoes, which leaves room to lose the rocks.
    (fruit, foliage, dark_rock, rock) = (0xdc3228, 0x288c32, 0x0a0a0a, 0x4b4b4b)
    colors = [foliage, fruit, foliage, fruit, foliage, 0xffffff, dark_rock, rock, 0, blue_print]
    write_file("rocks.ppm", stripes(colors))
    printed = run_command("rocks.ppm -o out --darkest {each(0, 1, 90, 128)}").stdout

    copies = grays_in("out/rocks.png").map(gray => plain.copied(usual_copier, gray))
    lost = List.filled_by(9, i => (copies[2 * i] - copies[2 * i + 2]).abs()).count(gap => gap < 20)
    percent = 100.0 * F64(copies.sum(level => 255 - level)) / F64(255 * copies.size)
    expect printed.contains("Contrasts lost: {lost} of 9 sampled (ordinary brightness: 4)\n")
    expect printed.contains(" {percent.to_fixed(1)}% (ordinary")
    expect printed.contains("#0a0a0a and #4b4b4b: 1 contrast") == printed.contains("lifted to 128")
  })
}
