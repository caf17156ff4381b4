// Cleaning a scan, with --paper, --print and --grain.
import server/scenarios { CommandResult, run_command, write_file }
import ../main { grays_in, refusal, stripes, with_book }

fn with_scan(scene: fn()) {
  with_book(() => {
    colors = [
      0xf0ebdc, 0xe6e1d2, 0x282328, 0x322d32, 0xf0ebdc, 0xf5e6e1, 0xdc3228, 0xdc3228, 0xf0ebdc,
      0xf0ebdc,
    ]
    write_file("words.ppm", stripes(colors, width: 1))
    scene()
  })
}

test "cream paper comes out white, and print black" with scenarios {
  with_scan(() => {
    expect run_command("words.ppm -o out --paper F0EBDC --print #282328") == CommandResult {
      stdout: """
        Paper is #f0ebdc and print is #282328, with a grain of 10.
        Gray is 30.1% red, 58.6% green and 11.3% blue, the best of 562 weightings.
        Contrasts lost: 0 of 4 sampled (ordinary brightness: 0)

        Toner coverage on the copy:
           33.5% (ordinary 40.9%)  words.ppm
        One book takes about 6.7 of a cartridge's rated pages (ordinary brightness: 8.2).

        No sampled colors merge.

        """,
    }

    expect grays_in("out/words.png") == [255, 255, 0, 0, 255, 255, 120, 120, 255, 255]
  })
}

test "the scanner's lid beside the page is erased, and the report points to the first"
    with scenarios {
  with_book(() => {
    write_file("one.ppm", stripes([0xd7cdaf, 0x282328, 0xd7cdaf]))
    write_file("two.ppm", stripes([0xd7cdaf, 0xffffff, 0xd7cdaf, 0x282328, 0x000000]))
    cleaned = "-o out --paper d7cdaf --print 282328"
    expect run_command("one.ppm two.ppm {cleaned}") == CommandResult {
      stdout: """
        Paper is #d7cdaf and print is #282328, with a grain of 10.
        Gray is 30.1% red, 58.6% green and 11.3% blue, the best of 562 weightings.
        Contrasts lost: 0 of 3 sampled (ordinary brightness: 0)
        Erased as paper or print: 3 contrasts, as at (2, 0) in two.ppm

        Toner coverage on the copy:
           33.3% (ordinary 49.9%)  one.ppm
           40.0% (ordinary 50.0%)  two.ppm
        One book takes about 14.7 of a cartridge's rated pages (ordinary brightness: 20.0).

        No sampled colors merge.

        """,
    }

    write_file("lid.ppm", stripes([0xd7cdaf, 0xd7cdaf, 0xffffff]))
    expect run_command("lid.ppm {cleaned}").stdout
      .contains("print: 1 contrast, as at (4, 0) in lid.ppm\n")
    expect run_command("one.ppm lid.ppm two.ppm {cleaned}").stdout
      .contains("print: 4 contrasts, as at (4, 0) in lid.ppm\n")
  })
}

test "a pair that merges once it's cleaned is listed in its scanned colors" with scenarios {
  with_book(() => {
    write_file("mist.ppm", stripes([0xc8c8c8, 0xa5a5a5, 0x232323, 0x000000]))
    expect run_command("mist.ppm -o out --paper aaaaaa --grain 0") == CommandResult {
      stdout: """
        Paper is #aaaaaa, with a grain of 0.
        Gray is 30.1% red, 58.6% green and 11.3% blue, the best of 562 weightings.
        Contrasts lost: 1 of 3 sampled (ordinary brightness: 1)

        Toner coverage on the copy:
           45.4% (ordinary 68.1%)  mist.ppm
        One book takes about 9.1 of a cartridge's rated pages (ordinary brightness: 13.6).

        Colors that still merge:
          #c8c8c8 and #a5a5a5: 1 contrast on 1 page, as at (2, 0) in mist.ppm

        """,
    }

    expect grays_in("out/mist.png") == [255, 255, 248, 248, 91, 91, 0, 0]
  })
}

test "nothing is written if cleaning would lose a cloud that the scan shows" with scenarios {
  with_book(() => {
    write_file("cloud.ppm", stripes([0xffffff, 0xd7d7d7]))
    expect run_command("cloud.ppm -o out --paper e6e6e6") == refusal(
      "cleaning would lose 1 contrast where ordinary brightness loses 0, so try a smaller --grain or other colors"
    )
    expect run_command("out -o again") == refusal(`"out": no such file or folder`)
  })
}

test "auto finds one paper and one print for the whole book, a channel at a time" with scenarios {
  with_book(() => {
    write_file(
      "a.ppm",
      stripes([0xf0ebdc, 0xf5e1d7, 0x281e2d, 0x23281e, 0xebf0e1, 0xebf0e1], width: 1),
    )
    write_file("b.ppm", stripes([0x96c8f0, 0x501914, 0x91c8f0, 0x551914]))
    expect run_command("a.ppm b.ppm -o out --paper auto --print auto --grain 5") == CommandResult {
      stdout: """
        Paper is #ebe1e1 and print is #281914, with a grain of 5.
        Gray is 30.1% red, 58.6% green and 11.3% blue, the best of 562 weightings.
        Contrasts lost: 0 of 5 sampled (ordinary brightness: 0)

        Toner coverage on the copy:
           32.7% (ordinary 38.9%)  a.ppm
           59.0% (ordinary 64.3%)  b.ppm
        One book takes about 18.3 of a cartridge's rated pages (ordinary brightness: 20.6).

        No sampled colors merge.

        """,
    }

    expect grays_in("out/a.png") == [255, 254, 6, 16, 255, 255]
    expect grays_in("out/b.png") == [214, 214, 28, 28, 213, 213, 34, 34]
  })
}

test "auto takes print to be pure black in a book that has none" with scenarios {
  with_book(() => {
    write_file("mango.ppm", stripes([0xf0ebdc, 0xdc3228, 0x288c32, 0xf0ebdc]))
    expect run_command("mango.ppm -o out --print auto --grain 0 --format pgm") == CommandResult {
      stdout: """
        Print is #000000, with a grain of 0.
        Gray is 46.9% red, 43.8% green and 9.4% blue, the best of 562 weightings.
        Contrasts lost: 0 of 3 sampled (ordinary brightness: 1)

        Toner coverage on the copy:
           33.4% (ordinary 43.1%)  mango.ppm
        One book takes about 6.7 of a cartridge's rated pages (ordinary brightness: 8.6).

        No sampled colors merge.

        """,
    }
  })
}

test "one color can be found and the other named" with scenarios {
  with_scan(() => {
    (asked, line) = each(
      ("--paper auto --print 101010", "Paper is #f0ebdc and print is #101010,"),
      ("--paper e0e0e0 --print auto", "Paper is #e0e0e0 and print is #282328,"),
    )
    expect run_command("words.ppm -o out {asked}").stdout.starts_with(line)
  })
}

test "the colors and the grain can be at their limits" with scenarios {
  with_scan(() => {
    printed = run_command("words.ppm -o out --paper 969696 --print 505050 --grain 30").stdout
    expect printed.starts_with("Paper is #969696 and print is #505050, with a grain of 30.\n")
  })
}

test "a wrong color or grain exits with 2, and names its option" with scenarios {
  with_scan(() => {
    wrong = each(
      "--paper f0eb95",
      "--paper f095dc",
      "--paper 95ebdc",
      "--paper fff",
      "--paper=",
      "--paper AUTO",
      "--print 282351",
      "--print 285128",
      "--print 512328",
      "--print black",
      "--grain 10",
      "--grain 31 --paper f0ebdc",
      "--grain -1 --print 282328",
    )
    ran = run_command("words.ppm -o out {wrong}")
    expect (ran.exit_code, ran.stdout) == (2, "") and ran.stderr.contains(wrong[..7])
  })
}
