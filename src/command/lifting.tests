// Lifting dark grays, with --darkest.
import server/scenarios { CommandResult, run_command, write_file }
import ../color { black, white }
import ../main { blue_print, grays_in, refusal, stripes, with_book, written }
import ../plain
import ../png
import ../samples { ppm, square, usual_copier }

test "a night sky is lifted, and its moon stays as it is" with scenarios {
  with_book(() => {
    write_file("night.ppm", stripes([0xffffff, 0x141e5a, 0xfad728, 0x141e5a, 0xffffff]))
    expect run_command("night.ppm -o out --darkest 90") == CommandResult {
      stdout: """
        Gray is 30.1% red, 58.6% green and 11.3% blue, the best of 562 weightings.
        Dark grays are lifted to 90.
        Contrasts lost: 0 of 4 sampled (ordinary brightness: 0)

        Toner coverage on the copy:
           35.8% (ordinary 43.0%)  night.ppm
        One book takes about 7.2 of a cartridge's rated pages (ordinary brightness: 8.6).

        No sampled colors merge.

        """,
    }

    expect grays_in("out/night.png") == [255, 255, 90, 90, 214, 214, 90, 90, 255, 255]
  })
}

test "a darkest gray of 0 lifts nothing, and isn't reported" with scenarios {
  with_book(() => {
    write_file("plain.ppm", stripes([0xffffff, 0x141e5a, 0xfad728, 0x141e5a, 0xffffff]))
    expect run_command("plain.ppm -o out --darkest 0") == CommandResult {
      stdout: """
        Gray is 30.1% red, 58.6% green and 11.3% blue, the best of 562 weightings.
        Contrasts lost: 0 of 4 sampled (ordinary brightness: 0)

        Toner coverage on the copy:
           39.1% (ordinary 43.0%)  plain.ppm
        One book takes about 7.8 of a cartridge's rated pages (ordinary brightness: 8.6).

        No sampled colors merge.

        """,
    }

    expect grays_in("out/plain.png") == [255, 255, 63, 63, 214, 214, 63, 63, 255, 255]
  })
}

test "a gray at the darkest or just above it isn't moved" with scenarios {
  with_book(() => {
    write_file("steps.ppm", stripes([0x555555, 0xffffff, 0x5a5a5a, 0xffffff, 0x5f5f5f]))
    expect run_command("steps.ppm -o out --darkest 90 --saving 0 --format pgm") == CommandResult {
      stdout: """
        Gray is 30.1% red, 58.6% green and 11.3% blue, the best of 562 weightings.
        Dark grays are lifted to 90.
        Contrasts lost: 0 of 4 sampled (ordinary brightness: 0)

        Toner coverage on the copy:
           46.3% (ordinary 46.7%)  steps.ppm
        One book takes about 9.3 of a cartridge's rated pages (ordinary brightness: 9.3).

        No sampled colors merge.

        """,
    }

    expect written("out/steps.pgm")
      == concat(["P5\n10 1\n255\n", [90, 90, 255, 255, 90, 90, 255, 255, 95, 95]])
  })
}

test "the weightings are judged on the lifted grays" with scenarios {
  with_book(() => {
    write_file("tree.ppm", stripes([0xffffff, 0x145a3c, 0xc82828, 0x145a3c, 0xffffff]))
    write_file("moon.ppm", stripes([0xffffff, 0x141e5a, 0xfad728, 0x141e5a, 0xffffff]))
    expect run_command("tree.ppm moon.ppm -o out --darkest 128") == CommandResult {
      stdout: """
        Gray is 56.3% red, 43.8% green and 0.0% blue, the best of 562 weightings.
        Dark grays are lifted to 128.
        Contrasts lost: 0 of 8 sampled (ordinary brightness: 2)

        Toner coverage on the copy:
           35.3% (ordinary 49.7%)  tree.ppm
           28.0% (ordinary 43.0%)  moon.ppm
        One book takes about 12.7 of a cartridge's rated pages (ordinary brightness: 18.5).

        No sampled colors merge.

        """,
    }

    expect grays_in("out/tree.png") == [255, 255, 128, 128, 166, 166, 128, 128, 255, 255]
    expect grays_in("out/moon.png") == [255, 255, 128, 128, 236, 236, 128, 128, 255, 255]
  })
}

test "a scan is cleaned and then lifted" with scenarios {
  with_book(() => {
    write_file("scan.ppm", stripes([0xf0ebdc, 0x373c78, 0xebcd46, 0xf0ebdc]))
    expect run_command("scan.ppm -o out --paper f0ebdc --print 282328 --darkest 70")
      == CommandResult {
        stdout: """
          Paper is #f0ebdc and print is #282328, with a grain of 10.
          Gray is 30.1% red, 58.6% green and 11.3% blue, the best of 562 weightings.
          Dark grays are lifted to 70.
          Contrasts lost: 0 of 3 sampled (ordinary brightness: 0)

          Toner coverage on the copy:
             26.3% (ordinary 35.2%)  scan.ppm
          One book takes about 5.3 of a cartridge's rated pages (ordinary brightness: 7.0).

          No sampled colors merge.

          """,
      }

    expect grays_in("out/scan.png") == [255, 255, 70, 70, 219, 219, 255, 255]
  })
}

test "black print isn't lifted, and the report has its line though no gray changed" with scenarios {
  with_book(() => {
    unlifted = run_command("words.ppm -o gray").stdout
    expect run_command("words.ppm -o out --darkest 128").stdout
      == unlifted.replace("Contrasts lost", "Dark grays are lifted to 128.\nContrasts lost")
    expect png.decode(written("out/words.png")) == square(black, white)
  })
}

test "a scan's print stays black beside a lifted sky" with scenarios {
  with_book(() => {
    write_file("scan.ppm", stripes([0xf0ebdc, 0x282328, 0x373c78, 0x322d32]))
    printed = run_command("scan.ppm -o out --paper f0ebdc --print 282328 --darkest 128").stdout
    expect printed.contains("Contrasts lost: 0 of 3 sampled")
    expect grays_in("out/scan.png") == [255, 255, 0, 0, 128, 128, 0, 0]
  })
}

test "the saving is lowered in a lifted book, and the darkest gray isn't" with scenarios {
  with_book(() => {
    write_file("fog.ppm", ppm(square(color.neutral(170), color.neutral(202))))
    expect run_command("fog.ppm -o out --saving 25 --darkening 0 --darkest 90").stdout.contains(
      "lowered from 25 to 15 to keep contrasts.\nDark grays are lifted to 90.\nContrasts lost: 0 "
    )
  })
}

test "nothing is written if lifting would merge two dark rocks" with scenarios {
  with_book(() => {
    write_file("rocks.ppm", stripes([0xffffff, 0x2d2d2d, 0x5a5a5a, 0xffffff]))
    words = "lifting dark grays would lose 1 contrast where ordinary brightness loses 0, "
      + "so try a lower --darkest"
    expect run_command("rocks.ppm -o out --darkest 128") == refusal(words)
    expect run_command("rocks.ppm -o out --darkest 128 --paper ffffff --grain 0") == refusal(words)
    expect run_command("rocks.ppm -o out --darkest 128 --print 141414")
      == refusal("cleaning and {words}, a smaller --grain or other colors")
    expect run_command("out -o again") == refusal(`"out": no such file or folder`)
  })
}

test "a wrong darkest gray exits with 2, and names its option" with scenarios {
  with_book(() => {
    ran = run_command("words.ppm -o out --darkest{each(" 129", " -1", " 90.5", " dark", "=", "")}")
    expect (ran.exit_code, ran.stdout) == (2, "") and ran.stderr.contains("--darkest")
  })
}

test "the report's toner and lost contrasts are those of the grays in the file" with scenarios {
  with_book(() => {
    // Ordinary brightness loses the mangoes, which leaves room to lose the rocks.
    (fruit, foliage, dark_rock, rock) = (0xdc3228, 0x288c32, 0x0a0a0a, 0x4b4b4b)
    colors = [foliage, fruit, foliage, fruit, foliage, 0xffffff, dark_rock, rock, 0, blue_print]
    write_file("rocks.ppm", stripes(colors))
    printed = run_command("rocks.ppm -o out --darkest {each(0, 1, 90, 128)}").stdout

    copies = grays_in("out/rocks.png").map(gray => plain.copied(usual_copier, gray))
    lost = List.filled_by(9, i => (copies[2 * i] - copies[2 * i + 2]).abs()).count(gap => gap < 20)
    percent = 100.0 * F64(copies.sum(level => 255 - level)) / F64(255 * copies.size)
    expect printed.contains("Contrasts lost: {lost} of 9 sampled (ordinary brightness: 4)\n")
    expect printed.contains(" {percent.to_fixed(1)}% (ordinary")
    expect printed.contains("#0a0a0a and #4b4b4b: 1 contrast") == printed.contains("lifted to 128")
  })
}
