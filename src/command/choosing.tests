// Which grays a book's colors get, and the report on that.
import server/scenarios { CommandResult, run_command, write_file }
import ../color { black, white }
import ../main { blue_print, grays_in, red_print, stripes, with_book, written }
import ../netpbm
import ../png
import ../samples { leaf, mango, ppm, square }

test "black print on white paper comes out unchanged" with scenarios {
  with_book(() => {
    expect run_command("mango.ppm words.ppm -o gray --format pgm --saving 25").exit_code == 0
    expect netpbm.decode(written("gray/words.pgm")) == square(black, white)
  })
}

test "a color has one gray on every page, though each page alone would choose another"
    with scenarios {
  with_book(() => {
    write_file("leaf.ppm", ppm(square(leaf, mango)))
    expect run_command("mango.ppm leaf.ppm -o gray --format pgm").exit_code == 0
    first = netpbm.decode(written("gray/mango.pgm"))
    (mango_gray, leaf_gray) = (samples.pixel(first, 3, 3), samples.pixel(first, 0, 0))
    expect color.are_distinct(mango_gray, leaf_gray)
    expect first == square(mango_gray, leaf_gray)
    expect netpbm.decode(written("gray/leaf.pgm")) == square(leaf_gray, mango_gray)
  })
}

test "a page that was drafted gets the same file and toner as one that wasn't" with scenarios {
  with_book(() => {
    // The first page is read before there's any guess, and the last once the guess is trusted. On a
    // gray page the guess is right, since no weighting does better than the ordinary one.
    names = List.filled_by(10, i => "{i}.ppm")
    for name in names { write_file(name, ppm(square(color.neutral(100), white))) }
    format = each("pgm", "png")
    printed = run_command("{names.join(" ")} -o gray --format {format} --darkening 25").stdout
    expect written("gray/9.{format}") == written("gray/0.{format}")

    first_line =
      printed.lines().first_where(line => line.ends_with("0.ppm")) else panic("it's listed")
    expect printed.contains(first_line.replace("0.ppm", "9.ppm"))
  })
}

test "the report on a page that's a quarter black" with scenarios {
  with_book(() => {
    expect run_command("words.ppm -o gray").stdout == """
      Gray is 30.1% red, 58.6% green and 11.3% blue, the best of 562 weightings.
      Contrasts lost: 0 of 16 sampled (ordinary brightness: 0)

      Toner coverage on the copy:
         25.0% (ordinary 25.0%)  words.ppm
      One book takes about 5.0 of a cartridge's rated pages (ordinary brightness: 5.0).

      No sampled colors merge.

      """
  })
}

test "red print stays dark enough to read" with scenarios {
  with_book(() => {
    write_file("words.ppm", stripes([0xffffff, 0x000000, 0xffffff, red_print, 0xffffff]))
    expect run_command("words.ppm -o out") == CommandResult {
      stdout: """
        Gray is 30.1% red, 58.6% green and 11.3% blue, the best of 562 weightings.
        Contrasts lost: 0 of 4 sampled (ordinary brightness: 0)

        Toner coverage on the copy:
           32.7% (ordinary 35.8%)  words.ppm
        One book takes about 6.5 of a cartridge's rated pages (ordinary brightness: 7.2).

        No sampled colors merge.

        """,
    }

    expect grays_in("out/words.png") == [255, 255, 0, 0, 255, 255, 130, 130, 255, 255]
  })
}

test "blue print stays dark too, and a pale tint doesn't turn white" with scenarios {
  with_book(() => {
    write_file("words.ppm", stripes([0xffffff, 0x000000, 0xffffff, blue_print, 0xffffff]))
    write_file("tint.ppm", stripes([0xffffff, 0xffffcd, 0xffffcd, 0xffffff], width: 1))
    expect run_command("words.ppm tint.ppm -o out") == CommandResult {
      stdout: """
        Gray is 30.1% red, 58.6% green and 11.3% blue, the best of 562 weightings.
        Contrasts lost: 0 of 4 sampled (ordinary brightness: 0)

        Toner coverage on the copy:
           33.6% (ordinary 36.5%)  words.ppm
            1.8% (ordinary  1.8%)  tint.ppm
        One book takes about 7.1 of a cartridge's rated pages (ordinary brightness: 7.7).

        No sampled colors merge.

        """,
    }

    expect grays_in("out/words.png") == [255, 255, 0, 0, 255, 255, 117, 117, 255, 255]
    expect grays_in("out/tint.png") == [255, 249, 249, 255]
  })
}

test "the nearest weighting that keeps a contrast wins, and toner decides between those as near"
    with scenarios {
  with_book(() => {
    (fruit, foliage) = (0xbe3728, 0x238737)
    write_file("mango.ppm", stripes([0xffffff, foliage, fruit, foliage, 0xffffff]))
    expect run_command("mango.ppm -o out") == CommandResult {
      stdout: """
        Gray is 12.5% red, 75.0% green and 12.5% blue, the best of 562 weightings.
        Contrasts lost: 0 of 4 sampled (ordinary brightness: 2)

        Toner coverage on the copy:
           35.5% (ordinary 45.6%)  mango.ppm
        One book takes about 7.1 of a cartridge's rated pages (ordinary brightness: 9.1).

        No sampled colors merge.

        """,
    }

    write_file("sky.ppm", stripes([0x6496fa], width: 12))
    expect run_command("mango.ppm sky.ppm -o out") == CommandResult {
      stdout: """
        Gray is 12.5% red, 71.9% green and 15.6% blue, the best of 562 weightings.
        Contrasts lost: 0 of 4 sampled (ordinary brightness: 2)

        Toner coverage on the copy:
           35.8% (ordinary 45.6%)  mango.ppm
           38.8% (ordinary 56.9%)  sky.ppm
        One book takes about 14.9 of a cartridge's rated pages (ordinary brightness: 20.5).

        No sampled colors merge.

        """,
    }
  })
}

test "the report says when the saving was lowered, and the page gets the lower one" with scenarios {
  with_book(() => {
    write_file("fog.ppm", ppm(square(color.neutral(170), color.neutral(202))))
    printed = run_command("fog.ppm -o gray --saving 25 --darkening 0").stdout
    expect printed.contains("The saving was lowered from 25 to 15 to keep contrasts.\n")

    // A saving of 25 would print these as 206 and 218.
    expect png.decode(written("gray/fog.png")) == square(color.neutral(191), color.neutral(212))
  })
}

test "the whole report on a fog that needs a lower saving" with scenarios {
  with_book(() => {
    write_file("fog.ppm", stripes([0xffffff, 0xaaaaaa, 0xcdcdcd, 0xffffff]))
    expect run_command("fog.ppm -o out --saving 25 --darkening 0") == CommandResult {
      stdout: """
        Gray is 30.1% red, 58.6% green and 11.3% blue, the best of 562 weightings.
        The saving was lowered from 25 to 15 to keep contrasts.
        Contrasts lost: 0 of 3 sampled (ordinary brightness: 0)

        Toner coverage on the copy:
           10.3% (ordinary 13.2%)  fog.ppm
        One book takes about 2.1 of a cartridge's rated pages (ordinary brightness: 2.6).

        No sampled colors merge.

        """,
    }
  })
}

test "a sky, an outline and a fence on tiny pages are sampled by their pixels" with scenarios {
  with_book(() => {
    fade = List.filled_by(40, x => 0x6496fa + x / 2 * 0x050000 + x / 3 * 0x000500)
    write_file("sky.ppm", stripes(fade, width: 1))
    expect run_command("sky.ppm -o out").stdout
      .contains("lost: 0 of 0 sampled (ordinary brightness: 0)")

    (green, brown) = (0x5a8c3c, 0xb45f3c)
    write_file("outline.ppm", stripes([green, green, 0, brown, brown, 0, green, green]))
    expect run_command("outline.ppm -o out").stdout.starts_with("""
      Gray is 30.1% red, 58.6% green and 11.3% blue, the best of 562 weightings.
      Contrasts lost: 0 of 4 sampled (ordinary brightness: 0)
      """)

    write_file("fence.ppm", concat(["P6\n8 4\n51\n", [u8(18), 28, 12, 36, 19, 12].repeat(16)]))
    expect run_command("fence.ppm -o out").stdout.starts_with("""
      Gray is 65.6% red, 25.0% green and 9.4% blue, the best of 562 weightings.
      Contrasts lost: 0 of 28 sampled (ordinary brightness: 28)
      """)
  })
}
