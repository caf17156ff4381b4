// The report's list of the colors that still merge.
import server/scenarios { CommandResult, run_command, write_file }
import ../color { black }
import ../main { stripes, with_book }
import ../samples { ppm, square }

test "the report points out colors that no weighting keeps apart" with scenarios {
  with_book(() => {
    write_file("night.ppm", ppm(square(color.neutral(33), black)))
    expect run_command("words.ppm night.ppm -o gray --darkening 25").stdout.ends_with("""
      Colors that still merge:
        #000000 and #212121: 16 contrasts on 1 page, as at (2, 2) in night.ppm

      """)
    printed = run_command("night.ppm -o gray --darkening 25 --pairs 0").stdout
    expect printed.ends_with("merge:\n  Raise --pairs to list the other 16 contrasts.\n")
  })
}

test "the whole report on a night that a dark copier merges with black" with scenarios {
  with_book(() => {
    write_file("night.ppm", stripes([0xffffff, 0x000000, 0x232323, 0xffffff]))
    expect run_command("night.ppm -o out --darkening 25 --saving 0") == CommandResult {
      stdout: """
        Gray is 30.1% red, 58.6% green and 11.3% blue, the best of 562 weightings.
        Contrasts lost: 1 of 3 sampled (ordinary brightness: 1)

        Toner coverage on the copy:
           49.4% (ordinary 49.4%)  night.ppm
        One book takes about 9.9 of a cartridge's rated pages (ordinary brightness: 9.9).

        Colors that still merge:
          #000000 and #232323: 1 contrast on 1 page, as at (4, 0) in night.ppm

        """,
    }
  })
}

// Each pair of colors, `count` times over, with white paper around it.
fn write_pairs(name: Str, pairs: [(Int, Int, Int)]) {
  colors = pairs.flat_map(((first, second, count)) => [0xffffff, first, second].repeat(count))
  write_file(name, stripes(colors + [0xffffff]))
}

test "a short list has the commonest pairs, even one that's split among shades" with scenarios {
  with_book(() => {
    write_pairs("pairs.ppm", [
      (0x646464, 0xaa6464, 13),
      (0x646464, 0x649664, 13),
      (0x7d6464, 0x7d64a0, 4),
      (0x826464, 0x8264a0, 3),
      (0x1e9664, 0x1e96a0, 5),
    ])
    first = "  #7d6464 and #7d64a0: 7 contrasts on 1 page, as at (160, 0) in pairs.ppm\n"
    (limit, list) = each(
      (0, "  Raise --pairs to list the other 12 contrasts.\n"),
      (1, "{first}  Raise --pairs to list the other 5 contrasts.\n"),
      (2, "{first}  #1e9664 and #1e96a0: 5 contrasts on 1 page, as at (202, 0) in pairs.ppm\n"),
    )
    expect run_command("pairs.ppm -o out --pairs {limit}") == CommandResult {
      stdout: """
        Gray is 31.3% red, 59.4% green and 9.4% blue, the best of 562 weightings.
        Contrasts lost: 12 of 114 sampled (ordinary brightness: 25)

        Toner coverage on the copy:
           35.7% (ordinary 46.3%)  pairs.ppm
        One book takes about 7.1 of a cartridge's rated pages (ordinary brightness: 9.3).

        Colors that still merge:
        {list}
        """,
    }
  })
}

test "a pair's shades are counted together even if they're on different pages" with scenarios {
  with_book(() => {
    write_pairs("one.ppm", [
      (0x646464, 0xaa6464, 21),
      (0x646464, 0x649664, 21),
      (0x7d6464, 0x7d64a0, 4),
      (0x1e9664, 0x1e96a0, 6),
    ])
    write_pairs("two.ppm", [(0x826464, 0x8264a0, 3), (0xc83228, 0xc83264, 5)])
    expect run_command("one.ppm two.ppm -o out --pairs 2") == CommandResult {
      stdout: """
        Gray is 31.3% red, 59.4% green and 9.4% blue, the best of 562 weightings.
        Contrasts lost: 18 of 180 sampled (ordinary brightness: 39)

        Toner coverage on the copy:
           35.8% (ordinary 46.4%)  one.ppm
           36.4% (ordinary 46.9%)  two.ppm
        One book takes about 14.4 of a cartridge's rated pages (ordinary brightness: 18.7).

        Colors that still merge:
          #7d6464 and #7d64a0: 7 contrasts on 2 pages, as at (256, 0) in one.ppm
          #1e9664 and #1e96a0: 6 contrasts on 1 page, as at (280, 0) in one.ppm
          Raise --pairs to list the other 5 contrasts.

        """,
    }
  })
}
