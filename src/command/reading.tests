// Which files are pages, and what a gray page keeps of its color one.
import server/scenarios { CommandResult, read_file_bytes, run_command, write_file }
import ../color { black, white }
import ../main { grays_in, refusal, stripes, with_book, with_two_pages, written }
import ../png_files
import ../png_writer { chunk }
import ../samples { ppm, square }

test "a PGM with a comment and two bytes to a pixel is a page" with scenarios {
  with_book(() => {
    pixels = [u8(0x7f), 0x40, 0, 0x7f].flat_map(byte => [byte; 4])
    write_file("deep.pgm", concat(["P5\n# scanned\n8 1\n32639\n", pixels]))
    expect run_command("deep.pgm -o out") == CommandResult {
      stdout: """
        Gray is 30.1% red, 58.6% green and 11.3% blue, the best of 562 weightings.
        Contrasts lost: 0 of 3 sampled (ordinary brightness: 0)

        Toner coverage on the copy:
           37.1% (ordinary 41.0%)  deep.pgm
        One book takes about 7.4 of a cartridge's rated pages (ordinary brightness: 8.2).

        No sampled colors merge.

        """,
    }
  })
}

test "a missing or damaged page is reported before anything is written" with scenarios {
  with_book(() => {
    write_file("torn.ppm", "P6 9 9 255\nabc")
    expect run_command("mango.ppm torn.ppm -o gray")
      == refusal("can't read torn.ppm: it's cut short")
    expect run_command("lost.ppm -o gray") == refusal(`"lost.ppm": no such file or folder`)
    expect read_file_bytes("gray/mango.png") is none
  })
}

test "a PPM that lacks its last byte, or has a second picture, refuses the book" with scenarios {
  with_two_pages(() => {
    page = stripes([0xffffff, 0x000000, 0xffffff])
    write_file("torn.ppm", page[..page.size - 1])
    write_file("both.ppm", page + page)
    expect run_command("a.ppm torn.ppm -o out") == refusal("can't read torn.ppm: it's cut short")
    expect run_command("both.ppm -o out") == refusal(
      "can't read both.ppm: it has more data after the picture, and each page needs a file of its own"
    )
    expect read_file_bytes("out/a.png") is none and read_file_bytes("out/both.png") is none
  })
}

test "a height that only a header claims is refused, even while the page is being drafted"
    with scenarios {
  with_book(() => {
    one_band = List.filled(64 * 2501, u8(0))
    write_file("tall.png", png_files.file_of(20_000, 0x7fff_ffff, [1, 0, 0], one_band))
    for i in 0..8 { write_file("{i}.ppm", ppm(square(black, white))) }
    pages = List.filled_by(8, i => "{i}.ppm").join(" ")
    expect run_command("{pages} tall.png -o gray --format {each("pgm", "png")}")
      == refusal("can't read tall.png: it's cut short")
  })
}

test "a page that's stored on its side stays upright" with scenarios {
  with_book(() => {
    page = png_files.of_picture(samples.painted(4, 2, (x, _) => if x < 1 { black } else { white }))
    write_file("side.png", png_files.with_chunk(page, "IDAT", chunk("eXIf", png_files.exif_of(6))))
    expect run_command("side.png -o out").exit_code == 0
    expect png_files.bodies(written("out/side.png"), "eXIf") == [png_files.exif_of(6)]
    expect grays_in("out/side.png") == [0, 255, 255, 255, 0, 255, 255, 255]
  })
}

test "a gray PNG gets any orientation of 2 to 8 from before the pixels, and no other Exif" (
  exif: png_files.Exif,
  is_before_pixels: Bool,
  is_interlaced: Bool,
) with scenarios {
  set_time_limit(120s)

  with_book(() => {
    // An interlaced page is read whole, and the last of several pages is drafted.
    page = png_files.file_of(1, 1, [8, 2, u8(is_interlaced)], "\0abc")
    next = if is_before_pixels { "IDAT" } else { "IEND" }
    names = List.filled_by(6, i => "{i}.png")
    for name in names {
      write_file(name, png_files.with_chunk(page, next, chunk("eXIf", exif.bytes())))
    }

    write_file("plain.png", page)
    expect run_command("plain.png {names.join(" ")} -o out").exit_code == 0

    expected = if is_before_pixels and 2 <= exif.orientation <= 8 {
      kept = chunk("eXIf", png_files.exif_of(u8(exif.orientation)))
      png_files.with_chunk(written("out/plain.png"), "IDAT", kept)
    } else {
      written("out/plain.png")
    }

    for name in names { expect written("out/{name}") == expected }
  })
}
