// Where the gray pages go, and which files they may replace.
import file_details
import server/scenarios { CommandResult, read_file_bytes, run_command, write_file }
import ../color { black, white }
import ../main { refusal, stripes, with_book, with_two_pages, written }
import ../netpbm
import ../png_files
import ../samples { leaf, mango, ppm, square }

fn in_the_way(name: Str) -> CommandResult {
  refusal("{name} isn't a gray picture, so move it or choose another folder for --out")
}

test "no page is overwritten" with scenarios {
  with_book(() => {
    write_file("cover.pgm", "P5 1 1 255\na")
    expect run_command("cover.pgm -o . --format pgm")
      == refusal("cover.pgm would be overwritten, so choose another folder for --out")
    expect written("cover.pgm") == "P5 1 1 255\na".bytes
    expect run_command("mango.ppm old/Mango.ppm -o gray")
      == refusal("mango.ppm and old/Mango.ppm would be written to the same file")
  })
}

test "two pages whose names differ only by folder and case are refused" with scenarios {
  with_book(() => {
    for name in ["mango.ppm", "old/Mango.ppm"] {
      write_file(name, stripes([0xffffff, 0x000000, 0xffffff]))
    }

    expect run_command("mango.ppm old/Mango.ppm -o out")
      == refusal("mango.ppm and old/Mango.ppm would be written to the same file")
    expect read_file_bytes("out/mango.png") is none
  })
}

test "no page is lost on a disk that takes two spellings for one name" with scenarios {
  with_book(() => {
    // In the last pair, the second accent is a character of its own.
    (first, second) = each(("Ñame", "ñame"), ("caf\u{e9}", "cafe\u{301}"))
    scenarios.main_host().edit_disk(disk => disk.ignores_case = true)
    write_file("a/{first}.ppm", ppm(square(mango, leaf)))
    write_file("b/{second}.ppm", ppm(square(black, white)))
    expect run_command("a/{first}.ppm b/{second}.ppm -o gray")
      == refusal("a/{first}.ppm and b/{second}.ppm would be written to the same file")
  })
}

test "a color original that isn't in the run is left alone" with scenarios {
  with_book(() => {
    original = png_files.of_picture(square(mango, leaf))
    write_file("scans/mango.png", original)
    write_file("masters/mango.png", original)
    expect run_command("scans/mango.png -o masters") == in_the_way("masters/mango.png")
    expect written("masters/mango.png") == original
  })
}

test "a color picture or a text under the last page's name refuses the whole book" with scenarios {
  with_two_pages(() => {
    (format, older) =
      each(("pgm", "P6\n2 1\n51\n,\u{6}\u{6}\u{8}\u{1c}\n"), ("png", "Order 40 copies.\n"))
    write_file("out/b.{format}", older)
    expect run_command("a.ppm b.ppm -o out --format {format}") == in_the_way("out/b.{format}")
    expect written("out/b.{format}") == older.bytes
    expect run_command("out/a.{format} -o again")
      == refusal("\"out/a.{format}\": no such file or folder")
  })
}

test "the first file that's in the way is named, and a page of the run before any" with scenarios {
  with_two_pages(() => {
    for name in ["a", "b"] { write_file("out/{name}.png", "") }
    expect run_command("a.ppm b.ppm -o out") == in_the_way("out/a.png")
    expect run_command("b.ppm a.ppm -o out") == in_the_way("out/b.png")

    write_file("out/c.png", ppm(square(mango, leaf)))
    scenarios.main_host().edit_disk(disk => {
      with Fs, Disk, FileInfo, FileControl = edit disk {
        file_details.make_symlink("loop.png", "out/loop.png")
      }
    })

    write_file("loop.ppm", ppm(square(black, white)))
    expect run_command("a.ppm loop.ppm -o out") == in_the_way("out/a.png")
    expect run_command("loop.ppm a.ppm -o out") == in_the_way("out/loop.png")
    expect run_command("{each("a.ppm", "loop.ppm")} out/c.png -o out")
      == refusal("out/c.png would be overwritten, so choose another folder for --out")
  })
}

test "a gray page of the run is reported before a text that's in an earlier page's way"
    with scenarios {
  with_two_pages(() => {
    write_file("out/a.pgm", "Order 40 copies.\n")
    write_file("out/b.pgm", "P5\n2 1\n255\nAB")
    expect run_command("a.ppm out/b.pgm -o out --format pgm")
      == refusal("out/b.pgm would be overwritten, so choose another folder for --out")
    expect written("out/a.pgm") == "Order 40 copies.\n".bytes
    expect written("out/b.pgm") == "P5\n2 1\n255\nAB".bytes
  })
}

test "a file that can't be read is in the way, even if it's gray" with scenarios {
  with_two_pages(() => {
    scenarios.main_host().edit_disk(disk => {
      disk.write_file("out/b.png", "P5 1 1 255\na")
      with Fs, Disk, FileInfo, FileControl = edit disk { file_details.chmod("out/b.png", 0o200) }
    })

    expect run_command("a.ppm b.ppm -o out") == refusal(
      "can't read out/b.png: access is denied, so move it or choose another folder for --out"
    )
    expect read_file_bytes("out/a.png") is none
  })
}

test "a book can be converted again, into the same folder" with scenarios {
  with_two_pages(() => {
    format = each("png", "pgm")
    expect run_command("a.ppm b.ppm -o out --format {format} --saving 0").exit_code == 0
    first = written("out/a.{format}")
    expect run_command("a.ppm b.ppm -o out --format {format}").exit_code == 0
    expect written("out/a.{format}") != first
  })
}

test "an old gray page is replaced, and other files in the folder don't matter" with scenarios {
  with_two_pages(() => {
    write_file("out/a.pgm", "P5\n2 1\n255\nAB")
    write_file("out/b.png", "Order 40 copies.\n")
    expect run_command("a.ppm b.ppm -o out --format pgm") == CommandResult {
      stdout: """
        Gray is 30.1% red, 58.6% green and 11.3% blue, the best of 562 weightings.
        Contrasts lost: 0 of 6 sampled (ordinary brightness: 0)

        Toner coverage on the copy:
           32.7% (ordinary 35.8%)  a.ppm
           50.0% (ordinary 50.0%)  b.ppm
        One book takes about 16.5 of a cartridge's rated pages (ordinary brightness: 17.2).

        No sampled colors merge.

        """,
    }

    expect netpbm.decode(written("out/a.pgm")).sheet.width == 10
    expect written("out/b.png") == "Order 40 copies.\n".bytes
  })
}
