import io
import system { FakeDisk }
import ./color { black, white }
import ./pages { PageError }
import ./picture { Picture }
import ./plain
import ./png
import ./samples { leaf, mango, square }
import ./png_files

with Fs, Disk, FileInfo, FileControl = FakeDisk.new()

const usual_copier = Copier { darkening: 15 }

fn surveyed(pictures: [Picture], draft_room: Int) -> Survey {
  book = List.filled_by(pictures.size, i => {
    io.save("./{i}.in", png_files.of_picture(pictures[i]))
    pages.page_at("./{i}.in", "./{i}.png")
  })

  survey(book, 15, usual_copier, draft_room)
}

test "whatever was drafted, and in whatever order, each page gets the chosen conversion" {
  // The first pages lead to a guess that the later ones overturn.
  pictures = [square(black, white), square(black, white), square(mango, leaf), square(leaf, mango)]
  draft_room = each(0, 1, 1 << 20)
  simulate(only: [], () => {
    var found = surveyed(pictures, draft_room)
    chosen = found.choose(15)
    expect found.trial.lost(chosen) == 0
    written = found.write_pages(chosen)
    for i, picture in pictures {
      expect png.decode(io.read("./{i}.png")).rgb
        == plain.grays(picture, chosen).flat_map(gray => [gray, gray, gray])
      expect written[i].coverage == F64(plain.ink(picture, chosen, usual_copier)) / (255.0 * 64.0)
    }
  })
}

test "a page that changes after it was drafted is refused" {
  var found = surveyed(List.filled(8, square(black, white)), 1 << 20)
  chosen = found.choose(15)
  expect found.pages[7].draft?.conversion == chosen

  io.save("7.in", png_files.of_picture(square(white, black)))
  expect found.write_pages(chosen) fails PageError.changed(_)
  expect not io.exists("7.png")
}
