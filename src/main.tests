// Runs the real main on a simulated machine. The tests in command/ share these helpers, and each
// file there has one subject.
import server/scenarios { CommandResult, read_file_bytes, run_command, write_file }
import ./color { Color, black, white }
import ./png
import ./samples { leaf, mango, ppm, square }

pub const red_print = 0xdc1e1e
pub const blue_print = 0x1e46d2

pub fn with_book(scene: fn()) {
  scenarios.run(main, autostart: false, () => {
    write_file("mango.ppm", ppm(square(mango, leaf)))
    write_file("words.ppm", ppm(square(black, white)))
    scene()
  })
}

pub fn with_two_pages(scene: fn()) {
  with_book(() => {
    write_file("a.ppm", stripes([0xffffff, 0x000000, 0xffffff, red_print, 0xffffff]))
    write_file("b.ppm", stripes([0xffffff, 0x000000, 0x000000, 0xffffff], width: 1))
    scene()
  })
}

// A PPM that's one pixel high, with a stripe of each color, which is given as 0xrrggbb.
pub fn stripes(colors: [Int], width: Int = 2) -> List<u8> {
  ppm(samples.painted(width * colors.size, 1, (x, _) => {
    rgb = colors[x / width]
    Color { red: u8(rgb >> 16), green: u8(rgb >> 8 & 255), blue: u8(rgb & 255) }
  }))
}

pub fn written(path: Str) -> List<u8> {
  read_file_bytes(path) else panic("the page wasn't written")
}

pub fn grays_in(path: Str) -> List<u8> {
  png.decode(written(path)).rgb.chunks(3).map(rgb => rgb[0])
}

pub fn refusal(message: Str) -> CommandResult {
  CommandResult { exit_code: 1, stderr: "graybook: {message}\n" }
}

test "a wrong command line exits with 2" with scenarios {
  with_book(() => {
    expect run_command(each("mango.ppm", "-o gray", "mango.ppm -o gray --saving 26")).exit_code == 2
  })
}
