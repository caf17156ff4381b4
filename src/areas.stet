// Sees a page as areas, where its pixels would mislead: where one color blends into another, where
// either is made of dots, and where an outline lies between two of the sampler's points.
import ./borders
import ./cells { zip }
import ./change { is_third_color }
import ./color { distinct_levels }
import ./contrast { Contrast }
import ./dots
import ./overview { Overview, color_in, rough_levels }
import ./smoothing
import ./taps

// A cell is in `explained` if it's among dots, or on one of the borders.
pub type Areas { view: Overview, explained: List<u8>, pub readonly borders: List<Contrast> }

// `grid_step` is how many pixels apart the sampler's points are.
pub fn Areas.new(take view: Overview, grid_step: Int) -> Areas {
  dotted = dots.find(view)

  // Smoothing takes in the cells around, and the pixels show print and sharp edges better.
  near_sharp = view.cells.slide(sharp_cells(view, dotted), 1, taps.highest)
  (found, explained) =
    borders.find(view.cells, smoothing.colors(view), near_sharp, dotted, grid_step)
  Areas { view, explained, borders: found }
}

// Whether a pixel is in a place whose contrasts are all among `borders`.
pub fn Areas.explains(self, x: Int, y: Int) -> Bool { @explained[@view.cells.nearest(x, y)] != 0 }

// Whether an outline or paper lies between a contrast's points, the first of which is at (x, y).
// Points that are within a millimeter are neighbors whatever is between them.
pub fn Areas.is_parted(self, contrast: Contrast, x: Int, y: Int) -> Bool {
  (cells, across, down) = (@view.cells, contrast.x - x, contrast.y - y)
  if not cells.exceeds_a_millimeter(across, down) { return false }

  parts = max(across.abs(), down.abs()) / cells.side + 1
  for part in 1..parts {
    at = cells.nearest(x + across * part / parts, y + down * part / parts)
    if is_third_color(color_in(@view.colors, at), contrast.first, contrast.second) { return true }
  }

  false
}

// The cells that hold two distinct colors, over and above the noise or the shading around them.
fn sharp_cells(view: Overview, dotted: [u8]) -> List<u8> {
  ground = view.cells.slide(view.calmest, 1, taps.lowest)
  sharp = zip(ground, view.roughest, (calm, rough) => {
    u8(rough >= distinct_levels + min(calm, rough_levels))
  })

  zip(sharp, dotted, (is_sharp, is_dotted) => is_sharp & ~is_dotted)
}
