// Finds the parts of a page that are made of dots: halftones, dithering and heavy noise.
//
// Print has patches of plain ground between its strokes, and dots don't. But a small part of a
// letter can pass for dots, and the edge of some dots for print. So they're first found where they
// fill a square of some 3.5 mm, and are then followed to their edges.
import ./cells { at_least, zip }
import ./overview { Overview, rough_levels }
import ./taps

// A cell is busy if it's rough, and even its calmest patch has a third of its spread.
const calm_divisor = 3

// This many of a square's 49 cells have to be busy, since noise and error diffusion leave a few
// calm patches by chance.
const square_radius = 3
const least_busy_cells = 40

// How many cells dots are followed for, from such a square's middle into a corner or across detail.
const max_growth = 10

// The outermost dots, and the page's last pixels, can be this far from a rough cell.
const fringe = 2

// A map with 1 for the cells that are among dots or beside them, and 0 for the others.
pub fn find(view: Overview) -> List<u8> {
  cells = view.cells

  // Nothing repeats within a pixel.
  if cells.side == 1 { return List.filled(cells.map_size(), u8(0)) }

  busy = zip(view.calmest, view.roughest, (calm, rough) => {
    u8(rough >= rough_levels and calm >= rough / calm_divisor)
  })

  counts = cells.slide(busy, square_radius, taps.sum)
  var dots = at_least(counts, least_busy_cells)
  if not dots.has(1) { return dots }

  for _ in 0..max_growth {
    dots = zip(cells.slide(dots, 1, taps.highest), view.roughest, (is_near, rough) => {
      if rough >= rough_levels { is_near } else { 0 }
    })
  }

  cells.slide(dots, fringe, taps.highest)
}
