// Gathers the contrasts that are still lost into a few pairs of colors that a person can act on.
import ./at_risk { Repeated }
import ./color { Color, are_distinct }
import ./contrast { Contrast }
import ./contrast_rows { visible_gap }
import ./conversion { Conversion, Copier }

// Lost contrasts between much the same two colors. Pages are positions in the book.
pub data Merge { example: Contrast, example_page: Size, pages: Set<Size>, count: Int }

// A scan has countless shades of each color. Counting them by coarse bins first leaves few enough
// groups to compare with each other.
pub type Merges { by_bins: Map<(Int, Int), Merge> }

pub fn Merges.new() -> Merges { Merges { by_bins: Map() } }

pub fn Merges.add_page(
  edit self,
  page: Size,
  contrasts: [Repeated],
  conversion: Conversion,
  copier: Copier,
) {
  for repeated in contrasts {
    contrast = repeated.contrast
    if not is_lost(contrast, conversion, copier) { continue }

    (a, b) = (bin(contrast.first), bin(contrast.second))
    edit merge = @by_bins.get_or_insert_by((min(a, b), max(a, b)), () => Merge {
      example: contrast,
      example_page: page,
      pages: Set(),
      count: 0,
    })

    merge.count += repeated.count
    merge.pages.add(page)
  }
}

// At most `limit` pairs, commonest first. Each takes in the smaller groups that look like it, and
// may then pass an earlier one, so they're all gathered before the list is cut.
pub fn Merges.commonest(self, limit: Size) -> List<Merge> {
  var left = @by_bins.values().sorted_by(merge => merge.count), found = List<Merge>()
  loop {
    decreases left.size

    var merge = left.pop() else break
    for other in left {
      if look_alike(merge.example, other.example) {
        merge.count += other.count
        merge.pages.add_all(other.pages)
      }
    }

    left.retain(other => not look_alike(merge.example, other.example))
    found.push(merge)
  }

  found.sort_by(merge => -merge.count)
  found.truncate(limit)
  found
}

fn is_lost(contrast: Contrast, conversion: Conversion, copier: Copier) -> Bool {
  first = copier.copied(conversion.gray(contrast.first))
  second = copier.copied(conversion.gray(contrast.second))
  (Int(first) - second).abs() < visible_gap
}

fn bin(color: Color) -> Int {
  (Int(color.red) / 32 * 8 + color.green / 32) * 8 + color.blue / 32
}

fn look_alike(a: Contrast, b: Contrast) -> Bool {
  [(b.first, b.second), (b.second, b.first)].any(((first, second)) => {
    not are_distinct(a.first, first) and not are_distinct(a.second, second)
  })
}
