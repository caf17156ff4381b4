# Notes

## Open questions
- **Must a narrow area of dots count as its average color too?** The ticket gives no least size, but
  asks that print still be found, and a few dots can't be told from a small letter. We take dots to
  be an area from about 3 mm across. A narrower one, such as a halftoned stem, is sampled dot by
  dot.

## Rules that must always hold
1. White paper stays exactly white, and black print stays exactly black. With cleaning, a pixel
   that's at or above the top in every channel comes out exactly white, and one that's at or below
   the bottom in every channel exactly black.
2. One color gets the same gray throughout the book, cleaned or not.
3. The chosen conversion never loses more sampled contrasts than ordinary brightness does. A cleaned
   book never loses more of its unerased contrasts than ordinary brightness does on the uncleaned
   scan.
4. The fast loops give exactly the pixels and the counts that the plain version gives.
5. A darker shade never comes out lighter than a paler one, cleaned or not.
6. The pages that I name are never overwritten, gray or not, and a damaged page is refused, not
   printed wrong.
7. A book gets ordinary weights unless others keep more contrasts from being lost or faint, and then
   the nearest that do best.
8. Converting a book never replaces a file that isn't a gray picture.
9. The report's toner and lost contrasts are those of the grays that were written. An area of dots
   counts as its average color, and is judged by the gray that the book gives that color.
10. Within README.md's limits, soft edges and dots don't hide two areas that would be a contrast if
    they were flat and sharp.
11. A shorter list of merging pairs is always the start of a longer one.
12. A gray PNG shows the same way up as its color page, if that has an Exif orientation of 2 to 8
    before its pixels.

## Other rules
- Ordinary brightness is Rec. 601's, with no cleaning, no toner-saving curve and no lifting, put
  through the same copier.
- Without `--paper` or `--print`, only pure white and pure black are kept exact. A scan's off-white
  paper isn't bleached unasked, though it can then take more toner than with ordinary brightness.
- Cleaning changes each channel before it's weighted. The top is the paper's channel less the grain,
  or 255 without `--paper`. The bottom is the print's plus the grain, or 0 without `--print`. A
  value becomes 255 × (value − bottom) / (top − bottom), rounded to the nearest with halves up, or
  255 from the top up and 0 from the bottom down.
- `auto` finds one color for the book, from every pixel that's within its option's limits in all
  three channels. Each channel is their middle value, or the lower of two. With no such pixel, paper
  is pure white and print is pure black. Transparent pixels count as the white that they show.
- A COLOR's hex digits can be in either case, but `AUTO` is a wrong command line.
- `--darkest N` lifts a gray that's below N to N, after cleaning, weighting and the saving, unless
  rule 1 keeps it black. If N is above 0, the report says so, whether or not any gray changed.
- A color that's pure black, or cleans to it, is never lifted, even in a picture. Every other color
  is, even one whose gray would be 0. So a shadow that's partly pure black can come out speckled.
- Contrasts are sampled, and merging pairs are listed, in the scanned colors. Every weighting is
  judged on the grays that would be written, cleaned and lifted, for contrasts and for toner.
- A contrast is erased if both of its colors clean to pure white, or both to pure black. The report
  counts those and points to the first, in the pages' order. They count in no other figure.
- Neighbors are sampled on a staggered grid of about 300 by 300 points, or at every pixel of a small
  page. Any level, upright or diagonal hairline that's 4 cm long on A4 at 300 dpi meets a point. A
  speck, a shorter stroke or a hairline at another slope can be missed.
- Lengths are those of a page with A4's area, whatever resolution its file gives. A page of under
  22,500 pixels is tiny, and is sampled only by its pixels. So is one that's under about 1 mm wide.
- Mixed colors along a soft edge are passed over. Two areas that blend over 5 mm or less are sampled
  as the colors where the blend levels off, about as often as a sharp edge would be.
- An area is dots if nearly every half millimeter of it, across some 3 mm, spreads over 24 levels or
  more. It's sampled as its average color, and so is whatever lies on it or within about 1 mm of it.
  A lighter grain is plain ground. A page of about 250,000 pixels or fewer is too coarse for dots.
- A pair from a soft edge or from dots is listed in its averaged colors, which no one pixel may
  have. On each page, such pairs come after those of sharp edges.
- Two points that are over 1 mm apart aren't neighbors if a third color lies between them. Nearer
  ones are, whatever is between them, so a thinner outline may leave its colors on the list.
- Two neighbors are a contrast if their colors are as far apart as grays that differ by 32 levels.
  It's lost if their copies are under 20 levels apart, and faint if they're under 40.
- Each sample counts once, so a long border matters more than a short one.
- The weightings are ordinary brightness and every mix in 32nds. None is negative.
- Contrast comes before toner. The fewest lost contrasts win, then the fewest faint ones, and then
  the nearest to ordinary brightness. After that the least toner wins, over the whole book and on
  the user's copier, then the least red, and then the least green.
- Toner is added up only where it decides. Each weighting is applied to the sampled contrasts, and
  only those that are still tied to the whole book, by its distinct colors and their pixel counts.
- A weighting's distance is the sum of its three differences from 77 red, 150 green and 29 blue, in
  256ths, each without its sign. So 32, 192, 32 is 90 away.
- The saving is lowered by 5 at a time, and only while the best weighting loses more contrasts than
  ordinary brightness. The report then says so. `--darkest` is never lowered. If the best still
  loses more with no saving, which takes cleaning or lifting, the book is refused with both counts,
  and nothing is written or printed on standard output.
- That refusal suggests a lower `--darkest` if it's above 0, and speaks of cleaning and the grain
  only if the book was cleaned. It wasn't if its cleaning changes nothing, as with
  `--paper ffffff --grain 0`.
- A book that passes at some saving on the way down is converted, even if it would be refused with
  none. That can happen, since the saving spreads dark grays apart.
- The chosen conversion may take more toner than ordinary brightness. The report shows both.
- The toner estimate takes each picture to fill one sheet, and a rated page to be 5% covered.
- Merging pairs that look alike are listed as one, commonest first. Pixels count from the top left.
- Pages are PNG or binary PPM or PGM, one file to a page. What follows a PNG's end is ignored, even
  a second picture.
- A gray PNG gets the first such orientation that can be understood, and no other Exif. That's one
  16-bit number in the first directory of an `eXIf` chunk, which starts with II or MM. Pixels and
  the report's places stay as they're stored.
- Transparent pixels show white paper. Deeper samples are rounded to 8 bits, and color profiles are
  ignored. A PNG's resolution is kept if the gray page is a PNG too.
- Nothing is written until every page has been read. Pages are read twice, and once more for `auto`,
  so a pipe is refused, and so is a page that changes in between.
- Gray pages are drafted in memory as the book is sampled, until they fill a quarter of the memory
  that was available. That changes how long a run takes, but never what it writes.
- A gray picture is known by its header alone, and not by its extension or its pixels. So one that
  was cut short is replaced, and a color picture whose pixels are all gray isn't. Nor is a text, an
  empty or unreadable file, a folder or a pipe. Other files in the folder don't matter.
- A file that ends inside its header is a gray picture only if what's left says so: a PNG that has
  reached its color type, or a PGM that has P5 on a line of its own and then just numbers. A text
  such as "P5 is the room", or a header that's invalid or fails its checksum, refuses the book.
- A page is never saved through a symbolic link. Any link under a gray page's name refuses the book,
  even one to a gray picture. It's reported as overwriting a page only if the page was named by that
  link, or the link leads straight to the page by a path below the folder.
- A file that's in the way refuses the book before any page is written, with nothing on standard
  output. The first in the pages' order is named, unless a page of the run would be overwritten,
  which is reported first. One that appears during the run stops it when its page is to be saved.
- Each gray page replaces an older one whole. A run that fails while it writes can leave old pages
  beside new ones, so run it again.
- Two pages are refused if their names differ only by folder, extension, case, leading spaces or
  how an accent is encoded.
