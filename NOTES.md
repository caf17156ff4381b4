# Notes

## Open questions
- **Is a file that ends inside its header a gray picture?** Only if what's left says so: a PNG that
  has reached its color type, or a PGM that has P5 on a line of its own and then just numbers. A
  text such as "P5 is the room", or a header that's invalid or fails its checksum, refuses the book.
- **Is a symbolic link to a gray picture an ordinary file?** We take it not to be, since a page is
  never saved through a link. Any link under a gray page's name refuses the book.

## Rules that must always hold
1. White paper stays exactly white, and black print stays exactly black.
2. One color gets the same gray throughout the book.
3. The chosen conversion never loses more sampled contrasts than ordinary brightness does.
4. The fast loops give exactly the pixels and the counts that the plain version gives.
5. A darker shade never comes out lighter than a paler one.
6. The pages that I name are never overwritten, gray or not, and a damaged page is refused, not
   printed wrong.
7. A book gets ordinary weights unless others keep more contrasts from being lost or faint, and then
   the nearest that do best.
8. Converting a book never replaces a file that isn't a gray picture.

## Other rules
- Ordinary brightness is Rec. 601's, with no toner-saving curve, put through the same copier.
- Only pure white and pure black are kept exact. A scan's off-white paper isn't bleached unasked,
  though it can then take more toner than with ordinary brightness.
- Neighbors are sampled on a staggered grid of about 300 by 300 points, or at every pixel of a small
  page. Any level, upright or diagonal hairline that's 4 cm long on A4 at 300 dpi meets a point. A
  speck, a shorter stroke or a hairline at another slope can be missed.
- Mixed colors along a soft edge are passed over.
- Two neighbors are a contrast if their colors are as far apart as grays that differ by 32 levels.
  It's lost if their copies are under 20 levels apart, and faint if they're under 40.
- Each sample counts once, so a long border matters more than a short one.
- The weightings are ordinary brightness and every mix in 32nds. None is negative.
- Contrast comes before toner. The fewest lost contrasts win, then the fewest faint ones, and then
  the nearest to ordinary brightness. After that the least toner wins, over the whole book and on
  the user's copier, then the least red, and then the least green.
- Toner is added up only where it decides. Each weighting is applied to the sampled contrasts, and
  only those that are still tied to the whole book, by its distinct colors and their pixel counts.
- A weighting's distance is the sum of its three differences from 77 red, 150 green and 29 blue, in
  256ths, each without its sign. So 32, 192, 32 is 90 away.
- The saving is lowered by 5 at a time, and only while the best weighting loses more contrasts than
  ordinary brightness. The report then says so.
- The chosen conversion may take more toner than ordinary brightness. The report shows both.
- The toner estimate takes each picture to fill one sheet, and a rated page to be 5% covered.
- Merging pairs that look alike are listed as one, commonest first. Pixels count from the top left.
- Pages are PNG or binary PPM or PGM, one file to a page. What follows a PNG's end is ignored, even
  a second picture, and so is an Exif orientation.
- Transparent pixels show white paper. Deeper samples are rounded to 8 bits, and color profiles are
  ignored. A PNG's resolution is kept if the gray page is a PNG too.
- Nothing is written until every page has been read. Pages are read twice, so a pipe is refused.
- Gray pages are drafted in memory during the first reading, until they fill a quarter of the memory
  that was available. That changes how long a run takes, but never what it writes.
- A gray picture is known by its header alone, and not by its extension or its pixels. So one that
  was cut short is replaced, and a color picture whose pixels are all gray isn't. Nor is a text, an
  empty or unreadable file, a folder or a pipe. Other files in the folder don't matter.
- A file that's in the way refuses the book before any page is written, with nothing on standard
  output. The first in the pages' order is named, unless a page of the run would be overwritten,
  which is reported first. One that appears during the run stops it when its page is to be saved.
- Each gray page replaces an older one whole. A run that fails while it writes can leave old pages
  beside new ones, so run it again.
- Two pages are refused if their names differ only by folder, extension, case, leading spaces or
  how an accent is encoded.
