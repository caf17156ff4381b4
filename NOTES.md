# Notes

## Open questions
- **Does "the ordinary brightness conversion" include the toner-saving curve?** We take it not to:
  it's Rec. 601 brightness as any picture editor gives it, put through the same copier. If the curve
  would make every weighting lose more contrasts than that, the curve is weakened.
- **Which comes first, contrast or toner?** Contrast. Among the weightings, toner only settles ties.
- **Must each candidate visit each pixel?** We take it not to, where that can't change the answer.
  Each candidate is applied to the sampled contrasts. Only those that are still tied are applied
  to the whole book, by its distinct colors and their numbers of pixels, to compare their toner.
- **Which files?** The spec names no format. We read PNG and binary PPM or PGM, one file to a page.
  What follows a PNG's end is ignored, even a second picture, and so is an Exif orientation.
- **Should a scan's off-white paper be bleached?** We keep only pure white exact. Cream paper
  (#faf0cd) got a gray of 229 on one page, which then took 17% toner to ordinary brightness's 12%.
  An option could name the paper's color.
- **May a gray page replace a color file that isn't in the run?** It does, without asking, since it
  can't tell one from an older gray page: `graybook a.ppm -o .` replaces a color a.png. It could
  instead refuse to replace any file that isn't gray.
- **Should a run that fails while it writes leave the old book whole?** It leaves old pages beside
  new ones, so one color can have two grays in the folder until a run succeeds. Saving all or
  nothing would take room for both books.

## Rules that must always hold
1. White paper stays exactly white, and black print stays exactly black.
2. One color gets the same gray throughout the book.
3. The chosen conversion never loses more sampled contrasts than ordinary brightness does.
4. The fast loops give exactly the pixels and the counts that the plain version gives.
5. A darker shade never comes out lighter than a paler one.
6. The color pages that I name are never overwritten, and a damaged page is refused, not printed
   wrong.
7. A book gets ordinary weights unless others keep more contrasts from being lost or faint, and then
   the nearest that do best.

## Other rules
- Only pure white and pure black are kept exact. A scan's off-white paper isn't bleached.
- Neighbors are sampled on a staggered grid of about 300 by 300 points, or at every pixel of a small
  page. Any level, upright or diagonal hairline that's 4 cm long on A4 at 300 dpi meets a point. A
  speck, a shorter stroke or a hairline at another slope can be missed.
- Mixed colors along a soft edge are passed over.
- Two neighbors are a contrast if their colors are as far apart as grays that differ by 32 levels.
  It's lost if their copies are under 20 levels apart, and faint if they're under 40.
- Each sample counts once, so a long border matters more than a short one.
- The weightings are ordinary brightness and every mix in 32nds. None is negative.
- The fewest lost contrasts win, then the fewest faint ones, and then the nearest to ordinary
  brightness. After that the least toner wins, over the whole book and on the user's copier, then the
  least red, and then the least green.
- A weighting's distance is the sum of its three differences from 77 red, 150 green and 29 blue, in
  256ths, each without its sign. So 32, 192, 32 is 90 away.
- The saving is lowered by 5 at a time, and only while the best weighting loses more contrasts than
  ordinary brightness. The report then says so.
- The chosen conversion may take more toner than ordinary brightness. The report shows both.
- The toner estimate takes each picture to fill one sheet, and a rated page to be 5% covered.
- Merging pairs that look alike are listed as one, commonest first. Pixels count from the top left.
- Transparent pixels show white paper. Deeper samples are rounded to 8 bits, and color profiles are
  ignored. A PNG's resolution is kept if the gray page is a PNG too.
- Nothing is written until every page has been read. Pages are read twice, so a pipe is refused.
- Gray pages are drafted in memory during the first reading, until they fill a quarter of the memory
  that was available. That changes how long a run takes, but never what it writes.
- Each gray page replaces any older file of its name, whole. A run that fails while it writes can
  leave old pages beside new ones, so run it again.
- Two pages are refused if their names differ only by folder, extension, case, leading spaces or
  how an accent is encoded.
