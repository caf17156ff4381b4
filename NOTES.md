# Notes

## Rules that must always hold
1. White paper stays exactly white, and black print stays exactly black. Paper is any color that's
   pure white or cleans to it, and print is any that's pure black or cleans to it, even in a
   picture. `--darkest` lifts every other color that's too dark, even one whose gray would be 0.
2. One color gets the same gray throughout the book, and a darker shade never comes out lighter than
   a paler one, with any options.
3. The chosen conversion never loses more of the sampled contrasts than ordinary brightness does on
   the uncleaned pages. Contrasts that cleaning erases count on neither side.
4. Contrast comes before toner, so a book gets the ordinary weights unless others do better. The
   fewest lost contrasts win, then the fewest faint ones, and then the nearest weights to ordinary
   brightness. A tie after that goes to the least toner for the whole book on the user's copier,
   then to the least red, and then to the least green.
5. The fast loops give exactly the pixels and the counts that the plain version gives.
6. Converting a book never replaces a page that the user named, gray or not, or any file that isn't
   a gray picture.
7. A damaged page is refused, and is never printed wrong.
8. The report's toner and lost contrasts are those of the grays that were written. An area of dots
   counts as its average color, and is judged by the gray that the book gives that color.
9. Within README.md's limits, soft edges and dots don't hide two areas that would be a contrast if
   they were flat and sharp. Dots count as an area from about 3 mm across.
10. A shorter list of merging pairs is always the start of a longer one.
11. A gray PNG shows the same way up as its color page, if that has an Exif orientation of 2 to 8
    before its pixels.

## Other rules
**Sampling**
- Two neighbors are a contrast if their colors are as far apart as grays that differ by 32 levels.
  It's lost if their copies are under 20 levels apart, and faint if they're under 40.
- Neighbors are sampled in the scanned colors, on a staggered grid of about 300 by 300 points, or at
  every pixel of a small page. Each sample counts once, so a long border matters more than a short
  one. Any level, upright or diagonal hairline that's 4 cm long on A4 at 300 dpi meets a point.
- A point on a mixed pixel, whose color lies between those on either side of it, is passed over.
  Two points that are over 1 mm apart aren't neighbors if a third color lies between them.
- A soft edge is sampled as the colors where its blend levels off, about as often as a sharp edge.
- An area is dots if nearly every half millimeter of it spreads over 24 levels or more. One with
  lighter noise is plain ground.

**Choosing**
- Ordinary brightness is Rec. 601's 77 red, 150 green and 29 blue, in 256ths, on the same copier.
  The other weightings are every mix in 32nds, and none is negative. How near one is goes by the sum
  of its three differences from those numbers, each without its sign, so 32, 192, 32 is 90 away.
- Each weighting is tried on the sampled contrasts. Only those that are still tied are tried on
  every pixel, for their toner.
- The saving is lowered by 5 at a time, and `--darkest` is never lowered. A book that passes at some
  saving on the way down is converted, even if it would be refused with none.
- A refusal for lost contrasts gives both counts. It suggests a lower `--darkest` if that's above 0,
  and a smaller grain or other colors if the book was cleaned. A cleaning that changes nothing, such
  as `--paper ffffff --grain 0`, doesn't count.

**Cleaning**
- `auto` counts each pixel that's within its option's limits in all three channels, and takes each
  channel's middle value, or the lower of two. With no such pixel, paper is pure white and print is
  pure black.
- The grain only applies to a color that was asked for. So without `--paper` a channel's stretch
  ends at 255, and without `--print` it starts at 0.
- A COLOR's hex digits can be in either case, but `AUTO` is a wrong command line.

**The report**
- It says when the saving was lowered, and gives any `--darkest` above 0 even if no gray changed.
- It counts the erased contrasts and points to the first, in the pages' order. They count in no
  other figure.
- Merging pairs that look alike are listed as one, commonest first, in their scanned colors. A pair
  from a soft edge or from dots has averaged colors, which no one pixel may have, and on each page
  it's found after those of sharp edges. Places count from the top left.
- A cartridge's rated page is 5% covered. The chosen conversion may take more toner than ordinary
  brightness, as it can on a scan's uncleaned paper.

**Files**
- Each file holds one page. Transparent pixels count as the white paper that they show, and deeper
  samples are rounded to 8 bits.
- A gray PNG keeps its color PNG's resolution, and the first orientation that can be understood.
  That's one 16-bit number in the first directory of an `eXIf` chunk, which starts with II or MM.
- Two pages are refused if their names differ only by folder, extension, case, leading spaces or
  how an accent is encoded. That's reported before anything else about the files.
- Whatever has a gray page's name is in the way, unless its header says that it's a gray picture.
  - A picture that was cut short says so if it's a PNG that has reached its color type, or a PGM
    that has P5 on a line of its own and then just numbers. A color picture whose pixels are all
    gray doesn't. Nor does a text such as "P5 is the room", a header that's invalid or fails its
    checksum, an empty or unreadable file, a folder, a pipe or any symbolic link.
  - A page of the run that would be overwritten is reported first, and otherwise the first file in
    the way, in the pages' order. A link counts as overwriting a page only if the page was named by
    that link, or the link leads straight to the page by a path below the folder.
  - A file that comes into the way during the run stops it when its page is to be saved.
- A refusal prints nothing on standard output. Each gray page replaces an older one whole, but a run
  that fails while it writes can leave old pages beside new ones.
- Gray pages are drafted in memory until they fill a quarter of what was available. That changes how
  long a run takes, but never what it writes.
