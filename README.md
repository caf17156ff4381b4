# graybook: color pictures for gray copiers

graybook converts a book's color pages to gray ones that photocopy well. A red mango among green
leaves can turn into one gray on a copier. So graybook samples the neighboring colors in the whole
book, tries 562 ways of weighting red, green and blue through a toner-saving curve and a model of
the copier, and writes every page with the one that keeps the most contrasts. It also estimates
toner use, and points out the colors that still merge.

## Converting a book
Name all of a book's pages in one run, and a folder for the gray ones. Pages can be PNG, or binary
PPM or PGM, so export a PDF or JPEG pages to one of those first. This converts the two sample pages:

    $ stet build -o tmp/graybook
    $ tmp/graybook sample/*.png --out tmp/gray
    Gray is 3.1% red, 81.3% green and 15.6% blue, the best of 562 weightings.
    Contrasts lost: 0 of 8,626 sampled (ordinary brightness: 1,531)

    Toner coverage on the copy:
       16.4% (ordinary 23.8%)  sample/fish.png
       19.0% (ordinary 24.8%)  sample/mango.png
    One book takes about 7.1 of a cartridge's rated pages (ordinary brightness: 9.7).

    No sampled colors merge.

A contrast is a place where two distinct colors meet, and it's lost if they come out of the copier
as nearly one gray. The report compares each figure with ordinary brightness, which is the usual way
to make a picture gray. Of the weightings that keep contrasts best, the nearest to that one wins.

A pair of colors that still merges is listed with a page and a pixel where it occurs, so that you
can recolor it, or outline it with a line of 1 mm. The report can't see everything, so read
[Limits](#limits), and look at the gray pages before you copy them.

| Option | Default | What it does |
|-|-|-|
| `-o`, `--out FOLDER` | | Puts the gray pages in this folder, each under its own name. |
| `--format png\|pgm` | png | Chooses the kind of file to write. |
| `--saving 0..25` | 15 | Lightens a middle gray by this percentage, to save toner. |
| `--darkest 0..128` | 0 | Lifts darker grays to this one, apart from black print. |
| `--darkening 0..25` | 15 | Describes the copier. It's 15 if a 50% gray comes out like a 65% one. |
| `--pairs N` | 10 | Lists at most this many merging pairs. |
| `--paper COLOR` | | Makes a scan's paper white. Every channel has to be 150 or more. |
| `--print COLOR` | | Makes a scan's print black. Every channel has to be 80 or less. |
| `--grain 0..30` | 10 | Says how far the scanner strays from those colors. It needs one of them. |

A gray page only replaces a gray picture, which is an ordinary file that begins as a binary PGM, or
as a PNG whose header says gray with no alpha. Anything else under a gray page's name refuses the
whole book, so move it or choose another folder.

The command exits with 0 even if colors still merge. It exits with 1 if a page can't be read or
written, a file is in the way, or cleaning or lifting would lose too much, and with 2 if the command
line is wrong.

## Cleaning a scan
A scan's cream paper comes out gray from edge to edge, and its print isn't black. Cleaning mends
both. Toner covers 33.7% of this imitation of a scan without it:

    $ tmp/graybook sample/scan/*.png --out tmp/clean --paper auto --print auto
    Paper is #e1d7b9 and print is #282328, with a grain of 10.
    Gray is 3.1% red, 84.4% green and 12.5% blue, the best of 562 weightings.
    Contrasts lost: 0 of 4,774 sampled (ordinary brightness: 885)
    Erased as paper or print: 594 contrasts, as at (412, 0) in sample/scan/mango.png

    Toner coverage on the copy:
       18.8% (ordinary 39.2%)  sample/scan/mango.png
    One book takes about 3.8 of a cartridge's rated pages (ordinary brightness: 7.8).

    No sampled colors merge.

A COLOR is `auto` or six hex digits, as in `--paper e1d7b9` or `--print '#282328'`. A shell needs
those quotes around a `#`. `auto` takes the middle of all the book's pixels that are within the
option's limits. Each channel becomes white from the paper's less the grain, and black up to the
print's plus the grain, and is stretched evenly in between. Raise the grain if the paper comes out
speckled.

Whatever is paler than the paper in every channel vanishes, and so does what's darker than the
print. Contrasts among such colors are reported as erased. Above, that's the scanner's lid beside
the page, but it could be a white cloud, so look at the place that's given. If every weighting would
lose more of the other contrasts than ordinary brightness does on the uncleaned scan, nothing is
written. Try a smaller grain or other colors.

## Lifting dark pictures
A night sky or a deep green tree comes out nearly solid on a copy, and `--saving` does little for
it. With `--darkest N`, a color whose gray would be below N, after cleaning, weighting and the
saving, gets N instead. Grays run from 0, black, to 255, white. Lighter ones aren't lifted, and nor
is pure black, so that print stays black.

    $ tmp/graybook sample/*.png --out tmp/lifted --darkest 128
    Gray is 0.0% red, 87.5% green and 12.5% blue, the best of 562 weightings.
    Dark grays are lifted to 128.
    Contrasts lost: 0 of 8,626 sampled (ordinary brightness: 1,531)

    Toner coverage on the copy:
       16.3% (ordinary 23.8%)  sample/fish.png
       18.1% (ordinary 24.8%)  sample/mango.png
    One book takes about 6.9 of a cartridge's rated pages (ordinary brightness: 9.7).

    No sampled colors merge.

The weightings are judged on the lifted grays, so another can win, as it does above. Ordinary
brightness isn't lifted. If every weighting loses more contrasts than it does, even as the saving is
lowered to 0, nothing is written. Try a lower `--darkest`.

## Limits
The report warns of none of these gaps. Whatever sampling misses can vanish while the report says
that no sampled colors merge.

**What sampling can miss**

Lengths are for a page of A4, and scale with the page's size in pixels, whatever resolution its file
gives. At 300 dpi, 1 mm is 12 pixels.
- Two areas that blend into each other over 5 mm or less, in any direction, have a soft edge, and
  are neighbors as at a sharp one. A blend of over about 1 cm is a fade, like a sky's, and is no
  contrast. One in between may be missed. So may an area with under 2 mm of its own color between
  two blends, or a blend that has a line drawn all along it.
- An area of dots counts as its average color, and its dots are no contrasts. That covers a halftone
  or a dither that repeats within half a millimeter, and error diffusion or heavy noise that's as
  fine. Each pixel is still converted by its own color, so the average of the grays can be some way
  from the gray that was judged.
- Coarser or sparser dots, and dotted areas under about 3 mm wide, are sampled dot by dot. They can
  then be listed, and can outvote a real object.
- Print and hairlines are found on plain or slightly noisy ground. On dots, or within 1 mm of them,
  they're averaged too, so a hairline can be missed and small print is sampled paler than it is.
  Hatching with under 1 mm between its strokes, or a little more below 150 dpi, can pass for dots.
- A speck, a small mark or a short stroke can be missed, and so can a hairline that isn't level,
  upright or diagonal, or a pale shape such as #ffffc8 on white.
- Colors with under 1 mm of outline between them can still count as merging, and can get a book
  refused with `--darkest`.
- A page of about 250,000 pixels or fewer is too coarse to have dots. If it has under 22,500, or is
  under about 1 mm wide, only its pixels are compared.

**Grays and toner**
- Colored print can come out pale. Red print (#dc1e1e) on white usually gets a gray of 130, but a
  book gets an extreme weighting if that keeps more contrasts. If a dark red (#c80000) borders both
  #505050 and #141414 in a picture, that book's red print gets 178.
- Large pale or dark areas, such as a sky or a lot of the scanner's lid, can mislead `auto`, and
  `--print auto` can take a night sky for the print. Check the report's first line, and name the
  color if it's wrong.
- A white cloud that's near the paper's color vanishes with `--paper`, and isn't counted as erased.
- `--darkest` can flatten shades that are too near to be a contrast. It doesn't lift pure black even
  in a picture, so a shadow that's partly pure black can come out speckled. It does lift print
  that's only nearly black, as in a scan, so make that black with `--print`.
- Contrast comes first, so a book can take more toner with `--darkest` than without, as when the new
  weights darken a scan's cream paper. Compare the two reports.
- The toner estimate takes each picture to fill a sheet, whatever size its file gives.
- The copier model is the textbook curve of dot gain. Neither it nor the thresholds in NOTES.md were
  measured on a real copier, so try a page on yours.

**Files**
- A gray original that isn't in the run can't be told from an old gray page, and is replaced. Keep
  those out of the output folder.
- A page that's a link in the output folder, and leads out of it, can't be read. The book is
  refused, with a paragraph that begins "Limits: denied". Name the file that it leads to instead.
- A gray PNG keeps its color PNG's Exif orientation, if that comes before the pixels, and no other
  Exif. A PGM can't keep it, so such a page can come out sideways with `--format pgm`. The report's
  places are those of the pixels as they're stored.
- A PNG's gamma and color profile are ignored, and so is a second picture after its end.

**Time and memory**
- On four cores, 128 pages of A4 at 300 dpi take 2.5 to 4 seconds and about 350 MB as scanned PNGs,
  and under a second and 60 MB as PNGs from a drawing program. Most of that memory is gray pages
  that were drafted with a guess at the winning weights, which saves decoding them again if it was
  right.
- PPM, PGM and interlaced PNG pages are read whole, and take about 50 MB more for each core.
- `auto` reads the book once more, so those scanned pages take about twice as long. A book whose
  best weightings tie is also read again, for its toner, and can take two or three times as long.

## What's proved
The proofs don't rule out a crash. Most of the claims' terms are defined in src/rules.stet,
src/png_rules.stet and src/deflate_rules.stet.

**Grays**
- Pure white gets 255 and pure black gets 0. A color that's no brighter than another in any channel
  never gets a lighter gray, on the page or in the copier model. Both hold with any cleaning and any
  `--darkest`.
- A pixel that's at or above the paper less the grain in every channel gets 255, and one that's at
  or below the print plus the grain gets 0. A channel in between is stretched to the nearest level,
  halves up. Without `--paper` and `--print`, cleaning changes nothing.
- With `--darkest N`, a gray that would be below N is exactly N, unless its color is pure black or
  is cleaned to it, even in a picture. Every other gray is what the same weights and saving give
  without the option.
- One conversion is chosen in a run, from your `--saving`, `--darkening` and `--darkest`. Every
  saved page is made with it, and the report is given the same one. It cleans with the grain and the
  colors that the report is given, and a color that you named is used as it is.
- A gray page has each of the color rows that it was given, once and in order. The fast loops give
  the same grays and toner totals as working out one pixel at a time.
- The page's file holds just those grays, with their width and height. For a PNG, that covers the
  chunks, the filters and the compressor, but not zlib's final checksum. Its only Exif is the
  orientation that it was given, if any.

**The choice**

These rules cover only the contrasts that were sampled, and it isn't proved that sampling finds any.
What it can miss is under Limits.

Each weighting is judged on the grays that it would write, cleaned and lifted. A contrast is left
out only if both of its colors clean to pure white, or both to pure black.
- The chosen conversion loses no more of the book's contrasts than ordinary brightness does with no
  cleaning, saving or lifting. Nor does it lose more than the ordinary weights would with your
  options. That's a total, so it can still lose a contrast that they keep.
- The saving is only lowered while every weighting would lose more than ordinary brightness. A book
  is only refused for its contrasts if it's cleaned or lifted and that's still so with no saving. No
  folder, page or report is then made.
- At that saving, the fewest lost contrasts win, then the fewest faint ones, and then the weighting
  that's nearest to ordinary brightness. So a book gets the ordinary weights unless others do
  better.
- Among those that are equally near, the least toner on your copier wins, over the pixels that were
  counted. Then the least red does, and then the least green.

**Reading and saving**
- In a PNG that's read a few rows at a time, as most are, each decompressed row's filter is undone
  as the standard says. Rows of 8-bit RGB with no transparent color keep their colors, and those of
  8-bit RGBA are laid on white paper.
- No Exif can crash the code that reads an orientation from it.
- Nothing is saved until every page has been sampled, and no file is changed but by saving a page.
- Just before a page is saved, its name is found to be free, or to be that of an ordinary file that
  starts with P5 or has a PNG header that says gray with no alpha. Every page's name gets the same
  check before any is saved. Another program could still put a file there during the save.

## What's checked on every run
- No page that you named would be overwritten, going by what the system says before the start.
- No two pages would be saved under one name.
- Each page is an ordinary file, and its CRC-32 hasn't changed since it was first read.
- Each gray page got as many rows as its height, and every page was written.
- Each block's Huffman codes have no gap or overlap, and cover every symbol that it uses.

The first three refuse the book. The others could only fail by a bug, which would stop the run.

## What's only tested
- Tests cover getting from a file to its rows: a PNG's chunks, checksums and decompression,
  interlacing, the colors of other kinds of PNG, PPM and PGM, and refusing damage. The streaming
  reader is compared with the whole one, and that one's pixels with an independent encoder's.
- They check that those rows reach the sampler, the toner count and the gray page, that a draft is
  saved as its own page, in the right format and with the right copier's toner, and that the file
  reaches the disk.
- They check which neighbors are sampled, that the list has all 562 weightings, and the formula for
  their distance from ordinary brightness. The sampler and the choice for a whole book are compared
  with the plain versions in src/plain.tests.
- Generated pages, with any colors, direction and resolution, show that soft edges and dots don't
  hide two areas, that an outline parts them, and that print isn't taken for dots. The halftones are
  imitations, since no real scan was at hand.
- Tests check that the right orientation is read from a color PNG, and reaches its gray page.
- They check that a text which starts with P5 or a damaged header is refused too, that a gray
  picture isn't, which file a refusal names, and that a link in the way is refused in one line.
- They cover reading a COLOR, and finding one for `auto`, which is compared with sorting the book's
  pixels. Only its last step, taking the middle of a channel's counts, is proved.
- They check how merging pairs are grouped, that a shorter list is the start of a longer one, which
  erased contrast is pointed to, and the words and figures of the report and of a refusal. The
  report's toner and lost contrasts are compared with those of the written file.
- Only tests show that the formula and the claims' idea of a PNG are the right ones.
  test/whole_book.py compares the built program's grays with a version in Python, for all 16 million
  colors, with and without cleaning and lifting, and for scanned and drawn PNGs. It also has zlib
  read what the program writes, and runs the examples on this page.

## Where things are
src/book.stet runs the passes over the pages. Each module's opening comment says more. Its tests are
beside it, and those of the whole command are in src/command/.

| Job | Modules in src/ |
|-|-|
| The formulas, plain and in 16 bits | conversion, cleaning, lane |
| What's fixed for the whole book | settings |
| Where each gray page goes, and what it may replace | pages, occupants, replacing |
| A scan's paper and print, named or found | scan_colors, census |
| Reading a page's rows | source, picture, file_reader |
| Reading a PNG as a stream | png_stream, png_rows, wavefront, sparse_rows, rgba |
| Reading any page whole | png, png_pixels, exif, netpbm |
| Finding and counting contrasts | contrast, sampling, at_risk, contrast_rows, merges |
| Seeing soft edges and dots | areas, cells, overview, taps, dots, smoothing, borders, change |
| Choosing, guessing the choice early, and settling a tie | choice, forecast, palette |
| Making and saving a gray page | render, gray_page, png_writer, writing |
| Compressing it | deflate, repeats, literals, huffman |
| What the claims mean, and longer lemmas | rules, png_rules, deflate_rules, proofs/ |
