# Reviews

## 2027-01-09, of dc13b0a
Two bugs, and some gaps for the owner to decide. The program wasn't changed.

**Tried, with nothing wrong**
- About 16,900 generated books against a Python model of NOTES.md: the choice, counts, pixels, toner
  and refusals, with every option and most kinds of PNG and PPM. Some 470 had a large or very narrow
  page.
- About 10,000 damaged files, false sizes, a page of 557 million pixels, 64 A4 pages of noise, and a
  book of 20,000 pages. None crashed, and no run took 4 seconds.
- Links, pipes, odd names and folders, the same page twice, gray pages as input, a page replaced
  during the run, and a kill while writing.

### Bug 1: an object with a soft edge can vanish, and the report says that nothing merges
This is an A4 page at 300 dpi, with a 7 cm band of orange-brown (#b45f3c) on leaf green (#5a8c3c).
Its edges blend over 24 pixels, or 2 mm, as a watercolor's or an airbrush's do.

    f = lambda x: min(1, max(0, (400 - abs(x - 1240)) / 24 + .5))
    row = bytes(round(a + (b - a) * f(x))
                for x in range(2480) for a, b in ((90, 180), (140, 95), (60, 60)))
    open("soft.ppm", "wb").write(b"P6 2480 3508 255\n" + row * 3508)

    $ graybook soft.ppm -o out --format pgm

- **Right:** the two colors get different grays, as they do with a sharp edge (142 and 178), or at
  least are listed as merging. This is the mango among leaves that SPEC.md is about. NOTES.md says
  that mixed colors along a soft edge are passed over, and admits to missing only specks and
  hairlines.
- **Seen:** every pixel of the gray page is 156. It exits with 0, and says "Contrasts lost: 0 of 0
  sampled" and "No sampled colors merge."

A disc of those colors does the same, and is still found with an edge of 18 pixels. A bright red
disc (#dc3228) on green (#328c32) is found at 36 pixels, but at 42 it gets 142 on 145, unreported.

### Bug 2: the list of merging pairs can leave out commoner pairs than those it shows

    W, H = b"\xff" * 6, bytes.fromhex
    pairs = [("646464", "a86464", 11), ("646464", "649464", 11),
             ("7f6464", "7f649c", 3), ("806464", "80649c", 3), ("209664", "20969c", 4)]
    row = b"".join((W + H(a) * 2 + H(b) * 2) * n for a, b, n in pairs) + W
    open("pairs.ppm", "wb").write(b"P6 194 1 255\n" + row)

    $ graybook pairs.ppm -o out --pairs 1

- **Right:** "#806464 and #80649c: 6 contrasts", which heads the list without `--pairs 1`. NOTES.md
  says that pairs which look alike are listed as one, commonest first.
- **Seen:** only "#209664 and #20969c: 4 contrasts".

It happens with the default of 10 too, as it did on all six patchworks of 24 colors with a grain of
4 that were tried. One list ended with pairs of 78, 60 and 60 contrasts, and left out those of 202,
124 and 117 that `--pairs 1000` shows. So a user would recolor the wrong pairs first.

### For the owner to decide
README.md or NOTES.md names each of these gaps. All were tried, and none gives a warning.
1. **Should `auto` print be allowed to be a night sky?** Take paper #f0ebdc, print #282328, and a
   sky of #141e46 that's larger than the print. With `--paper auto --print auto --darkest 90`, the
   sky is solid 0 and the print is a gray 90, the reverse of what was wanted. Only the color in the
   report's first line hints at it. `--print 282328` gives 90 and 0.
2. **Should `--darkest` lift pure black in a picture?** The ticket says yes, and SPEC.md keeps black
   print. At 90, a shadow of #000000 and #000001 becomes 0 and 90, and a pure black sky saves no
   toner. But nearly black print (#231f20) is lifted, to as much as 128, unless `--print` is given.
3. **Should a gray original be replaced?** One that's in the output folder, has a gray page's name
   and isn't in the run is lost for good.
4. **Should the report warn of pale colored print?** Red print (#dc1e1e) gets 178 if #c80000 borders
   #505050 and #141414 anywhere in the book.
5. **Should pale shapes count?** #ffffc8 on white gets 249. With `--paper f0ebdc`, a white cloud
   vanishes and isn't even reported as erased, since it's too near the paper to be a contrast.
6. **Should small marks count?** A yellow dot of 5 by 5 pixels on A4 wasn't sampled in 4 of 9
   places.
7. **Should a PNG's Exif orientation be kept?** It's dropped, so such a page can print sideways. A
   second picture in a PNG file is dropped too, where one in a PPM file is refused.

## 2027-01-09, a second look, of 015af5b
One more bug, and some more gaps. The program wasn't changed, so bugs 1 and 2 are still open.

**Tried, with nothing wrong**
- Go's 54 test PNGs, which include PngSuite files and photographs, with Go's decoder reading both
  the color and the gray pages. The five invalid ones were refused, and the rest were right.
- A4 pages that had been through JPEG, or had a light grain. No real scan was at hand.
- The build from before `--darkest` (edd52e2) against this one: the same pages and reports for 39
  books, and times within 3% on the three long ones.
- Every place for a 4 cm hairline on A4, worked out from the grid's formula. Each meets a point.
- A book in reverse order, `--pairs 1000000`, one core, four runs into one folder at once, a write
  that fails part way, a full or closed standard output, few open files, `..` in `--out`, oddly
  written numbers, and names that are very long or aren't UTF-8.

### Bug 3: a dithered or halftoned page can lose an object that ordinary brightness keeps clear
This is an A4 page at 300 dpi, with a 7 cm band of bright orange (#fa821e) on dark green (#326e3c).
Its edges are sharp. It's dithered to the 216 web colors, as a GIF or an indexed PNG can be.

    B = [0, 8, 2, 10, 12, 4, 14, 6, 3, 11, 1, 9, 15, 7, 13, 5]
    rows = bytes(int(v / 51 + (B[4 * y + x % 4] + .5) / 16) * 51
                 for y in range(4) for x in range(2480)
                 for v in ((250, 130, 30) if 840 <= x < 1640 else (50, 110, 60)))
    open("dither.ppm", "wb").write(b"P6 2480 3508 255\n" + rows * 877)

    $ graybook dither.ppm -o out --format pgm

The grays below are averages over the dots, whose pattern repeats every third of a millimeter.
- **Right:** the band stands out, as it does undithered (182 on 129), or with ordinary brightness on
  this same file (154 on 88). SPEC.md asks that different objects stay distinguishable, and neither
  README.md nor NOTES.md warns of dots.
- **Seen:** 126 on 131, which is 91 on 95 on the copy, where under 20 apart is lost. It exits with
  0, and says "Contrasts lost: 0 of 85,526 sampled (ordinary brightness: 2)" and "No sampled colors
  merge."

Of 150 random pairs of a warm color and a green that ordinary brightness puts 30 or more apart, one
came out under 10 apart on A4, and so did 6 of another 150 at 480 by 480 pixels. None was reported.

Other kinds of dots do it too. On A4, a 7 cm disc of #c8783c on #46783c gets 180 on 141, but:

| The same page | Disc | Ground |
|-|-|-|
| Floyd-Steinberg dithered by Go, to the web colors | 136 | 136 |
| The same, to Go's 256 Plan 9 colors | 135 | 135 |
| As an imitated scan of print: a 133-line halftone, blurred over 3 by 3 pixels | 158 | 158 |
| With heavy grain: a standard deviation of 12 in each channel | 158 | 158 |

Those four reports do list merging pairs, but the first is of dots within the ground, and each gives
fewer lost contrasts than ordinary brightness. One such page also spoils a book's other pages:
with the Plan 9 page among ten undithered ones, their disc got 137 on 137.

### For the owner to decide
These follow from rules in NOTES.md. All were tried.

8. **Should colors with a thin line between them count as merging?** On A4, #286428 on #141e46 with
   a white outline of 8 pixels (2 points) is refused at `--darkest 128`, though the two never touch.
   With 9 pixels it passes. With a black outline of 6 the pair is still listed, though outlining is
   README.md's remedy.
9. **Should `--darkest` warn when it flattens shades that are too near to be a contrast?** #555555
   on #373737 is 22 levels apart on an ordinary copy. At 128 the page is one gray, and the report
   says that no sampled colors merge.
10. **Should a PNG's gamma be ignored with no warning?** A middle gray that's stored in linear light
    (16 bits, gAMA 1.0) gets 95 and covers 76% of the copy. As sRGB it gets 164 and covers 49%.
11. **Should the toner estimate use a PNG's resolution?** A green picture that says it's 3 cm square
    is put at 13.6 rated pages. At that size, which its gray PNG keeps, it would take about 0.2.
