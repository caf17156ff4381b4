# Reviews

## 2027-01-09, of dc13b0a
Two bugs, and some gaps for the owner to decide. The program wasn't changed.

**Tried, with nothing wrong**
- About 16,900 generated books against a Python model of NOTES.md: the choice, counts, pixels, toner
  and refusals, with every option and most kinds of PNG and PPM. Some 470 had a large or very narrow
  page.
- About 10,000 damaged files, false sizes, a page of 557 million pixels, 64 A4 pages of noise, and a
  book of 20,000 pages. None crashed, and no run took 4 seconds.
- Links, pipes, odd names and folders, the same page twice, gray pages as input, a page replaced
  during the run, and a kill while writing.

### Bug 1: an object with a soft edge can vanish, and the report says that nothing merges
This is an A4 page at 300 dpi, with a 7 cm band of orange-brown (#b45f3c) on leaf green (#5a8c3c).
Its edges blend over 24 pixels, or 2 mm, as a watercolor's or an airbrush's do.

    f = lambda x: min(1, max(0, (400 - abs(x - 1240)) / 24 + .5))
    row = bytes(round(a + (b - a) * f(x))
                for x in range(2480) for a, b in ((90, 180), (140, 95), (60, 60)))
    open("soft.ppm", "wb").write(b"P6 2480 3508 255\n" + row * 3508)

    $ graybook soft.ppm -o out --format pgm

- **Right:** the two colors get different grays, as they do with a sharp edge (142 and 178), or at
  least are listed as merging. This is the mango among leaves that SPEC.md is about. NOTES.md says
  that mixed colors along a soft edge are passed over, and admits to missing only specks and
  hairlines.
- **Seen:** every pixel of the gray page is 156. It exits with 0, and says "Contrasts lost: 0 of 0
  sampled" and "No sampled colors merge."

A disc of those colors does the same, and is still found with an edge of 18 pixels. A bright red
disc (#dc3228) on green (#328c32) is found at 36 pixels, but at 42 it gets 142 on 145, unreported.

### Bug 2: the list of merging pairs can leave out commoner pairs than those it shows

    W, H = b"\xff" * 6, bytes.fromhex
    pairs = [("646464", "a86464", 11), ("646464", "649464", 11),
             ("7f6464", "7f649c", 3), ("806464", "80649c", 3), ("209664", "20969c", 4)]
    row = b"".join((W + H(a) * 2 + H(b) * 2) * n for a, b, n in pairs) + W
    open("pairs.ppm", "wb").write(b"P6 194 1 255\n" + row)

    $ graybook pairs.ppm -o out --pairs 1

- **Right:** "#806464 and #80649c: 6 contrasts", which heads the list without `--pairs 1`. NOTES.md
  says that pairs which look alike are listed as one, commonest first.
- **Seen:** only "#209664 and #20969c: 4 contrasts".

It happens with the default of 10 too, as it did on all six patchworks of 24 colors with a grain of
4 that were tried. One list ended with pairs of 78, 60 and 60 contrasts, and left out those of 202,
124 and 117 that `--pairs 1000` shows. So a user would recolor the wrong pairs first.

### For the owner to decide
README.md or NOTES.md names each of these gaps. All were tried, and none gives a warning.
1. **Should `auto` print be allowed to be a night sky?** Take paper #f0ebdc, print #282328, and a
   sky of #141e46 that's larger than the print. With `--paper auto --print auto --darkest 90`, the
   sky is solid 0 and the print is a gray 90, the reverse of what was wanted. Only the color in the
   report's first line hints at it. `--print 282328` gives 90 and 0.
2. **Should `--darkest` lift pure black in a picture?** The ticket says yes, and SPEC.md keeps black
   print. At 90, a shadow of #000000 and #000001 becomes 0 and 90, and a pure black sky saves no
   toner. But nearly black print (#231f20) is lifted, to as much as 128, unless `--print` is given.
3. **Should a gray original be replaced?** One that's in the output folder, has a gray page's name
   and isn't in the run is lost for good.
4. **Should the report warn of pale colored print?** Red print (#dc1e1e) gets 178 if #c80000 borders
   #505050 and #141414 anywhere in the book.
5. **Should pale shapes count?** #ffffc8 on white gets 249. With `--paper f0ebdc`, a white cloud
   vanishes and isn't even reported as erased, since it's too near the paper to be a contrast.
6. **Should small marks count?** A yellow dot of 5 by 5 pixels on A4 wasn't sampled in 4 of 9
   places.
7. **Should a PNG's Exif orientation be kept?** It's dropped, so such a page can print sideways. A
   second picture in a PNG file is dropped too, where one in a PPM file is refused.
