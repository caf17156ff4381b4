# graybook: color pictures for gray copiers

A red mango among green leaves can turn into one gray on a photocopier. graybook samples the
neighboring colors in a whole book, tries 562 ways of weighting red, green and blue through a
toner-saving curve and a model of the copier, and writes every page with the one that keeps the most
contrasts. It also estimates toner use, and points out the colors that still merge.

## Running it

    $ stet build -o tmp/graybook
    $ tmp/graybook sample/*.png --out tmp/gray
    Gray is 0.0% red, 87.5% green and 12.5% blue, the best of 562 weightings.
    Contrasts lost: 0 of 8,626 sampled (ordinary brightness: 1,531)

    Toner coverage on the copy:
       16.3% (ordinary 23.8%)  sample/fish.png
       18.5% (ordinary 24.8%)  sample/mango.png
    One book takes about 7.0 of a cartridge's rated pages (ordinary brightness: 9.7).

    No sampled colors merge.

Name all of a book's pages in one run, as PNG or binary PPM or PGM files. Export a PDF or JPEG pages
to one of those first. A pair that still merges is listed with a page and a pixel where it occurs,
so that you can recolor or outline it.

| Option | Default | Meaning |
|-|-|-|
| `-o`, `--out FOLDER` | | Where the gray pages go, each under its own name |
| `--format png\|pgm` | png | The kind of file to write |
| `--saving 0..25` | 15 | How much to lighten a middle gray to save toner, in percent |
| `--darkening 0..25` | 15 | The copier's darkening: 15 if a 50% gray comes out like a 65% one |
| `--pairs N` | 10 | How many merging pairs to list |

It exits with 0 even if colors still merge, with 1 if a page can't be read or written, and with 2
for a wrong command line.

On four cores, 128 pages of A4 at 300 dpi take 2 to 3.5 seconds and about 350 MB as scanned PNGs,
and half a second and 50 MB as PNGs from a drawing program. Most of that memory is gray pages that
were drafted with a guess at the winning weights, which saves decoding them again if it was right.
PPM, PGM and interlaced PNG pages are read whole, and take about 50 MB more for each core.

## What's proved
- Each pixel of a converted row gets the gray that the plain formula gives its color, including
  where the vector loops skip what's the same as in the row above.
- A page is only saved if it's marked with the book's chosen weights and curve, so a draft from a
  wrong guess never is.
- That formula keeps pure white at 255 and pure black at 0.
- A color that's no brighter than another in any channel never gets a lighter gray, on the page or
  in the copier model.
- By the program's own count of lost contrasts, the chosen conversion loses no more than ordinary
  brightness does, either with the requested toner saving or with none. The scores that are saved
  for each page agree with that count.

## What's only tested
- That count, which leaves out contrasts that are clear under every conversion, and the totals of
  toner. Both are compared with the plain version in src/plain.tests.
- Which neighbors are sampled, which is compared with a plain version too.
- How ties are settled, and how merging pairs are grouped.
- That a page's converted rows and its mark reach its file, so that one color has one gray there.
- Reading and writing files, and the report. The streaming PNG reader is compared with the plain
  one in src/png.stet. test/whole_book.py also compares the built program's grays with a version in
  Python, for all 16 million colors and for scanned and drawn PNGs.

Each run checks that no color page would be overwritten, and that no page has changed since it was
sampled. The copier model is the textbook curve of dot gain. Neither it nor the thresholds in
NOTES.md were measured on a real copier, so try a page on yours.

## Where things are
src/book.stet runs the passes over the pages. Each module's opening comment says more.

| Job | Modules in src/ |
|-|-|
| The formulas, plain and in 16 bits | conversion, lane |
| Reading a PNG as a stream | png_stream, png_rows, wavefront, sparse_rows, rgba |
| Reading any page whole | png, png_pixels, netpbm |
| Finding and counting contrasts | sampling, at_risk, contrast_rows, merges |
| Choosing, guessing the choice early, and settling a tie | choice, forecast, palette |
| Making and saving a gray page | render, gray_page, png_writer, writing |
| Compressing it | deflate, repeats, grain, huffman |
