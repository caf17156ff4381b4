# Notes

## Open questions
- **Does "the ordinary brightness conversion" include the toner-saving curve?** We take it not to:
  it's Rec. 601 brightness as any picture editor gives it, put through the same copier. If the curve
  would make every weighting lose more contrasts than that, the curve is weakened.
- **Which comes first, contrast or toner?** Contrast. Among the weightings, toner only settles ties.
- **Must each candidate visit each pixel?** Each candidate is applied to every distinct color in the
  book, weighted by its number of pixels. That gives exactly the same totals, much sooner.
- **Which files?** The spec names no format. We read PNG and binary PPM or PGM, one file to a page.

## Rules that must always hold
1. White paper stays exactly white, and black print stays exactly black.
2. One color gets the same gray throughout the book.
3. The chosen conversion never loses more sampled contrasts than ordinary brightness does.
4. The fast loops give exactly the pixels and the counts that the plain version gives.
5. A darker shade never comes out lighter than a paler one.
6. My color pages are never overwritten, and a damaged page is refused, not printed wrong.
