# Notes

## Open questions
- **Which margin does a rate get?** The spec only says "the root of their summed squares". A rate gets the Census Bureau's formula for a ratio, which is such a root. Its formula for a proportion subtracts a term and gives a narrower margin, so a few changes that it would call real are held back here.
- **Are the two sides of a comparison independent?** They're tested as if they were. A beat is part of its city, which tends to make that test cautious. Five-year releases that overlap share their sample, and the Bureau advises against comparing them. The service can't tell, so the editor should put only comparable years in one table.
- **Do all margins have the same confidence level?** That's assumed, and none is converted.

## Rules that must always hold
1. I'm never offered a difference that's no larger than its combined margin.
2. My beat's total is the exact sum of its areas, with each counted once.
3. A missing figure is never treated as zero. If a total needs one, there's no total and no lead.
4. Once a reissue is saved, no lead that it doesn't support is left standing.
5. A lead of mine is never withdrawn or altered without a correction that tells me.
6. A real difference that I asked to watch does reach my inbox.
7. Only an editor posts figures, and nobody else sees or changes my beats, interests or inbox.
