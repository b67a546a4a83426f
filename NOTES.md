# Notes

## Open questions about the spec
None.

## Rules that must always hold
1. Every entry that a product keeps is what ordinary multiplication gives.
2. I never get a wrapped number. A product or a change is refused for an overflow exactly when an
   entry that I would keep doesn't fit in 64 bits, and the failure gives the row and column of the
   first such entry in reading order.
3. Every row is sorted by column, with no repeated column and no stored zero.
4. Each row holds exactly its best candidates, up to the limit. A candidate is a nonzero entry that
   the mask, the exclusion, the diagonal and the floor all let through. The larger value is better,
   counting its sign, and then the lower column.
5. Neither the method nor the number of cores ever changes my answer, or which failure is reported.
6. Whether a row is hashed or dense follows from its size bound, and any true bound will do. A mask's
   columns may be looked up without either accumulator.
7. The inner loop doesn't allocate, and clears only the slots that it used. So a short row stays
   cheap after a long one, however wide the matrix is.
8. With a mask, each use of a long row of the right matrix costs about as much as the columns that I
   want from it, however few rows I multiply, however large my numbers are, however wide the matrix
   is, and whichever other choices I make.
9. Entries that I don't keep never pile up in memory, and a huge limit takes no extra memory.
10. Matrices with the same shape and entries are equal, however they were made or changed.
11. A change that is accepted alters just that one entry, by just that amount, and one that is refused
    leaves the matrix as it was.

## Other rules
- The factors' shapes are checked first, then the mask's, and then the exclusion's, all before any
  overflow, and even if the limit is 0.
- Having no floor isn't the same as a floor of -2^63, which leaves out the entries that are too
  negative to fit.
- Adding 0 to an entry changes nothing, but is still refused outside the matrix.
