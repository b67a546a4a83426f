# Notes

## Open questions about the spec
None.

## Rules that must always hold
1. Every entry that a product keeps is what ordinary multiplication gives.
2. I never get a wrapped number. I'm told of an overflow exactly when an entry that I would keep
   doesn't fit, and the failure names the first such entry in reading order. That goes for a change to
   one entry as well as for a product.
3. Every row is sorted by column, with no repeated column and no stored zero.
4. Each row holds exactly its best candidates, up to the limit, whatever the method and the number of
   cores. A candidate is a nonzero entry that the mask, the exclusion, the diagonal and the floor all
   let through. The larger value is better, counting its sign, and then the lower column.
5. Whether a row is hashed or dense follows from its size bound, and never changes my answer.
6. The inner loop doesn't allocate, and clears only the slots that it used. So a short row stays
   cheap after a long one, however wide the matrix is.
7. Matrices with the same shape and entries are equal, however they were made or changed.
8. With a mask, each use of a long row of the right matrix costs about as much as the columns that I
   want from it, however few rows I multiply, however large my numbers are, however wide the matrix
   is, and whichever other choices I make.
9. Entries that I don't keep never pile up in memory, and a huge limit takes no extra memory.
10. A change that is accepted alters just that one entry, by just that amount.
11. A change that is refused leaves the matrix as it was.

## Other rules
- Overflow is judged on exact values, and so are the floor and which entries are best. A term or a
  partial sum may pass 64 bits, if later terms cancel it.
- A mask is a matrix's nonzero positions. An exclusion asks for the others, and wins over the mask.
  An entry of either whose value is zero is dropped like any other, and so marks nothing.
- The factors' shapes are checked first, then the mask's, and then the exclusion's, all before any
  overflow, and even if the limit is 0.
- Having no floor isn't the same as a floor of -2^63, which leaves out the entries that are too
  negative to fit.
- Choosing ten entries from each row of a large graph takes about as long as its whole product, or
  less, in any order of the values. Where rows are short, it may take up to about 1.6 times as long,
  or about twice on a processor without AVX-512. Rows of a few dozen entries can miss that. With
  many different values they take up to 1.9 times as long on one core, and if they're just copies of
  one right row, up to 2.1. Without AVX-512 those are 2.1 and 2.3.
- A row of the product may cost the time to read its row of the exclusion once, even under a mask.
- A product takes about as long wherever its linked nodes are numbered. If they're all within some
  20,000 rows, it may take up to 1.6 times as long as if they came first.
- A change whose sum doesn't fit in 64 bits is refused, and the failure gives its row and column.
- A change that brings an entry to 0 removes it, by rule 3, so it no longer marks anything in a mask
  or an exclusion. Adding 0 changes nothing, but is still refused outside the matrix.
- In a large graph, a change takes far less time than building the matrix again, unless nearly all
  the entries are within 4,096 rows. Then it may take half as long.
- A mask's columns may be looked up without either accumulator.
- Any true bound on a row's size will do, even though one that counts terms can cost much memory in
  a wide matrix.
- Matrices don't come from attackers, so the hash needs no key.
- A column that is repeated in an input row is refused.
- A product grows as it's written, and running out of memory isn't reported as a failure.
- The answer, and which failure is reported, don't depend on the number of cores. Later rows may
  still be worked out after one has failed, so a failure can take as much time and memory as a
  success.
