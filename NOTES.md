# Notes

## Open questions about the spec
- **What counts as overflow?** We report it only when the exact value of a wanted entry doesn't fit
  in a 64-bit Int. A term or a partial sum may be larger, if later terms cancel it. Otherwise the
  answer would depend on the order of the terms.
- **What is a mask?** We take it to be a matrix of the product's shape, whose nonzero entries mark
  what is wanted. There is no way to ask for its complement.
- **Does every term under a mask have to pass through the hash table or the dense array?** We take it
  that only scanned terms do. Where that's quicker, a mask's columns are looked up in the right
  matrix's row instead, so a row that wants only a few columns may use neither.
- **How tight does a row's size bound have to be?** We take any true bound to do. For small numbers
  under a mask it's the size of the mask's row, even if the row has fewer terms than that. Without a
  mask it counts terms, which is costly where many share a column. A 512 by 1,024 block times a 1,024
  by 1,024 one takes 0.5 s and 45 MB, but 6 s and 2.1 GB on four cores if the same columns are spread
  over a width of 2^26. Counting each row's columns first would avoid that, and slow other products.
- **Can a matrix come from an attacker?** We take it that it can't, so the hash has no secret key. One
  row of 100,000 columns that were chosen to collide takes 3.6 s and not 7 ms, and the time grows with
  the square of the row. A key would need a random seed, from the caller or from a port.
- **What does a column that is listed twice in an input row mean?** It could mean the sum or the
  later value, so we refuse it.

## Rules that must always hold
1. Every entry of a product is what ordinary multiplication gives.
2. I never get a wrapped number. If an entry that I want doesn't fit, I'm told which, and I'm not
   told of an overflow otherwise.
3. Every row is sorted by column, with no repeated column and no stored zero.
4. With a mask, I get all the entries that I asked for and no others.
5. Whether a row is hashed or dense follows from its size bound, and never changes my answer.
6. The inner loop doesn't allocate, and clears only the slots that it used. So a short row stays
   cheap after a long one, however wide the matrix is.
7. Matrices with the same shape and entries are equal, however they were made.
8. With a mask, each use of a long row of the right matrix costs about as much as the columns that I
   want from it, however large my numbers are and however wide the matrix is.

## Other rules
- A product grows as it's written, and running out of memory isn't reported as a failure.
- The answer, and which failure is reported, don't depend on the number of cores. Later rows may
  still be worked out after one has failed, so a failure can take as much time and memory as a
  success.
- A mask's entry whose value is zero is dropped like any other, so that position isn't wanted.
