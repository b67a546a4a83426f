# Reviews

## 2027-01-07, of 2810af5
I found no wrong answer, lost data or panic. I found two bugs, both in the time that `limit` takes.

**What I tried,** from a program that imports the package, on a four-core Xeon with AVX-512:
- About 306,000 random products on one to four cores, against an exact model. They had widths from 0
  to 2^56, values at each packing limit and at both ends of an Int, many ties, and every mix of the
  choices. Each factor, mask and exclusion was first changed by `add_at`, and compared with one built
  by `from_rows` and one built by `push_row`. All agreed, including 64,000 overflows.
- Changes to hubs of ten million links, to exactly full pages, to a copy of a product and at extreme
  positions, and four tasks that changed and multiplied copies of one matrix.
- Several bad rows in one large input, README.md's example, the demo and an importer's `stet prove`.
- Choosing ten against the whole product, on 64 graphs of different shapes and weights.

### Bugs
**1. Choosing ten from long rows takes over twice as long as the whole product, if the values rise
with the column.** That could happen where nodes are numbered by age or popularity.
- Input: `left` has width 1 and 5,000 rows, each {0: 1}. `right` has width 20,000 and one row, with
  c + 1 in each column c. Call `multiply(left, right, limit: 10)`.
- Right: about as long as `multiply(left, right)`, or less. NOTES.md says so of all but short rows.
- Seen, as medians of seven runs: 222 ms against 107 ms on four cores, and 617 ms against 268 ms on
  one. With the values reversed, to 20,000 - c, choosing ten takes 91 ms and 248 ms. With 50,000 rows
  of width 2,000 it's much the same. Only on a first run, when the whole product's memory is new, are
  the two about level.

**2. Choosing ten from short rows takes about twice as long as the whole product.**
- Input: a million nodes, each linked to four random others with random weights from 1 to 1,000.
  Call `multiply(graph, graph, limit: 10)`.
- Right: up to about 1.6 times as long as `multiply(graph, graph)`. That's the rule in NOTES.md, and
  the figure that the owner accepted.
- Seen, as medians of 15 runs: 148 ms against 74 ms on four cores, and 403 ms against 194 ms on one.
  With two links each and weights of 1, it's 79 ms against 39 ms, and 207 ms against 94 ms, although
  no row of that product has more than four entries, so the limit drops nothing.

### For the owner to decide
README.md or NOTES.md names each of these gaps. I tried them, and they could hurt a user.
- **A change can cost two thirds of a build, every time.** A graph has 2^20 nodes with no links, and
  then 2^17 with 64 links each. Adding 1 and -1 in turn at the empty position (2^20, 0) takes 34 ms a
  change, against 50 to 70 ms to build it. README.md says "up to half", and NOTES.md "far less time".
  With links spread evenly and every page exactly full, a change took a tenth to a sixth of a build.
- **Memory can follow a row's terms, and not its answer.** Take 512 rows of a million terms each, in
  1,000 columns that are spread over a width of 64 million. The product takes 8 MB, and the peak was
  1.9 GB on four cores. Running out of memory stops the task, and isn't a `ProductError`.
- **An early overflow is reported late.** An overflow at (0, 0) of a square with 100 million entries
  took as long to report as the square takes to make.
- **Columns that are chosen to collide are slow.** One row of 100,000 took 4.5 s, against 8 ms.

## 2027-01-07, of 35a1db4
I found no wrong answer, lost data or panic. I found three more bugs, all in the time that a product
takes. The first is by far the worst. The code hasn't changed since the review above.

**What I tried,** from a program that imports the package, on a four-core Xeon:
- Builds that the last review didn't try. Against an exact model, I made 32,000 random products with
  `--no-avx512`, and 2,000 each in JavaScript and in Wasm, with every mix of the choices. All agreed,
  including the overflows.
- Masked products of a few rows against a large graph, changing only the number of rows, the width,
  one weight or the exclusion. Also one graph with its nodes numbered in three ways.
- Shapes with no rows or columns, a product assigned to its own factor, short rows after a very long
  one, columns at 179 regular spacings, and rows of five million entries that are reversed, have an
  outlier or are full of repeats. Also products that are stopped by a limit on time or memory and then
  made again, and adding links to empty graphs of up to ten million nodes. All were fine.

### Bugs
**1. If a few masked rows share a hub, the call costs as much as the whole right matrix.** That hits
anyone who scores a small batch of people at a time.
- Input: `graph` is `wheel(1)` from test/hub.stet. It has a million nodes, node 0 links to all the
  others, and each of those links to node 0 and its two neighbors. `part` has the same width, and just
  the graph's rows 1 to 6. Call `multiply(part, graph, mask: part)`.
- Right: a few microseconds. It wants three columns from each of six uses of the hub's row, and rule 8
  in NOTES.md says that each use costs about as much as the columns that are wanted.
- Seen: 7 to 9 ms, against 3 µs for rows 1 to 5. Going through rows 1 to 20,000 takes 14 ms in batches
  of five, and **17 s in batches of ten** (44 s on one core), for the same total. If `graph` and the
  mask are declared 2^32 wide, with the same entries, six rows take 3 to 30 µs.
- Smallest case: `right` is one row with a 1 in each of its ten million columns, `left` is two rows of
  {0: 1}, and the mask is {0: 1} and {1: 1}. That takes 46 ms, and the first row alone takes 1 µs.

**2. One weight of 2,048 in a hub's row makes a masked product about 30 times slower.**
- Input: `right` is one row with a 1 in each of its million columns, except for 2,048 in column 0.
  `left` has 20,000 rows, each {0: 1}. Each row of the mask has 500 random columns.
- Right: about as long as with 2,047 there, or a few times that. Rule 8 holds "however large my
  numbers are", and README.md says that the exact path is "a few times slower".
- Seen, as medians of seven runs: 1,448 ms against 52 ms on four cores, and 6.7 s against 0.19 s on one.

**3. A product gains nothing from more cores if the linked nodes are numbered last.**
- Input: a graph has 2^20 nodes. The last 2^15 each link to 50 random ones among themselves, with
  weights of 1, and the rest have no links. Call `multiply(graph, graph)`.
- Right: about as long as when those nodes are numbered first, which is 149 ms on four cores and
  593 ms on one. README.md says that multiplying uses all the cores.
- Seen, as medians of five runs: 601 ms on four cores, and 635 ms on one.

### For the owner to decide
- **Does rule 8 cover a long row of the exclusion?** It says "whichever other choices I make". With
  one wanted column of a million-entry row, a product takes 1 µs. It takes 6 ms if the exclusion's row
  has a million entries too, and 8 µs if that has a thousand.
- **Does the rule on choosing ten hold without AVX-512?** Most laptops lack it. With a million nodes
  of 4 to 16 random links and weights of 1, choosing ten new matches took 1.8 times as long as the
  whole product with `--no-avx512`, and 1.2 times without that flag. With weights up to 1,000 it was
  1.9 times either way. This belongs with bug 2 of the review above.
