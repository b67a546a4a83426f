# Reviews

## 2027-01-07, of 2810af5
I found no wrong answer, lost data or panic. I found two bugs, both in the time that `limit` takes.

**What I tried,** from a program that imports the package, on a four-core Xeon with AVX-512:
- About 306,000 random products on one to four cores, against an exact model. They had widths from 0
  to 2^56, values at each packing limit and at both ends of an Int, many ties, and every mix of the
  choices. Each factor, mask and exclusion was first changed by `add_at`, and compared with one built
  by `from_rows` and one built by `push_row`. All agreed, including 64,000 overflows.
- Changes to hubs of ten million links, to exactly full pages, to a copy of a product and at extreme
  positions, and four tasks that changed and multiplied copies of one matrix.
- Several bad rows in one large input, README.md's example, the demo and an importer's `stet prove`.
- Choosing ten against the whole product, on 64 graphs of different shapes and weights.

### Bugs
**1. Choosing ten from long rows takes over twice as long as the whole product, if the values rise
with the column.** That could happen where nodes are numbered by age or popularity.
- Input: `left` has width 1 and 5,000 rows, each {0: 1}. `right` has width 20,000 and one row, with
  c + 1 in each column c. Call `multiply(left, right, limit: 10)`.
- Right: about as long as `multiply(left, right)`, or less. NOTES.md says so of all but short rows.
- Seen, as medians of seven runs: 222 ms against 107 ms on four cores, and 617 ms against 268 ms on
  one. With the values reversed, to 20,000 - c, choosing ten takes 91 ms and 248 ms. With 50,000 rows
  of width 2,000 it's much the same. Only on a first run, when the whole product's memory is new, are
  the two about level.

**2. Choosing ten from short rows takes about twice as long as the whole product.**
- Input: a million nodes, each linked to four random others with random weights from 1 to 1,000.
  Call `multiply(graph, graph, limit: 10)`.
- Right: up to about 1.6 times as long as `multiply(graph, graph)`. That's the rule in NOTES.md, and
  the figure that the owner accepted.
- Seen, as medians of 15 runs: 148 ms against 74 ms on four cores, and 403 ms against 194 ms on one.
  With two links each and weights of 1, it's 79 ms against 39 ms, and 207 ms against 94 ms, although
  no row of that product has more than four entries, so the limit drops nothing.

### For the owner to decide
README.md or NOTES.md names each of these gaps. I tried them, and they could hurt a user.
- **A change can cost two thirds of a build, every time.** A graph has 2^20 nodes with no links, and
  then 2^17 with 64 links each. Adding 1 and -1 in turn at the empty position (2^20, 0) takes 34 ms a
  change, against 50 to 70 ms to build it. README.md says "up to half", and NOTES.md "far less time".
  With links spread evenly and every page exactly full, a change took a tenth to a sixth of a build.
- **Memory can follow a row's terms, and not its answer.** Take 512 rows of a million terms each, in
  1,000 columns that are spread over a width of 64 million. The product takes 8 MB, and the peak was
  1.9 GB on four cores. Running out of memory stops the task, and isn't a `ProductError`.
- **An early overflow is reported late.** An overflow at (0, 0) of a square with 100 million entries
  took as long to report as the square takes to make.
- **Columns that are chosen to collide are slow.** One row of 100,000 took 4.5 s, against 8 ms.
