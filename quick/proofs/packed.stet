// Why the words hold the matrix's rows, and a row's blocks hold its terms.
part of packed

// Whether the words hold those of the entries that fit, and no value has more than this reach.
spec fn is_packed(words: [Word], entries: [Entry], value_bits: ValueBits, reach: Int) -> Bool {
  words.size == entries.size and every at, entry in entries {
    -reach - 1 <= entry.value <= reach
      and (not fits_word(entry, value_bits) or is_word_for(words[at], entry, value_bits))
  }
}

spec fn fits_word(entry: Entry, value_bits: ValueBits) -> Bool {
  half = 1 << (value_bits - 1)
  0 <= entry.column < 1 << (32 - value_bits) and -half <= entry.value < half
}

spec fn are_page_starts(starts: [Int], all_pages: [[Entry]]) -> Bool {
  starts.size == all_pages.size + 1
    and every at, page in all_pages { 0 <= starts[at] and starts[at + 1] == starts[at] + page.size }
}

proof fn run_is_row(packed: Packed, run: Run, row: Int, count: Int, column: Int) {
  require 0 <= row < packed.rows.size, packed.is_held(row), run.start == packed.starts[row]
  require 0 <= count <= packed.rows[row].size, sparse.fits_int(column)
  decreases count
  claim packed.total_to(run, run.start + count, column)
    == run.factor * value_at(packed.rows[row][..count], column)

  if count > 0 {
    run_is_row(packed, run, row, count - 1, column)
    prove is_word_for(
      packed.words[run.start + count - 1],
      packed.rows[row][count - 1],
      packed.value_bits,
    )
  }
}

proof fn block_is_part(packed: Packed, run: Run, at: Int, block: Block, count: Int, column: Int) {
  require 0 <= count <= lanes, 0 <= at, run.start <= at, at + lanes <= packed.words.size
  require every k in 0..lanes {
    block.columns[k] == column_in(packed.words[at + k], packed.value_bits)
      and block.values[k] == run.factor * value_in(packed.words[at + k], packed.value_bits)
  }

  decreases count
  claim total_at(block.columns, block.values, count, column)
    == packed.total_to(run, at + count, column) - packed.total_to(run, at, column)

  if count > 0 { block_is_part(packed, run, at, block, count - 1, column) }
}
