// What a product may read of a matrix, beyond what a user can.
part of matrix

// Returns the entries of this row, and of the later ones in its page.
internal inline fn Matrix.entries_from(self, row: Int) -> [Entry] {
  claim 0 <= row < @rows().size and @rows()[row].is_prefix_of(result)

  place = @places[row]
  @pages[place.page][place.start..]
}

internal fn Matrix.all_pages(self) -> [List<Entry>] { @pages }

internal fn Matrix.all_places(self) -> [Place] {
  claim layout.is_laid_out(result, @all_pages()) and layout.rows_in(result, @all_pages()) == @rows()

  @places
}

// Returns the number of entries in some rows.
internal fn Matrix.entry_count_in(self, first_row: Size, end_row: Size) -> Size {
  (first, last) = (@places[first_row], @places[end_row - 1])
  full_pages = @pages[first.page..last.page].sum(page => page.size)
  full_pages + last.start + @row(end_row - 1).size - first.start
}

// Asks the processor to load where a row starts, which prefetch_row will need.
internal inline fn Matrix.prefetch_start(self, row: Int) { @places.prefetch(row) }

// Asks the processor to load the beginning of a row.
internal inline fn Matrix.prefetch_row(self, row: Int) {
  entries = @row(row)
  for at in 0..min(entries.size, max_prefetched_entries) by entries_per_cache_line {
    entries.prefetch(at)
  }

  entries.prefetch(entries.size - 1)
}
