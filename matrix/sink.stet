// Where the code that makes a row puts it: in a matrix's pages (pages.stet), or in a draft that's
// still to be sifted (sifting/draft.stet).
import ../matrix { Entry }

pub trait RowSink {
  // Whether it's between rows, and so may take another.
  spec is_ready(self) -> Bool
  spec last_row(self) -> [Entry]

  // Whether it's ready, and has taken just one row since it was as given, or else none.
  spec has_added_to(self, was: Self) -> Bool
  spec has_same_rows(self, was: Self) -> Bool

  push_empty_row(edit self)

  // Adds the row of at most `room` entries that `append` puts at the end of a list, unless that
  // returns false. Returns whether the row was added.
  append_row<E>(edit self, room: Size, append: fn(edit List<Entry>) -> Bool fails E) -> Bool fails E
}

// Adds a row of at most `room` entries, which `write` puts at the front of a slice, and counts.
pub inline fn RowSink.write_row<E>(edit self, room: Size, write: fn(edit [Entry]) -> Size fails E)
    fails E {
  _ = @try_write_row(room, (edit out) => write(edit out))
}

// Does the same, unless `write` gives up by returning none. Returns whether the row was added.
pub inline fn RowSink.try_write_row<E>(
  edit self,
  room: Size,
  write: fn(edit [Entry]) -> Size? fails E,
) -> Bool fails E {
  @append_row(room, (edit list) => append_piece(edit list, room, write))
}

// Appends the entries that `write` puts at the front of a slice of this size, if it doesn't give
// up.
inline fn append_piece<E>(
  edit list: List<Entry>,
  room: Size,
  write: fn(edit [Entry]) -> Size? fails E,
) -> Bool fails E {
  start = list.size
  list.grow_by(room, Entry(0, 0))
  count = write(edit list[start..])
  list.truncate(start + (count else 0))
  count is not none
}
