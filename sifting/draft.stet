// Holds one summed row that may yet lose entries. Written straight to a page, it would claim memory
// for them all, and might turn the page too soon. Each row replaces the last, in the same memory.
import ../matrix { Entry }
import ../matrix/sink { RowSink }

pub data Draft { entries: List<Entry> = [] }

pub Draft is RowSink {
  // A draft keeps no earlier rows, so there's nothing to say about those.
  spec fn is_ready(self) -> Bool { true }
  spec fn has_added_to(self, _was: Draft) -> Bool { true }
  spec fn has_same_rows(self, _was: Draft) -> Bool { true }

  spec fn last_row(self) -> [Entry] { @entries }

  inline fn push_empty_row(edit self) { @entries.clear() }

  inline fn append_row<E>(
    edit self,
    _room: Size,
    append: fn(edit List<Entry>) -> Bool fails E,
  ) -> Bool fails E {
    @entries.clear()
    append(edit @entries)
  }
}
