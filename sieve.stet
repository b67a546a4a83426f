// Cuts a row down to the entries that it keeps, in place, once it has been summed under its mask.
//
// A loop over single entries would take as long as summing the row did, so these work on blocks.
import masks
import cpu/simd512
import ./choices { Choices }
import ./matrix { Entry }

const block_size = 32

// This fills up a row's last block. Like any entry whose value is zero, it's never kept.
const padding = Entry { column: Int.max_value(), value: 0 }

pub fn sift(edit entries: List<Entry>, choices: Choices, row: Size) {
  entries.grow_to(entries.size.round_up(block_size), padding)
  if choices.exclusion is some(excluded) { strike(edit entries, excluded.row(row)) }
  if choices.no_diagonal { strike(edit entries, [Entry(row, 1)]) }
  floor = choices.floor else Int.min_value()
  entries.retain(entry => entry.value != 0 and entry.value >= floor)
}

// Sets the values in the marked columns to zero.
simd fn strike(edit entries: [Entry], marks: [Entry]) {
  simd512.enable()
  var next = 0
  for index in 0..entries.size / block_size {
    edit block = entries[index * block_size..(index + 1) * block_size]
    var hits = u64(0)
    while next < marks.size and marks[next].column <= block[block_size - 1].column {
      column = marks[next].column
      hits |= masks.bitmask_x32(k => block[k].column == column)
      next += 1
    }

    while hits != 0 {
      block[masks.first_set_bit(hits)].value = 0
      hits = masks.clear_first_set_bit(hits)
    }
  }
}
