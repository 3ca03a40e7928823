// How a bitmap's words and its cells' bits are related.

part of bitmap

// Writing some rows of one tile leaves the bits of every other cell alone.
proof fn bits_after_write(before: Bitmap, after: Bitmap, tile: Int, start: Int, end: Int) {
  require after.height == before.height, after.words.size == before.words.size
  require -margin <= start <= end <= after.height - margin
  require every index in 0..after.words.size {
    start <= index - (tile + 1) * after.height - margin < end
      or after.words[index] == before.words[index]
  }

  claim every column: Int {
    every row: Int {
      (column.floor_div(lanes) == tile and start <= row < end)
        or after.bit(column, row) == before.bit(column, row)
    }
  }
}

internal proof fn words_hold(bitmap: Bitmap, layout: Layout, first: Int) {
  require bitmap.fits(layout), -1 <= first <= layout.rows
  claim bitmap.has_words(
    bitmap.words[bitmap.height + margin + first..],
    bitmap.height,
    layout.tiles(),
    first,
    4,
  )
}

proof fn bits_after_adding(before: Bitmap, after: Bitmap, tile: Int, first: Int, added: [u32]) {
  spec start = (tile + 1) * after.height + margin + first

  require after.height == before.height, after.words.size == before.words.size, added.size == 16
  require after.has_row(first), after.has_row(first + 15), 0 <= start <= after.words.size - 16
  require every index in 0..after.words.size {
    after.words[index]
      == if 0 <= index - start < 16 {
        before.words[index] | added[index - start]
      } else {
        before.words[index]
      }
  }

  claim every column: Int {
    every row: Int {
      after.bit(column, row)
        == (before.bit(column, row)
          or has_bit(added.get(row - first) else 0, column - tile * lanes))
    }
  }

  bits_after_write(before, after, tile, first, first + 16)
}
