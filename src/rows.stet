// Cuts a CSV table into rows and cells, exactly as they were written.
//
// A CSV reader would undo quoting and refuse odd input. An archive has to give back every byte, so
// these functions only find boundaries, and accept anything.

const byte_order_mark: [u8] = [0xef, 0xbb, 0xbf]

// `split` and `cells` take a mark for part of a cell, and stored differences rely on that.
pub fn without_mark(contents: [u8]) -> [u8] { contents.strip_prefix(byte_order_mark) else contents }

// Returns the rows, each with its line ending. A line break inside quotes doesn't end a row.
pub fn split(contents: [u8]) -> List<[u8]> {
  claim result.flat_map(row => row) == contents

  var rows = List<[u8]>(), start: Size = 0
  while start < contents.size {
    end = start + first_row_size(contents[start..])
    rows.push(contents[start..end])
    start = end
  }

  rows
}

// Returns a row's cells with any quotes that they have, and without the line ending.
pub fn cells(row: [u8]) -> List<[u8]> {
  var found = List<[u8]>(), rest = row[..row.size - line_ending(row).size]
  loop {
    size = first_cell_size(rest)
    found.push(rest[..size])
    if size == rest.size { return found }
    rest = rest[size + 1..]
  }
}

pub fn join(row_cells: [[u8]], ending: [u8]) -> List<u8> { row_cells.join(",") + ending }

// This is empty for a last row that has no line ending.
pub fn line_ending(row: [u8]) -> [u8] {
  row.last_items(if row.ends_with("\r\n") { 2 } else if row.ends_with("\n") { 1 } else { 0 })
}

fn first_row_size(contents: [u8]) -> Size {
  claim result <= contents.size

  var end = contents.find_or_end('\n')
  if contents[..end].has('"') {
    end = first_cell_size(contents)
    while contents.get(end) == ',' { end += 1 + first_cell_size(contents[end + 1..]) }
  }

  if end < contents.size { end + 1 } else { end }
}

// A quote only counts at the start of a cell, so a stray one, as in 5'10", swallows no rows.
fn first_cell_size(contents: [u8]) -> Size {
  claim result <= contents.size

  var end: Size = 0

  // A doubled quote reads as one quoted part that's followed by another.
  while contents.get(end) == '"' {
    closing = contents[end + 1..].find('"') else break
    end += closing + 2
  }

  while end < contents.size and contents[end] is not (',' | '\n') { end += 1 }
  end
}
