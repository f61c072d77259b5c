import codec

fn restored(row: Str) -> Step { :restore(copy row.bytes) }

test "only the rows that were changed or removed are stored" {
  older = "id,credits\n1,12\n2,15\n3,9\n4,6\n"
  newer = "id,credits\n1,12\n2,18\n4,6\n5,3\n"
  expect between(newer, older).steps
    == [:keep(0, 2), restored("2,15\n"), restored("3,9\n"), :keep(3, 4)]
}

test "rows that moved or repeat aren't stored" {
  expect between("id\n3\n1\n2\n", "id\n1\n2\n3\n").steps == [:keep(0, 1), :keep(2, 4), :keep(1, 2)]
  expect between("id\n1\n1\n1\n", "id\n1\n1\n1\n").steps == [:keep(0, 4)]
}

test "a difference doesn't apply to a table that lacks its rows" {
  expect between("id\n1\n2\n", "id\n2\n1\n").apply("id\n") is none
}

test "any bytes come back from a difference" (newer: List<u8>, older: List<u8>) {
  expect between(newer, older).apply(newer) == older
}

test "an added column or a new line ending stores no rows" {
  older = "id,name\n1,Ada\n2,\"Ng, Al\"\n"
  expect between("id,aid,name\n1,y,Ada\n2,n,\"Ng, Al\"\n", older).steps == [:keep(0, 3)]
  expect between(older.replace("\n", "\r\n"), older).steps == [:keep(0, 3)]
}

test "a title line that changes stores no other rows" {
  body = "id,name\n1,Ada\n2,Bo\n"
  expect between("As of Tuesday\n{body}", "As of Monday\n{body}").steps
    == [restored("As of Monday\n"), :keep(1, 4)]
}

test "a dropped column stores only its own cells" {
  expect between("id\n1\n2\n", "id,aid\n1,y\n2,n\n").steps
    == [refill(0, "aid"), refill(1, "y"), refill(2, "n")]
}

fn refill(at: Size, value: Str) -> Step {
  :refill(at, [Cell { column: 1, value: copy value.bytes }])
}

// There are few of these, so that generated tables often share headings and rows.
table Value | text: Str {
  a         | "a"
  b         | "b"
  empty     | ""
  quoted    | "\"a,\n\"\"\""
  stray     | "\""
}

table LineEnding | text: Str {
  lf             | "\n"
  crlf           | "\r\n"
  missing        | ""
}

fn text_of(lines: [(List<Value>, LineEnding)]) -> Text {
  lines.map(((cells, ending)) => cells.map(cell => cell.text).join(",") + ending.text).join("")
}

test "ragged and oddly quoted tables come back from a saved difference" (
  newer: List<(List<Value>, LineEnding)>,
  older: List<(List<Value>, LineEnding)>,
) {
  saved = bytes.encode(between(text_of(newer), text_of(older)))
  expect bytes.try_decode<Difference>(saved) is some(found)
    and found.apply(text_of(newer)) == text_of(older).bytes
}

test "unchanged rows take no space, whatever the first lines say" (
  newer_cells: List<u8>,
  older_cells: List<u8>,
) {
  (newer_line, older_line) = (heading_line(newer_cells), heading_line(older_cells))
  body = List.filled_by(200, id => "{id},student {id},{id % 7},fall\n").join("")
  saved = bytes.encode(between(newer_line + body, older_line + body))
  expect saved.size <= older_line.size + 200
}

fn heading_line(cells: [u8]) -> Text { cells.map(cell => "h{cell % 5}").join(",") + "\n" }

const mark: Str = "\u{feff}"

fn saved_size(newer: Str, older: Str) -> Size { bytes.encode(between(newer, older)).size }

test "an added column stores no rows after a byte-order mark and a quoted comma" {
  older = "{mark}\"Name, full\",id\n" + List.filled_by(1000, id => "\"Doe, {id}\",{id}\n").join("")
  expect saved_size(older.replace("\n", ",y\n"), older) < 50
}

type Cells = List<[Value; 3]>

// Takes the same columns from each row, and adds a stamp to it.
fn export(cells: Cells, columns: [u8], stamp: Str) -> Text {
  text_of(cells.map(row => (columns.map(at => row[at % 3]), LineEnding.lf)))
    .replace("\n", "{stamp}\n")
}

test "a byte-order mark on either table costs a few bytes at most" (
  cells: Cells,
  newer_columns: List<u8>,
  older_columns: List<u8>,
  is_stamped: Bool,
) {
  newer = export(cells, newer_columns, if is_stamped { ",Tue" } else { "" })
  older = export(cells, older_columns, if is_stamped { ",Mon" } else { "" })
  for (newer_mark, older_mark) in [(mark, mark), (mark, ""), ("", mark)] {
    (marked_newer, marked_older) = ("{newer_mark}{newer}", "{older_mark}{older}")
    expect between(marked_newer, marked_older).apply(marked_newer) == marked_older.bytes
    expect saved_size(marked_newer, marked_older) <= saved_size(newer, older) + 8
  }
}

// Never make these again. They count the mark as part of the first cell, where it hides a quote.
test "an earlier version's differences between marked tables still apply" {
  (saved, newer, older) = each(
    (
      "82019d3eb663c2337a0001c1027b4b22446f652c2041222c310ac1027b4b22446f652c2042222c320a"
        + "8205108f90410a63c138af00c138af01c138af02",
      "\"Name, full\",id,aid\n\"Doe, A\",1,y\n\"Doe, B\",2,n\n",
      "\"Name, full\",id\n\"Doe, A\",1\n\"Doe, B\",2\n",
    ),
    (
      "82019d3eb662c2337a0002c2337a0305e0",
      "\"Name\nin full\",id\nAda,1\nBo,2\nCy,3\n",
      "\"Name\nin full\",id\nBo,2\nCy,3\n",
    ),
    (
      "82019d3eb662c1027b4fefbbbf6e616d652c69642c6461790ac2337a0103"
        + "8205108f90410a63c138af00c138af01c1b4ec434d6f6e",
      "name,id,day\nAda,1,Tue\nBo,2,Tue\n",
      "name,id,day\nAda,1,Mon\nBo,2,Mon\n",
    ),
  )
  found = bytes.try_decode<Difference>(codec.from_hex(saved) else [])
  expect found?.apply("{mark}{newer}") == "{mark}{older}".bytes
}

// Never make this again. It stands for the differences that archives already have.
test "a stored difference that sets the marks aside still applies" {
  saved = "82019d3eb662c1da2343efbbbfc2337a00028205108f90410a62c138af00c138af01"
  found = bytes.try_decode<Difference>(codec.from_hex(saved) else [])
  expect found?.apply("{mark}\"Name, full\",id,aid\nAda,1,y\n")
    == "{mark}\"Name, full\",id\nAda,1\n".bytes
}
