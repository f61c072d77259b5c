fn rows_of(contents: Str) -> List<Text> { split(contents).map(row => row.utf8_lossy()) }
fn cells_of(row: Str) -> List<Text> { cells(row).map(cell => cell.utf8_lossy()) }

test "rows keep their own line endings" {
  expect rows_of("").is_empty()
  expect rows_of("a,b\r\n\n1,2") == ["a,b\r\n", "\n", "1,2"]
}

test "a line break in quotes doesn't end a row" {
  expect rows_of("1,\"a\"\"\nb\"\n2,c\n") == ["1,\"a\"\"\nb\"\n", "2,c\n"]
}

test "a stray or unclosed quote swallows no rows" {
  expect rows_of("1,5'10\"\n2,6'1\"\n") == ["1,5'10\"\n", "2,6'1\"\n"]
  expect rows_of("1,\"a\n2,b\n") == ["1,\"a\n", "2,b\n"]
}

test "cells keep their quotes and spaces" {
  expect cells_of("1,\"Ng, \"\"Al\"\"\", x,\r\n") == ["1", "\"Ng, \"\"Al\"\"\"", " x", ""]
  expect cells_of("\n") == [""]
}

table Piece | text: Str {
  letter    | "a"
  comma     | ","
  quote     | "\""
  lf        | "\n"
  cr        | "\r"
}

test "a row is its cells and its line ending" (pieces: List<Piece>) {
  contents = pieces.map(piece => piece.text).join("")
  for row in split(contents) { expect join(cells(row), line_ending(row)) == row }
}
