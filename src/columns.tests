fn columns_of(newer: Str, older: Str) -> List<Column>? { older_layout(newer, older)?.columns }

test "tables with the same columns need no layout" {
  expect columns_of("id,term\n1,F\n3,F\n", "id,term\n1,F\n2,F\n") is none
}

test "columns are found by name, wherever they've moved" {
  expect columns_of("new,b,a\n0,2,1\n0,4,3\n", "a,gone,b\n1,x,2\n3,y,4\n")
    == [:kept(2), :dropped, :kept(1)]
}

test "repeated headings are matched in order" {
  expect columns_of("n,a,a\n0,1,2\n0,3,4\n", "a,a\n1,2\n3,4\n") == [:kept(1), :kept(2)]
}

test "quotes and a byte-order mark aren't part of a heading" {
  expect columns_of("\u{feff}n,a\n0,1\n0,2\n", "\u{feff}\"a\"\n1\n2\n") == [:kept(1)]
}

test "a value that changes in every row is stored once" {
  expect columns_of("id,day\n1,Tue\n2,Tue\nend\n", "id,day\n1,Mon\n2,Mon\nend\n")
    == [:kept(0), :constant(copy "Mon".bytes)]
}

test "a row that's too short isn't reshaped" {
  layout = Layout { columns: [:kept(1), :dropped, :kept(0)], line_ending: ['\r', '\n'] }
  expect layout.reshape("a,\"b,c\"\nend\n") == "\"b,c\",,a\r\nend\n".bytes
}

test "a long table isn't blown up to the width of a huge row" {
  expect columns_of("id\n1\n2\n".repeat(100), "cell,".repeat(100)) is none
}
