fn restore(row: Str) -> Step { :restore(copy row.bytes) }

test "only the rows that were changed or removed are stored" {
  older = "id,credits\n1,12\n2,15\n3,9\n4,6\n"
  newer = "id,credits\n1,12\n2,18\n4,6\n5,3\n"
  expect between(newer, older).steps
    == [:keep(0, 2), restore("2,15\n"), restore("3,9\n"), :keep(3, 4)]
}

test "rows that moved or repeat aren't stored" {
  expect between("id\n3\n1\n2\n", "id\n1\n2\n3\n").steps == [:keep(0, 1), :keep(2, 4), :keep(1, 2)]
  expect between("id\n1\n1\n1\n", "id\n1\n1\n1\n").steps == [:keep(0, 4)]
}

test "a difference doesn't apply to a table that lacks its rows" {
  expect between("id\n1\n2\n", "id\n2\n1\n").apply("id\n") is none
}

test "any bytes come back" (newer: List<u8>, older: List<u8>) {
  expect between(newer, older).apply(newer) == older
}
