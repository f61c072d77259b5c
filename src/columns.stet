// Lays a newer table out in an older one's columns, so that their rows can be compared.
import ./rows

// The older table's columns, in order, and how its rows end.
pub data Layout { columns: List<Column>, line_ending: List<u8> }

pub type Column =
  | kept(at: Size)             // the newer table has it at this position
  | constant(value: List<u8>)  // every row had this value, such as the date of the extract
  | dropped                    // the newer table doesn't have it

pub data Cell { column: Size, value: List<u8> }

// Matches columns by their headings. Returns none if the rows are best compared as they are.
pub fn older_layout(newer: [u8], older: [u8]) -> Layout? {
  (newer_rows, older_rows) = (rows.split(newer), rows.split(older))
  (newer_header, older_header) = (try newer_rows.first(), try older_rows.first())
  (newer_constants, older_constants) = (constants(newer_rows), constants(older_rows))
  newer_positions = positions(newer_header)

  var columns = List<Column>()
  for heading, at in positions(older_header) {
    columns.push(source(older_constants[at], newer_positions.get(heading), newer_constants))
  }

  line_ending = rows.line_ending(older_header)
  unchanged = List.filled_by(newer_positions.size, at => Column.kept(at))
  if columns == unchanged and line_ending == rows.line_ending(newer_header) { return none }

  // A very wide table followed by a very long one would multiply out to more than memory holds.
  if filler_size(columns) > (newer.size + older.size) / newer_rows.size { return none }

  // The first line may be a title, or have new names for the same columns.
  as_they_are = Set.of(newer_rows)
  if older_rows.count(row => as_they_are.has(row)) > older_rows.size / 2 { return none }
  Layout { columns, line_ending }
}

// Returns the newer table in this layout, with the dropped columns left empty. A row that's too
// short for it stays as it is.
pub fn Layout.reshape(self, newer: [u8]) -> List<u8> {
  rows.split(newer).flat_map(row => @reshape_row(row) else copy row)
}

// Returns the cells of an older row that the newer table can't supply.
pub fn Layout.dropped_cells(self, older_row: [u8]) -> List<Cell> {
  var dropped = List<Cell>()
  for column, value in rows.cells(older_row) {
    if @columns.get(column) == :dropped { dropped.push(Cell { column, value }) }
  }

  dropped
}

// Returns an older row as `reshape` would give it if it were still in the newer table.
pub fn Layout.without_dropped_cells(self, older_row: [u8]) -> List<u8> {
  var cells = rows.cells(older_row)
  for column in 0..cells.size {
    if @columns.get(column) == :dropped { cells[column] = [] }
  }

  rows.join(cells, rows.line_ending(older_row))
}

// Returns none if the row is too short to have those cells.
pub fn with_cells(row: [u8], replacements: [Cell]) -> List<u8>? {
  var cells = rows.cells(row)
  for cell in replacements {
    if cell.column >= cells.size { return none }
    cells[cell.column] = cell.value
  }

  rows.join(cells, rows.line_ending(row))
}

fn Layout.reshape_row(self, newer_row: [u8]) -> List<u8>? {
  newer_cells = rows.cells(newer_row)
  var cells = List<[u8]>()
  for column in @columns {
    match column {
      :kept(at) => cells.push(try newer_cells.get(at))
      :constant(value) => cells.push(value)
      :dropped => cells.push([])
    }
  }

  rows.join(cells, @line_ending)
}

fn source(constant: [u8]?, newer_position: Size?, newer_constants: [[u8]?]) -> Column {
  if newer_position is some(at) and (constant is none or constant == newer_constants[at]) {
    return :kept(at)
  }

  if constant is some(value) { :constant(copy value) } else { :dropped }
}

// Returns how many bytes reshaping adds to each row.
fn filler_size(columns: [Column]) -> Int {
  columns.sum(column => match column {
    :kept(_) => 0
    :constant(value) => value.size + 1
    :dropped => 1
  })
}

// `repeat` tells apart columns that have the same name.
data Heading { name: List<u8>, repeat: Int }

fn positions(header: [u8]) -> Map<Heading, Size> {
  var found = Map<Heading, Size>(), counts = Map<List<u8>, Int>()
  for at, cell in rows.cells(header) {
    name = rows.without_mark(cell).trim_chars("\"")
    edit repeat = counts.get_or_insert(name, 0)
    repeat += 1
    found[Heading { name, repeat }] = at
  }

  found
}

// Returns each column's value if all rows agree on it. Rows that aren't as wide as the header, such
// as a line of totals, don't count.
fn constants(table_rows: [[u8]]) -> List<[u8]?> {
  require not table_rows.is_empty()

  var values: List<[u8]?> = List.filled(rows.cells(table_rows[0]).size, none), is_first = true
  for row in table_rows[1..] {
    cells = rows.cells(row)
    if cells.size != values.size { continue }
    for at, cell in cells {
      if is_first { values[at] = cell } else if values[at] != cell { values[at] = none }
    }

    is_first = false
    if values.all(value => value is none) { break }
  }

  values
}
