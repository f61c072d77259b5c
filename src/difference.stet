// The row changes that turn a newer table back into an older one.
import bytes { Bytes }
import ./columns { Cell, Layout }
import ./rows

// If there's a layout, the newer table is put into it before the steps are taken.
pub data Difference { layout: Layout?, steps: List<Step> }

pub Difference is Bytes { is_saved = true }

// Each step gives the older table's next rows. Rows of the newer table that no step names are the
// ones that were added or changed since.
//
// If the first step is a mark, the rest are between the tables without their marks. Earlier
// versions left a mark in the first cell, and their differences still have to be read that way.
pub type Step =
  | keep(from: Size, to: Size)           // these rows of the newer table
  | refill(at: Size, cells: List<Cell>)  // one of its rows, with cells of dropped columns
  | restore(row: List<u8>)               // a row that has since been changed or removed
  | mark(older_mark: List<u8>)           // the older table's byte-order mark, or nothing

pub fn between(newer: [u8], older: [u8]) -> Difference {
  (newer_body, older_body) = (rows.without_mark(newer), rows.without_mark(older))
  layout = columns.older_layout(newer_body, older_body)
  var steps = steps_between(in_layout(newer_body, layout), older_body, layout)
  if newer_body.size < newer.size or older_body.size < older.size {
    steps.insert(0, :mark(copy older[..older.size - older_body.size]))
  }

  Difference { layout, steps }
}

// Returns the older table, or none if this difference names a row or a cell that `newer` lacks.
pub fn Difference.apply(self, newer: [u8]) -> List<u8>? {
  body = if @steps.first() is some(:mark(_)) { rows.without_mark(newer) } else { newer }
  apply_steps(@steps, in_layout(body, @layout))
}

pub proof fn round_trip(newer: [u8], older: List<u8>) {
  // **Exact.** Applying the difference between two tables gives the older one, byte for byte.
  claim if between(newer, older) returns found and found.apply(newer) returns rebuilt {
    rebuilt == older
  }
}

fn in_layout(newer: [u8], layout: Layout?) -> List<u8> {
  if layout is some(older_layout) { older_layout.reshape(newer) } else { copy newer }
}

fn steps_between(newer: [u8], older: [u8], layout: Layout?) -> List<Step> {
  claim gives(result, rows.split(newer), older)
  claim every step in result { step is not :mark(_) }

  (newer_rows, older_rows) = (rows.split(newer), rows.split(older))
  var steps = List<Step>(), finder = RowFinder(newer_rows)
  for at, row in older_rows {
    invariant every step in steps { step.fits(newer_rows) }
    invariant output(steps, newer_rows) == older_rows[..at].flat_map(each => each)

    add_step(edit steps, checked_step(finder.propose(row, layout), row, newer_rows))
  }

  steps
}

fn apply_steps(steps: [Step], newer: [u8]) -> List<u8>? {
  claim every older: List<u8> {
    if gives(steps, rows.split(newer), older) { result == older }
  }

  newer_rows = rows.split(newer)
  var rebuilt = List<u8>()
  for at, step in steps {
    invariant rebuilt == output(steps[..at], newer_rows)

    rebuilt.extend(try step.apply(newer_rows))
  }

  rebuilt
}

fn Step.apply(self, newer: [[u8]]) -> List<u8>? {
  claim (result is not none) == @fits(newer)
  claim if result is some(given) { given == @output(newer) }

  match self {
    :keep(from, to) => if from <= to <= newer.size {
      newer[from..to].flat_map(row => copy row)
    } else {
      none
    }
    :refill(at, cells) => columns.with_cells(try newer.get(at), cells)
    :restore(stored) | :mark(stored) => stored
  }
}

// Falls back on storing the row, so a poor proposal costs space but can't spoil anything.
fn checked_step(take proposed: Step?, row: [u8], newer: [[u8]]) -> Step {
  claim result.fits(newer) and result.output(newer) == row

  if proposed is some(step) and step.apply(newer) == row { step } else { :restore(copy row) }
}

// Joins neighboring rows into one step, so that unchanged rows take almost no space.
fn add_step(edit steps: List<Step>, take step: Step) {
  if step is :keep(from, to) and steps.last() is some(:keep(start, end)) and end == from {
    steps[steps.size - 1] = :keep(start, to)
  } else {
    steps.push(step)
  }
}

// Looks up older rows in the newer table by their contents, so no key column is needed.
type RowFinder { newer: [[u8]], first_at: Map<[u8], Size>, next: Size = 0 }

fn RowFinder.new(newer: [[u8]]) -> RowFinder {
  var first_at = Map<[u8], Size>()
  for at, row in reverse newer { first_at[row] = at }
  RowFinder { newer, first_at }
}

fn RowFinder.propose(edit self, row: [u8], layout: Layout?) -> Step? {
  if @find(row) is some(at) { return :keep(at, at + 1) }
  older_layout = try layout
  :refill(try @find(older_layout.without_dropped_cells(row)), older_layout.dropped_cells(row))
}

// Among equal rows, this prefers the one that continues a run.
fn RowFinder.find(edit self, row: [u8]) -> Size? {
  at = if @newer.get(@next) == row { @next } else { try @first_at.get(row) }
  @next = at + 1
  at
}

// What a difference means, for the claims above.

spec fn gives(steps: [Step], newer: [[u8]], older: [u8]) -> Bool {
  (every step in steps { step.fits(newer) }) and output(steps, newer) == older
}

spec fn output(steps: [Step], newer: [[u8]]) -> [u8] { steps.flat_map(step => step.output(newer)) }

spec fn Step.fits(self, newer: [[u8]]) -> Bool {
  match self {
    :keep(from, to) => from <= to <= newer.size
    :refill(at, cells) => at < newer.size and columns.with_cells(newer[at], cells) is not none
    :restore(_) | :mark(_) => true
  }
}

spec fn Step.output(self, newer: [[u8]]) -> [u8] {
  if not @fits(newer) { return [] }
  match self {
    :keep(from, to) => newer[from..to].flat_map(row => row)
    :refill(at, cells) => columns.with_cells(newer[at], cells) else []
    :restore(stored) | :mark(stored) => stored
  }
}
