// The row changes that turn a newer table back into an older one.
import bytes { Bytes }
import ./rows

pub data Difference { steps: List<Step> }

pub Difference is Bytes { is_saved = true }

// Each step gives the older table's next rows. Rows of the newer table that no step names are the
// ones that were added or changed since.
pub type Step =
  | keep(from: Size, to: Size)  // these rows of the newer table
  | restore(row: List<u8>)      // a row that has since been changed or removed

pub fn between(newer: [u8], older: [u8]) -> Difference {
  // Whatever the two tables hold, the difference gives back every byte of the older one.
  claim result.gives(rows.split(newer), older)

  newer_rows = rows.split(newer)
  older_rows = rows.split(older)
  matches = find_each(older_rows, newer_rows)
  var steps = List<Step>()
  for at, row in older_rows {
    invariant every step in steps { step.fits(newer_rows) }
    invariant output(steps, newer_rows) == older_rows[..at].flat_map(each => each)

    add_step(edit steps, step_for(row, matches[at], newer_rows))
  }

  Difference { steps }
}

// Returns the older table, or none if this difference names a row that `newer` doesn't have.
pub fn Difference.apply(self, newer: [u8]) -> List<u8>? {
  claim every older: List<u8> {
    if @gives(rows.split(newer), older) { result == older }
  }

  newer_rows = rows.split(newer)
  var rebuilt = List<u8>()
  for at, step in @steps {
    invariant rebuilt == output(@steps[..at], newer_rows)

    rebuilt.extend(try step.apply(newer_rows))
  }

  rebuilt
}

pub proof fn round_trip(newer: [u8], older: List<u8>) {
  // **Exact.** Applying the difference between two tables gives the older one, byte for byte.
  claim if between(newer, older) returns found and found.apply(newer) returns rebuilt {
    rebuilt == older
  }
}

fn Step.apply(self, newer: [[u8]]) -> List<u8>? {
  claim (result is not none) == @fits(newer)
  claim if result is some(given) { given == @output(newer) }

  match self {
    :keep(from, to) => if from <= to <= newer.size {
      newer[from..to].flat_map(row => copy row)
    } else {
      none
    }
    :restore(row) => row
  }
}

// The match is only a proposal, so a poor one costs space but can't spoil the row.
fn step_for(row: [u8], proposed: Size?, newer: [[u8]]) -> Step {
  claim result.fits(newer) and result.output(newer) == row

  if proposed is some(at) and newer[at] == row { :keep(at, at + 1) } else { :restore(copy row) }
}

// Joins neighboring rows into one step, so that unchanged rows take almost no space.
fn add_step(edit steps: List<Step>, take step: Step) {
  if step is :keep(from, to) and steps.last() is some(:keep(start, end)) and end == from {
    steps[steps.size - 1] = :keep(start, to)
  } else {
    steps.push(step)
  }
}

// Returns a position in `newer` for each of `older`. Among equal rows, it prefers the one that
// continues a run.
fn find_each(older: [[u8]], newer: [[u8]]) -> List<Size?> {
  var first_at = Map<[u8], Size>()
  for at, row in reverse newer { first_at[row] = at }

  var found = List<Size?>(), next: Size = 0
  for row in older {
    position = if newer.get(next) == row { some(next) } else { first_at.get(row) }
    if position is some(at) { next = at + 1 }
    found.push(position)
  }

  found
}

// What a difference means, for the claims above.

pub spec fn Difference.gives(self, newer: [[u8]], older: [u8]) -> Bool {
  (every step in @steps { step.fits(newer) }) and output(@steps, newer) == older
}

spec fn output(steps: [Step], newer: [[u8]]) -> [u8] { steps.flat_map(step => step.output(newer)) }

spec fn Step.fits(self, newer: [[u8]]) -> Bool {
  match self {
    :keep(from, to) => from <= to <= newer.size
    :restore(_) => true
  }
}

spec fn Step.output(self, newer: [[u8]]) -> [u8] {
  if not @fits(newer) { return [] }
  match self {
    :keep(from, to) => newer[from..to].flat_map(row => row)
    :restore(row) => row
  }
}
