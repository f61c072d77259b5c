// Makes and parses the names of the files in nights/.
import time { Date }
import ./catalog { RevisionId }

// How a revision is stored. `base` is the revision that it's a difference from, unless it's whole.
pub data Form { id: RevisionId, base: RevisionId? }

// Returns the revisions whose tables it takes to write this file.
pub fn Form.made_from(self) -> List<RevisionId> {
  if @base is some(base) { [@id, base] } else { [@id] }
}

pub fn Form.name(self) -> Text {
  if @base is some(base) { "{stem(@id)}.from-{stem(base)}.diff" } else { "{stem(@id)}.csv" }
}

fn stem(id: RevisionId) -> Text {
  if id.number == 1 { "{id.date}" } else { "{id.date}.revision-{id.number}" }
}

pub proof fn same_name_same_form(one: Form, other: Form) {
  claim if one.name() == other.name() { one == other } by { cases one.id.number == 1 }
}

// The note has to outlast the night's own file, so its name sorts later. Leftovers are removed in
// that order.
pub fn pending_note(date: Date) -> Text { "{date}.pending" }

// An empty file's name keeps a tally of the amendments. The tables' own files can't show them,
// since a late night's looks just like one that an interrupted thinning left.
pub fn tally(count: Int) -> Text { "{count}.amendments" }

pub type NightFile =
  | revision(Form)     // a whole copy or a difference
  | note(Date)         // a night's .pending note, or the .lost that earlier versions wrote
  | tally(count: Int)  // how many amendments there have been

// Returns none for a name that this program never gave a file.
pub fn parse(name: Str) -> NightFile? {
  if parse_tally(name) is some(count) { return :tally(count) }
  match name.cut_last('.') {
    (own, some("csv")) => :revision(Form { id: try parse_stem(own), base: none })
    (both, some("diff")) => {
      (own, some(base)) = both.cut_text(".from-") else return none
      :revision(Form { id: try parse_stem(own), base: try parse_stem(base) })
    }
    (date, some("pending" | "lost")) => :note(try Date.parse(date))
    else => none
  }
}

pub fn parse_tally(name: Str) -> Int? { name.strip_suffix(".amendments")?.to_int() }

fn parse_stem(text: Str) -> RevisionId? {
  (date, digits) = text.cut_text(".revision-")
  id = RevisionId { date: try Date.parse(date), number: try (digits else "1").to_int() }
  if id.number >= 1 and stem(id) == text { id } else { none }
}

// Returns the night that a file is about, if it's about one.
pub fn night_of(name: Str) -> Date? {
  match try parse(name) {
    :revision(form) => form.id.date
    :note(date) => date
    :tally(_) => none
  }
}
