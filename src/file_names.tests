fn march_first() -> Date { Date.of(2026, 3, 1) else panic("it's a date") }

test "a revision's file name gives back its form" {
  id = RevisionId { date: march_first(), number: each(1, 2, 10) }
  for form in [Form { id, base: none }, Form { id, base: RevisionId { ..id, number: 3 } }] {
    expect parse(form.name()) == NightFile.revision(form)
  }
}

test "notes and tallies aren't taken for revisions" {
  expect parse(pending_note(march_first())) == NightFile.note(march_first())
  expect parse("2026-03-01.lost") == NightFile.note(march_first())
  expect parse(tally(12)) == NightFile.tally(12)
}
