// W is a whole revision, and d is a difference.
fn planned(revisions: Str, limit: Limit) -> Text {
  plan(revisions.bytes.map(c => c == 'W'), limit)
    .map(is_whole => if is_whole { "W" } else { "d" })
    .join("")
}

test "a long chain gets extra whole copies" {
  expect planned("dddddddW", 2) == "ddWddWdW"
  expect planned("ddW", 0) == "WWW"
  expect planned("", 2) == ""
}

test "a whole copy stays where it is until it isn't needed" {
  expect planned("dWddW", 3) == "dWddW"
  expect planned("WddW", 3) == "dddW"
  expect planned("Wddd", 3) == "dddW"
}

type SmallLimit = Int where 0 <= it <= 4

test "no whole copy is spare, and a second plan changes nothing" (
  now: List<Bool>,
  limit: SmallLimit,
) {
  is_whole = plan(now, limit)
  expect plan(is_whole, limit) == is_whole

  lengths = is_whole.split_where(flag => flag).map(chain => chain.size)
  for at in 1..lengths.size - 1 { expect lengths[at - 1] + 1 + lengths[at] > limit }
}
