// Each letter is an hour, from noon on: y had space, n was full, and a dot wasn't reported.
fn headline_of(letters: Str) -> Text {
  headline(letters.bytes.map(letter => Tally {
    nights: if letter == '.' { 0 } else { 1 },
    with_space: if letter == 'y' { 1 } else { 0 },
  }))
}

test "exactly half isn't most" {
  expect Tally { nights: 4, with_space: 2 }.outlook() is :even
  expect Tally { nights: 5, with_space: 3 }.outlook() is :promising
  expect Tally { nights: 5, with_space: 2 }.outlook() is :poor
  expect Tally {}.outlook() is :unknown
}

test "the headline is about the longest run of hours when the lot is often full" {
  expect headline_of("....") == "No reports yet"
  expect headline_of("..yy") == "Usually has space at every hour reported"
  expect headline_of("......yyyn.n") == "Often full from 9 PM"
  expect headline_of("ny....yyyn.n.ny") == "Often full from 9 PM until 2 AM"
  expect headline_of("ny....yyyn.n..y") == "Often full from 9 PM"
  expect headline_of(".......nyn") == "Often full from 7 PM until 8 PM"
}

test "a chart covers the evening, and any other hours that are asked for" {
  expect evening_with([]) == [4, 5, 6, 7, 8, 9, 10, 11, 12, 13]
  expect evening_with([15, 3]) == [3, 4, 5, 6, 7, 8, 9, 10, 11, 12, 13, 14, 15]
}
