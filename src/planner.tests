import ../share/odds { Tally }

fn lot(name: Str, minutes: Int, with_space: Size, nights: Size) -> Prospect {
  tallies = Tallies { weeknights: Tally { nights, with_space } }
  Prospect { lot_id: name, minutes, is_closed: false, tallies, kind: :weeknight }
}

// They're out of order on purpose.
const road = [
  lot("far", 200, 5, 5),
  lot("behind", -30, 5, 5),
  lot("near", 30, 1, 1),
  lot("start", 0, 5, 5),
  lot("even", 150, 2, 4),
  lot("middle", 90, 3, 5),
  lot("unreported", 170, 0, 0),
  Prospect { ..lot("closed", 120, 5, 5), is_closed: true },
]

fn chosen(prospects: [Prospect], minutes_left: Int) -> Text {
  choice = choose(prospects, minutes_left)
  "{choice.target?.lot_id else "-"} {choice.fallback?.lot_id else "-"}"
}

test "a lot at the very end of the driver's time is within it" {
  expect chosen(road, 200) == "far middle"
}

test "lots that are closed, unreported or full half the time are passed over" {
  expect chosen(road, 199) == "middle near"
}

test "neither the starting lot nor one behind it is suggested" {
  expect chosen(road, 89) == "near -"
  expect chosen(road, each(29, 0, -30, Int.min_value())) == "- -"
}

// Each pair is the nights with space, out of those reported.
fn is_chosen_on_a_weeknight(weeknights: (Size, Size), weekends: (Size, Size)) -> Bool {
  var only = lot("only", 30, weeknights.0, weeknights.1)
  only.tallies.weekends = Tally { with_space: weekends.0, nights: weekends.1 }
  choose([only], 30).target is not none
}

test "a lot needs space on most of all its nights, and on most of its like nights if it has any" {
  expect is_chosen_on_a_weeknight((3, 4), (0, 1)) and is_chosen_on_a_weeknight((0, 0), (2, 3))
  expect not is_chosen_on_a_weeknight((2, 4), (6, 6))
  expect not is_chosen_on_a_weeknight((3, 3), (0, 3))
  expect not is_chosen_on_a_weeknight((0, 0), (1, 2))
}

expect chosen([], 600) == "- -"
