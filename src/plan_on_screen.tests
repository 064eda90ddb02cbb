// Entering a trip, and what the signs and the road ahead then say.
import test_tabs { css }
import server/scenarios { becomes_true, wait }
import ./helpers/clock { set_central_clock }
import ./helpers/planning { open_plan, signs, suggested }
import ./helpers/reporting { report }
import ./helpers/roads { append_lot, central_road, close_lot, reported_road }
import ./main { play }

with scenarios

test "a driver enters a trip, and sees the lot to aim for and its fallback" with test_tabs {
  play(() => {
    tab = reported_road().1.open_tab("/")
    tab.type("Starting lot", "Ash")
    expect tab.value("Leaving at") == "09:00" and tab.count(css(".sign")) == 0
    tab.type("Leaving at", "20:00")
    tab.type("Driving minutes left", "160")
    expect signs(tab) == "Cedar, 9:30 PM, 1 h 30 min, 1 h 10 min, Birch, 8:40 PM, 40 min, 2 h"
    expect tab.texts(css(".target .odds")) == ["Space on 2 of 3 nights in the 9 PM hour"]
    expect tab.texts(css(".fallback .odds")) == ["Space on 1 of 1 night in the 8 PM hour"]
    expect tab.name_of(css(".target .arrival")) == "9 PM: Space on 1 of 1 weeknight"

    tab.click("Report")
    tab.click("Plan")
    tab.reload()
    expect suggested(tab) == ["Cedar", "Birch"]

    tab.type("Driving time left", "85")
    expect suggested(tab) == ["Birch"]
    expect tab.has_text(css(".signs"), "There's no fallback.")
  })
}

test "starting at the far end turns a driver round, and keeps the time that they typed"
    with test_tabs {
  play(() => {
    (road, ann) = reported_road()
    tab = open_plan(ann, road.ash, "18:30", 200)
    tab.type("Starting lot", "Dune")
    expect tab.attribute("Westbound", "aria-pressed") == "true"
    expect suggested(tab) == ["Birch"]
    tab.click("Eastbound")
    expect tab.is_visible("Dune is the last lot in this direction.")
  })
}

test "a driver is told why nothing is suggested" with test_tabs {
  play(() => {
    (road, ann) = reported_road()
    tab = open_plan(ann, road.ash, "20:00", 39)
    expect tab.is_visible("No promising lot within 39 min")
    expect tab.is_visible("The next lot is 40 min away. If Ash has space, think about staying.")
    tab.type("Leaving at", "14:00")
    tab.type("Driving minutes left", "300")
    expect tab.has_text(css(".caution"), "Nobody has reported yet on the hours")
    tab.type("Leaving at", "18:30")
    tab.type("Driving minutes left", "100")
    expect tab.has_text(css(".caution"), "No lot that you can reach is known to have space")
    expect open_plan(ann, "gone", "20:00", 200).has_text(css(".empty"), "Choose your starting lot")
  })
}

test "a newcomer can't get a lot suggested by making up its past" with test_tabs {
  play(() => {
    (road, pat, ann) = central_road()
    set_central_clock("03-01 18:00")
    for day in 10..=19 { report(pat, road.cedar, :full, "02-{day} 20:10") }
    for day in [1, 2, 3, 4, 5, 6, 7, 8, 9, 20, 21] {
      expect report(ann, road.cedar, :space, "02-{day.zero_pad(2)} 20:10") fails e
        and e.message.contains("24 hours")
    }

    tab = open_plan(ann, road.ash, "19:00", 200)
    expect tab.is_visible("No promising lot within 3 h 20 min")
    expect tab.texts(css(".road a"))[1] == "Cedar"
    expect tab.texts(css(".chances .all"))[1] == "Space on 0 of 10 nights"
  })
}

test "a suggestion warns of what could go wrong, as soon as that's reported" with test_tabs {
  play(() => {
    (road, ann) = reported_road()
    for day in [23, 24] { report(road.admin, road.cedar, :space, "02-{day} 21:10") }
    wait(11h)
    tab = open_plan(ann, road.ash, "20:00", 105)
    expect tab.texts(css(".target .warning")) == []
    expect tab.texts(css(".fallback .warning"))
      == ["Few weeknights have been reported for this hour."]

    tab.type("Driving minutes left", "104")
    report(road.admin, road.cedar, :full, "02-27 22:10")
    report(ann, road.cedar, :full, "03-01 19:50")
    expect becomes_true(
      5s,
      () => tab.texts(css(".target .warning")) == [
        "It was reported full tonight, in the 7 PM hour.",
        "A short delay would use up your driving time.",
        "It's often full from 10 PM, so don't run late.",
      ],
    )
  })
}

test "the road ahead shows why each lot was chosen or passed over" with test_tabs {
  play(() => {
    (road, ann) = reported_road()
    _ = append_lot(road.admin, "Elm", 25)
    tab = open_plan(ann, road.ash, "20:00", 160)
    expect tab.texts(css(".road .time")).join("|") == "8:00 PM|8:40 PM|9:30 PM|10:30 PM||10:55 PM"
    expect tab.texts(css(".road a, .tag, .limit .place"))
      == ["Birch", "Fallback", "Cedar", "Aim for", "Dune", "Your 2 h 40 min runs out", "Elm"]
    expect tab.texts(css(".chances strong"))
      == ["Usually has space", "Usually has space", "Full half the time", "15 min too far"]
    expect tab.texts(css(".chances .all")) == [
      "Space on 1 of 1 night",
      "Space on 2 of 3 nights",
      "Space on 1 of 2 nights",
      "No nights reported",
    ]

    close_lot(road, road.cedar, "Cedar")
    tab.type("Driving minutes left", "175")
    expect tab.texts(css(".chances strong"))
      == ["Usually has space", "Closed", "Full half the time", "No reports"]
  })
}

test "with no signal, an old plan isn't passed off as the answer for fewer minutes" with test_tabs {
  play(() => {
    (road, ann) = reported_road()
    tab = open_plan(ann, road.ash, "20:00", 160)
    expect tab.count(css(".answer[aria-busy=true]")) == 0
    tab.set_network(:offline)
    tab.type("Driving minutes left", "60")
    expect tab.texts(css(".answer[aria-busy=true] .updating")) == ["Working out this trip…"]
    tab.set_network(:ok)
    expect becomes_true(10s, () => suggested(tab) == ["Birch"])
    expect tab.count(css(".answer[aria-busy=true]")) == 0
  })
}
