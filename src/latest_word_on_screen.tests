// How long a lot's latest word lasts, and when a plan passes it on.
import test_tabs { css }
import server/scenarios { TestClient, wait }
import ../share/nights
import ./account { joined }
import ./helpers/clock { set_central_clock }
import ./helpers/planning { open_plan, planned, signs }
import ./helpers/reporting { report }
import ./helpers/roads { Road, central_road, reported_road }
import ./history
import ./main { play }
import ./reports

with scenarios

test "the road ahead only passes on tonight's news if it bears on the arrival" with test_tabs {
  play(() => {
    (road, ann) = reported_road()
    wait(11h)
    report(ann, road.birch, :space, "03-01 19:10")
    report(ann, road.cedar, :space, "03-01 19:10")
    report(ann, road.dune, :full, "03-01 18:10")
    expect open_plan(ann, road.ash, "20:00", 200).texts(css(".road .latest"))
      == ["7 PM: Had space, says a driver", "6 PM: Full, says a driver"]
  })
}

test "a lot that's still full in the morning isn't called full for the night to come"
    with test_tabs {
  play(() => {
    (road, ann) = reported_road()
    for day in [23, 24] { report(road.admin, road.cedar, :space, "02-{day} 21:10") }
    report(ann, road.cedar, :full, "03-01 08:10")
    tab = open_plan(ann, road.ash, "20:00", 120)
    expect tab.texts(css(".target h2")) == ["Cedar"]
    expect tab.count(css(".target .warning, .road .latest")) == 0
  })
}

// Cedar had space at 12:10 AM on four nights, and Pat has seen it full at 7:10 PM tonight.
fn full_since_seven() -> (Road, TestClient) {
  (road, pat, ann) = central_road()
  set_central_clock("03-01 20:30")
  for day in 24..28 { report(pat, road.cedar, :space, "02-{day} 00:10") }
  report(pat, road.cedar, :full, "03-01 19:10")
  (road, ann)
}

// The latest word on Cedar as its own screen shows it, which the list of lots has to agree with.
fn word_on_cedar(road: Road, who: TestClient) -> List<Text> {
  // Open screens share their queries' results, which may be from before the clock was set.
  wait(2s)
  tab = who.open_tab("/lots/{road.cedar}")
  shown = tab.texts(css(".latest"))
  tab.click("Lots")
  expect tab.texts(css(".lot .latest")) == shown
  tab.close()
  shown
}

test "a lot that was last reported full stays so until 6 AM" with test_tabs {
  play(() => {
    (road, ann) = full_since_seven()
    set_central_clock("03-01 23:05")
    tab = open_plan(ann, road.ash, "23:05", 200)
    expect tab.texts(css(".target h2")) == ["Cedar"]
    expect tab.texts(css(".target .warning")) == ["It was reported full tonight, in the 7 PM hour."]
    expect tab.texts(css(".road .latest")) == ["7 PM: Full, says an attendant"]

    set_central_clock("03-02 05:59")
    expect word_on_cedar(road, ann) == ["7 PM: Full, says an attendant"]
    set_central_clock("03-02 06:00")
    expect ann.send(Server.history.one_lot(road.cedar)).latest is none
    expect word_on_cedar(road, ann) == []
  })
}

test "space that's reported later ends that, even once it has lapsed, unless it's withdrawn"
    with test_tabs {
  play(() => {
    (road, ann) = full_since_seven()
    id = report(ann, road.cedar, :space, "03-01 20:20").id
    set_central_clock("03-01 23:05")
    tab = open_plan(ann, road.ash, "23:05", 200)
    expect tab.texts(css(".target h2")) == ["Cedar"]
    expect tab.count(css(".target .warning, .road .latest")) == 0

    set_central_clock("03-02 00:30")
    expect word_on_cedar(road, ann) == []
    ann.send(Server.reports.withdraw(id))
    expect word_on_cedar(road, ann) == ["7 PM: Full, says an attendant"]
  })
}

// At 8 PM Central it's already March 2 in UTC.
test "the latest word and the night of an arrival both go by the lot's own clock" with test_tabs {
  play(() => {
    ((road, pat, ann), bo) = (central_road(), joined("bo"))
    set_central_clock("03-01 20:00")
    for day in 23..=27 { report(pat, road.cedar, :space, "02-{day} 21:10") }
    report(ann, road.cedar, :full, "03-01 19:50")
    expect nights.night_label(planned(bo, road.ash, "20:00", 200).ahead[1].arrival.slot.night)
      == "Mon, Mar 1"

    tab = open_plan(bo, road.ash, "20:00", 200)
    expect signs(tab).starts_with("Cedar, 9:30 PM,")
    expect tab.texts(css(".target .warning")) == ["It was reported full tonight, in the 7 PM hour."]

    // A full lasts all night, so it would show by UTC's clock too. Space wouldn't.
    report(ann, road.birch, :space, "03-01 19:10")
    tab.reload()
    expect tab.texts(css(".road .latest"))
      == ["7 PM: Had space, says a driver", "7 PM: Full, says a driver"]
  })
}
