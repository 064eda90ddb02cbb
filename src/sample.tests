import test_tabs { css }
import time
import extra/data_table { Query }
import server/saved_state
import server/scenarios
import ../share/odds { Tallies }
import ./account { joined, signed_in }
import ./helpers/clock { set_central_clock }
import ./helpers/planning { signs }
import ./helpers/roads { four_lots }
import ./history
import ./main { play }
import ./report_log

with scenarios

test "an operator loads the sample, whose lots fill as the evening goes on" with test_tabs {
  play(() => {
    admin = signed_in("admin")
    tab = admin.open_tab("/setup")
    tab.click("Load a sample highway")
    expect tab.count(css(".lot")) == 9 and not tab.is_visible("Load a sample highway")
    first = copy admin.send(Server.history.all_lots())[0]
    evening = first.evening
    expect evening[4].all_nights().is_promising() and evening[11].all_nights().outlook() is :poor
    expect admin.send(Server.history.last_nights(first.lot.id)).size == 14
  })
}

test "the sample's nights send a driver from Gretna Gateway to Lodgepole Flats" with test_tabs {
  play(() => {
    (admin, ann) = (signed_in("admin"), joined("ann"))
    set_central_clock("03-01 12:00")
    admin.send(Server.sample.load())
    expect admin.send(Server.report_log.everyones(Query {})).total == 1_050

    tab = ann.open_tab("/")
    tab.type("Starting lot", "Gretna Gateway")
    tab.type("Leaving at", "17:30")
    tab.type("Driving minutes left", "360")
    expect signs(tab)
      == "Lodgepole Flats, 10:25 PM MST, 5 h 55 min, 5 min, Sandhill Truck Haven, 8:10 PM, 2 h 40 min, 3 h 20 min"
    expect tab.texts(css(".target .figures p, .target .warning")) == [
      "Space on 13 of 13 nights in the 10 PM hour",
      "Space on 7 of 7 weeknights",
      "A short delay would use up your driving time.",
    ]
    expect tab.texts(css(".fallback .figures p"))
      == ["Space on 10 of 10 nights in the 8 PM hour", "Space on 5 of 5 weeknights"]
  })
}

// The sample depends on the day of the week, on how much of tonight has gone by, and on any change
// of the clocks in its two weeks. They go forward on March 14, and back on November 7.
test "the example in README.md gives the plan that it shows, whenever it's tried" with test_tabs {
  set_time_limit(2m)
  play(() => {
    set_central_clock("{each("03", "11")}-{each(10..17)} {each("09:00", "22:00")}")
    tab = signed_in("admin").open_tab("/")
    tab.click("Set up the highway")
    tab.click("Load a sample highway")
    tab.click("Plan")
    tab.type("Starting lot", "Gretna Gateway")
    tab.type("Leaving at", "19:00")
    tab.type("Driving minutes left", "180")
    expect signs(tab)
      == "Sandhill Truck Haven, 9:40 PM, 2 h 40 min, 20 min, York Water Tower, 8:15 PM, 1 h 15 min, 1 h 45 min"
  })
}

test "each of the sample's lots that ever fills has space for more of the evening at weekends" {
  now = (time.parse("2027-03-01T18:00:00Z") else never) + 24h * each(0..7)
  var db = State {}, tx = saved_state.fake_tx("op", now, 1)
  add_sample(edit db, edit tx)
  for (id, lot) in db.lots.all().to_list() {
    evening = history.fill_of(db, id, lot, now).evening
    (weeknights, weekends) =
      (percent_with_space(evening, :weeknight), percent_with_space(evening, :weekend))
    expect if lot.name == "Lodgepole Flats" {
      weeknights == 100 and weekends == 100
    } else {
      weekends > weeknights
    }
  }
}

fn percent_with_space(evening: [Tallies], kind: nights.NightKind) -> Int {
  100 * evening.sum(it => it.of_kind(kind).with_space) / evening.sum(it => it.of_kind(kind).nights)
}

test "the sample is for an operator, and for an empty highway" {
  play(() => {
    expect joined("ann").send(Server.sample.load()) fails e and e.kind is :forbidden
    expect four_lots().admin.send(Server.sample.load()) fails e
      and e.message.contains("has lots already")
  })
}

test "the sample loads in the weeks after the clocks change" {
  for date in ["2027-03-20T03:30:00Z", "2027-11-10T03:30:00Z"] {
    var db = State {}, tx = saved_state.fake_tx("op", time.parse(date) else never, 1)
    add_sample(edit db, edit tx)
    saved_state.run_rules(State {}, db, edit tx)
    expect tx.broken_rule is none and db.reports.size() > 1_000
  }
}
