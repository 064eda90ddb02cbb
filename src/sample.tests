import test_tabs { css }
import time
import server/saved_state
import server/scenarios
import ../share/odds { Tallies }
import ./account { joined, signed_in }
import ./helpers/roads { four_lots }
import ./history
import ./main { play }

with scenarios

test "an operator loads the sample, whose lots fill as the evening goes on" with test_tabs {
  play(() => {
    admin = signed_in("admin")
    tab = admin.open_tab("/setup")
    tab.click("Load a sample highway")
    expect tab.count(css(".lot")) == 9 and not tab.is_visible("Load a sample highway")
    first = copy admin.send(Server.history.all_lots())[0]
    evening = first.evening
    expect evening[4].all_nights().is_promising() and evening[11].all_nights().outlook() is :poor
    expect admin.send(Server.history.last_nights(first.lot.id)).size == 14
  })
}

test "each of the sample's lots that ever fills has space for more of the evening at weekends" {
  now = (time.parse("2027-03-01T18:00:00Z") else never) + 24h * each(0..7)
  var db = State {}, tx = saved_state.fake_tx("op", now, 1)
  add_sample(edit db, edit tx)
  for (id, lot) in db.lots.all().to_list() {
    evening = history.fill_of(db, id, lot, now).evening
    (weeknights, weekends) =
      (percent_with_space(evening, :weeknight), percent_with_space(evening, :weekend))
    expect if lot.name == "Lodgepole Flats" {
      weeknights == 100 and weekends == 100
    } else {
      weekends > weeknights
    }
  }
}

fn percent_with_space(evening: [Tallies], kind: nights.NightKind) -> Int {
  100 * evening.sum(it => it.of_kind(kind).with_space) / evening.sum(it => it.of_kind(kind).nights)
}

test "the sample is for an operator, and for an empty highway" {
  play(() => {
    expect joined("ann").send(Server.sample.load()) fails e and e.kind is :forbidden
    expect four_lots().admin.send(Server.sample.load()) fails e
      and e.message.contains("has lots already")
  })
}

test "the sample loads in the weeks after the clocks change" {
  for date in ["2027-03-20T03:30:00Z", "2027-11-10T03:30:00Z"] {
    var db = State {}, tx = saved_state.fake_tx("op", time.parse(date) else never, 1)
    add_sample(edit db, edit tx)
    saved_state.run_rules(State {}, db, edit tx)
    expect tx.broken_rule is none and db.reports.size() > 1_000
  }
}
