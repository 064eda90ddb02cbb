// Scenes run the real main on a simulated network, disk and clock.
import calls { Seen }
import tasks
import test_tabs { css }
import time
import extra/data_table { Query }
import server/scenarios { Reply, anonymous, becomes_true, kill, start, wait }
import ../share/verdicts { Sighting }
import ./account { joined, signed_in }
import ./helpers/clock { at, stretch_of }
import ./helpers/planning { suggested }
import ./helpers/reporting { report, report_stretch, reports_of }
import ./helpers/roads { Road, attendant, close_lot, four_lots, reported_road }
import ./highway
import ./history
import ./people { invited }
import ./report_log
import ./reports
import ./setup { Gap, LotDetails, NamedLot }
import ./state { PlaceName }
import ./stretches
import ./trips { Trip }

// Starts the server and runs a scene. Put any settings that the server needs here, as in "LIMIT=5".
pub fn play(scene: fn()) {
  settings: [Str] = [
    "ADMIN_EMAIL=admin@example.com",
    "ADMIN_PASSWORD=a-password",
    "SMTP={scenarios.mail_relay_address("smtp")}",
    "MAIL_FROM=app@example.com",
    "SITE_URL=https://app.example",
  ]

  scenarios.run(main, settings: settings, scene)
}

// ## What happens between people
// These scenes cross several features, so they're here and not with any one of them.

// How many milliseconds each caller waits. Taking these as a parameter has a race run for many
// inputs, each in orders of its own, where a scene by itself gets only about a dozen.
type Lag = Int where 0 <= it <= 8
type Lags = [Lag; 4]

fn race(lags: Lags, callers: Int, call: concurrent fn(Int) -> Reply) -> List<Reply> {
  simulate(only: [], () => tasks.map_index(callers, i => {
    wait(1ms * lags[i])
    call(i)
  }))
}

test "drivers and an attendant who report at once make one night, on the attendant's word" (
  lags: Lags,
) with scenarios {
  play(() => {
    road = four_lots()
    people = [joined("ann"), joined("bo"), attendant(road, "pat", road.ash), joined("cy")]
    replies = race(lags, people.size, i => {
      sighting = if i == 2 { Sighting.full } else { :space }
      people[i].post_call(Server.reports.send(road.ash, sighting, at("02-28 21:10")))
    })

    expect replies.all(reply => reply.status() == 200)
    expect nine_pm_at(road, road.ash) == "Space on 0 of 1 night" and report_count(road) == 4
  })
}

test "a driver who reports from three devices at once has one say" (lags: Lags) with scenarios {
  play(() => {
    (road, ann) = (four_lots(), joined("ann"))
    sending = Server.reports.send(road.ash, :space, at("02-28 21:10"))
    expect race(lags, 3, _ => ann.post_call(sending)).all(reply => reply.status() == 200)
    expect report_count(road) == 1

    // One say against one is a tie.
    report(road.admin, road.ash, :full, "02-28 21:20")
    expect nine_pm_at(road, road.ash) == "Space on 0 of 1 night"
  })
}

test "of a driver's sightings that race, the one from the latest minute stands" (lags: Lags)
    with scenarios {
  play(() => {
    (road, ann) = (four_lots(), joined("ann"))
    replies = race(lags, 3, i => {
      sighting = if i == 2 { Sighting.full } else { :space }
      ann.post_call(Server.reports.send(road.ash, sighting, at("02-28 21:1{i}")))
    })

    expect replies[..2].all(reply => reply.status() is 200 | 400) and replies[2].status() == 200
    expect nine_pm_at(road, road.ash) == "Space on 0 of 1 night" and report_count(road) == 1
  })
}

test "of two operators who add a lot in one place at once, just one does" (lags: Lags)
    with scenarios {
  play(() => {
    road = four_lots()
    operators = [copy road.admin, invited("op", :operator).0]
    names: [PlaceName] = ["Elm", "Fir"]
    gap = Gap { previous_id: road.dune, next_id: none }
    replies = race(lags, 2, i => {
      details = LotDetails { name: names[i], zone: "UTC" }
      operators[i].post_call(Server.setup.add_lot(gap, details, 30, none))
    })

    expect replies.count(reply => reply.status() == 200) == 1
    expect road.admin.send(Server.highway.lots()).map(lot => lot.marker) == [0, 40, 90, 150, 180]
  })
}

test "a report that races its lot's removal leaves nothing behind" (lags: Lags) with scenarios {
  play(() => {
    (road, ann) = (four_lots(), joined("ann"))
    removing = Server.setup.remove_lot(Seen.of(NamedLot { id: road.ash, name: "Ash" }))
    replies = race(lags, 2, i => {
      if i == 0 {
        return ann.post_call(Server.reports.send(road.ash, :full, none))
      }

      road.admin.post_call(removing)
    })

    expect replies[0].status() is 200 | 404 and replies[1].status() == 200
    expect report_count(road) == 0
  })
}

test "a report that's withdrawn, removed and replaced at once loses just its own vote" (lags: Lags)
    with scenarios {
  play(() => {
    (road, ann) = (four_lots(), joined("ann"))
    report(road.admin, road.ash, :full, "02-28 21:00")
    id = report(ann, road.ash, :full, "02-28 21:10").id
    replies = race(lags, 3, i => match i {
      0 => ann.post_call(Server.reports.withdraw(id))
      1 => road.admin.post_call(Server.report_log.remove([id]))
      else => ann.post_call(Server.reports.send(road.ash, :space, at("02-28 21:20")))
    })

    expect replies[0].status() is 200 | 404 and replies[1..].all(reply => reply.status() == 200)
    expect nine_pm_at(road, road.ash) == "Space on 0 of 1 night" and report_count(road) == 2
    report(joined("bo"), road.ash, :space, "02-28 21:30")
    expect nine_pm_at(road, road.ash) == "Space on 1 of 1 night"
  })
}

test "whatever fails as a report is replaced, one of the two stands, and the chart follows it"
    with scenarios {
  play(() => {
    (road, ann) = (four_lots(), joined("ann"))
    report(ann, road.ash, :full, "02-28 21:10")
    reply = simulate(() => ann.post_call(Server.reports.send(road.ash, :space, at("02-28 21:20"))))

    standing = ann.send(Server.report_log.mine(Query {})).rows.map(row => row.sighting)
    if reply.end is :status(200) { expect standing == [:space] }
    expect (standing, nine_pm_at(road, road.ash)) is ([:space], "Space on 1 of 1 night")
      | ([:full], "Space on 0 of 1 night")
  })
}

test "of two stretches and an Undo that race, each takes effect whole" (lags: Lags) with scenarios {
  play(() => {
    (road, ann) = (four_lots(), joined("ann"))
    ids = report_stretch(ann, road.ash, :full, "02-28 20:00", "22:00").ids
    replies = race(lags, 3, i => match i {
      0 => ann.post_call(Server.stretches.undo(ids))
      1 => ann.post_call(Server.stretches.send(road.ash, :full, stretch_of("02-28 20:00", "22:30")))
      else =>
        ann.post_call(Server.stretches.send(road.ash, :space, stretch_of("02-28 21:00", "23:00")))
    })

    // If the stretch until 10:30 comes after the one until 11, it leaves that one's 10:59 PM.
    expect replies[0].status() is 200 | 404 and replies[1..].all(reply => reply.status() == 200)
    if replies[1].int_at("kept") == 1 {
      expect reports_of(ann)
        == ["Ash 02-28 10:59 PM space", "Ash 02-28 8:59 PM full", "Ash 02-28 9:59 PM full"]
      expect nine_pm_at(road, road.ash) == "Space on 0 of 1 night"
    } else {
      expect reports_of(ann)
        == ["Ash 02-28 8:59 PM full", "Ash 02-28 9:59 PM space", "Ash 02-28 10:59 PM space"]
      expect nine_pm_at(road, road.ash) == "Space on 1 of 1 night"
    }
  })
}

const three_full_hours: List<Text> = [
  "Ash 02-28 8:59 PM full",
  "Ash 02-28 9:59 PM full",
  "Ash 02-28 10:14 PM full",
]

test "whatever fails as a stretch is saved, all of it stands or none, and the chart follows"
    with scenarios {
  play(() => {
    (road, ann) = (four_lots(), joined("ann"))
    report(ann, road.ash, :space, "02-28 21:10")
    sending = Server.stretches.send(road.ash, :full, stretch_of("02-28 20:20", "22:15"))
    reply = simulate(() => ann.post_call(sending))

    standing = (reports_of(ann), nine_pm_at(road, road.ash))
    if standing != (three_full_hours, "Space on 0 of 1 night") {
      expect reply.end is not :status(200)
      expect standing.0 == ["Ash 02-28 9:10 PM space"] and standing.1 == "Space on 1 of 1 night"
    }
  })
}

test "whatever fails as a stretch is undone, all of it goes or none" with scenarios {
  play(() => {
    (road, ann) = (four_lots(), joined("ann"))
    ids = report_stretch(ann, road.ash, :full, "02-28 20:20", "22:15").ids
    reply = simulate(() => ann.post_call(Server.stretches.undo(ids)))

    standing = reports_of(ann)
    expect standing.is_empty() or (standing == three_full_hours and reply.end is not :status(200))
  })
}

test "a report is made once, whatever the network does" with scenarios, test_tabs {
  play(() => {
    road = four_lots()
    tab = joined("ann").open_tab("/lots/{road.ash}")

    // The hour is about to turn, so a second copy wouldn't just replace the first.
    wait((time.parse("2027-03-01T09:59:59Z") else never) - Clock.now())
    tab.set_network(each(:lost_request(1), :lost_reply(1), :repeat(5s)))
    tab.click("Lot is full")
    wait(45s)
    expect report_count(road) == 1
  })
}

test "a driver with no signal is told that their report wasn't sent" with scenarios, test_tabs {
  play(() => {
    road = four_lots()
    tab = joined("ann").open_tab("/report?lot={road.ash}")
    tab.set_network(:offline)
    tab.click("Lot is full")
    wait(1m)
    expect tab.has_text(css(".report .alert"), "The server can't be reached")
    expect report_count(road) == 0
  })
}

test "a screen that's out of date can't report on a lot that has closed" with scenarios, test_tabs {
  play(() => {
    road = four_lots()
    tab = joined("ann").open_tab("/lots/{road.ash}")
    tab.set_network(:late_request(2s))
    tab.click("Has space")
    close_lot(road, road.ash, "Ash")
    expect becomes_true(10s, () => tab.is_visible("Ash is closed, so it takes no reports."))
    expect report_count(road) == 0
  })
}

test "reports, ranks and plans outlast a restart" with scenarios, test_tabs {
  play(() => {
    (road, ann) = reported_road()
    pat = attendant(road, "pat", road.dune)
    kill()
    start([])
    expect nine_pm_at(road, road.cedar) == "Space on 2 of 3 nights"
    expect report(road.admin, road.dune, :full, "02-26 22:30").replaced_another
    report(pat, road.dune, :space, "02-26 22:50")
    tab = ann.open_tab("/?from={road.ash}&leaving=20:00&minutes=150")
    expect suggested(tab) == ["Dune", "Cedar"]
  })
}

test "a stranger can't see or report anything, and a driver can't open an operator's screens"
    with scenarios, test_tabs {
  play(() => {
    (road, stranger) = (four_lots(), anonymous())
    trip = Trip { start_id: road.ash, is_reversed: false, leaving: none, minutes_left: 60 }
    expect stranger.send(Server.trips.plan(trip)) fails e and e.kind is :signed_out
    expect stranger.send(Server.history.all_lots()) fails e and e.kind is :signed_out
    expect report(stranger, road.ash, :full, "02-28 21:10") fails e and e.kind is :signed_out

    tab = joined("ann").open_tab("/")
    expect tab.texts(css("header nav a")) == ["Plan", "Lots", "Report"]
    for address in ["/setup", "/review", "/people"] {
      tab.visit(address)
      expect tab.texts(css("h1")) == ["You don't have permission to do that."]
    }
  })
}

test "before there are any lots, each screen says so" with scenarios, test_tabs {
  play(() => {
    address = each("/", "/lots", "/report")
    expect signed_in("admin").open_tab(address).is_visible("Set up the highway")
    expect joined("ann").open_tab(address).texts(css(".empty"))
      == ["No lots have been listed on this highway yet."]
  })
}

fn nine_pm_at(road: Road, lot_id: Str) -> Text {
  road.admin.send(Server.history.one_lot(lot_id)).evening[9].all_nights().summary()
}

fn report_count(road: Road) -> Int { road.admin.send(Server.report_log.everyones(Query {})).total }
