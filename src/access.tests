import calls { Edit }
import extra/data_table { Query }
import server/access_test { Customer }
import server/scenarios { TestClient, anonymous }
import server/two_worlds
import ../share/verdicts { Sighting }
import ./account { joined, signed_in }
import ./helpers/clock { at, set_central_clock }
import ./helpers/reporting { report, report_stretch }
import ./helpers/roads { Road, append_lot, attendant, central_road, four_lots }
import ./main { play }
import ./people { id_of, invited }
import ./reports { When }
import ./setup { Gap, LotDetails }
import ./state { PlaceName }
import ./trips { Trip }
import ./attendants
import ./highway
import ./report_log
import ./sample

// This fails if a user can see or change what's another's, or use what's only for staff. It finds
// each export by itself, and what's meant for everyone is listed here.
test "each route keeps users apart" with scenarios {
  set_time_limit(5m)
  access_test.run(play_with_lots, set_up_users, [
    :shared("/_calls/account/join"),
    :shared("/_calls/reset/*"),
    :shared("/_calls/highway/*"),
    :shared("/_calls/history/*"),
    :shared("/_calls/trips/plan"),
  ])
}

// The test above lets a `:shared` route send anything. This one plays a scene twice, changing only
// a secret, and fails if any route then sends an outsider something different.
test "only operators can tell what a driver's email address is" with scenarios {
  set_time_limit(5m)
  two_worlds.run(play, worlds => {
    (road, (bo, _)) = (four_lots(), invited("bo"))
    _ = worlds.secretly_either(
      owner: road.admin,
      outsiders: [copy bo, anonymous()],
      () => road.admin.post_call(Server.people.invite("Ann", "ann@example.com", :driver)),
      () => road.admin.post_call(Server.people.invite("Ann", "amy@example.com", :driver)),
    )

    report(bo, road.birch, :space, "02-28 21:10")
    report_stretch(bo, road.birch, :space, "02-28 20:20", "22:15")
    _ = bo.send(Server.trips.plan(trip_from(road.ash)))
    expect anonymous().post_call(Server.trips.plan(trip_from(road.ash))).status() == 401
    expect anonymous().post_call(Server.reports.send(road.birch, :space, none)).status() == 401
    try_operators_work(road, bo, 403)
    try_operators_work(road, anonymous(), 401)
  })
}

test "no other driver or attendant can tell who made a report" with scenarios {
  set_time_limit(5m)
  two_worlds.run(play, worlds => {
    road = four_lots()
    (ann, bo, cy) = (joined("ann"), joined("bo"), joined("cy"))
    pat = attendant(road, "pat", road.birch)
    sending = Server.reports.send(road.birch, :full, at("02-28 21:10"))
    _ = worlds.secretly_either(
      owner: road.admin,
      outsiders: [copy cy, copy pat, anonymous()],
      () => ann.post_call(sending),
      () => bo.post_call(sending),
    )

    for outsider in [cy, pat] {
      _ = outsider.send(Server.trips.plan(trip_from(road.ash)))
      report(outsider, road.birch, :space, "02-28 21:10")
      report_stretch(outsider, road.birch, :space, "02-28 20:20", "22:15")
      try_operators_work(road, outsider, 403)
    }

    try_operators_work(road, anonymous(), 401)
  })
}

// The report is Cedar's latest word, either as it's made or as a full that has lasted for hours.
test "nor can they tell who gave a lot its latest word" with scenarios {
  set_time_limit(5m)
  (sighting, when) = each<(Sighting, When?)>(
    (Sighting.full, none),
    (Sighting.space, none),
    (Sighting.full, some(at("03-01 15:50"))),
  )
  two_worlds.run(play, worlds => {
    ((road, pat, ann), bo, cy) = (central_road(), joined("bo"), joined("cy"))
    set_central_clock("03-01 20:30")
    for lot_id in [road.birch, road.cedar] {
      for clock in ["21:10", "22:10"] { report(road.admin, lot_id, :space, "02-27 {clock}") }
    }

    sending = Server.reports.send(road.cedar, sighting, when)
    _ = worlds.secretly_either(
      owner: road.admin,
      outsiders: [copy bo, copy pat, anonymous()],
      () => ann.post_call(sending),
      () => cy.post_call(sending),
    )

    for outsider in [bo, pat] {
      plan = outsider.send(Server.trips.plan(Trip { ..trip_from(road.ash), minutes_left: 200 }))
      expect plan?.target_id == road.cedar and plan?.ahead[1].fill.latest is not none
      _ = outsider.send(Server.trips.plan(trip_from(road.cedar)))

      // They report on the same hour, are refused an earlier minute, and take their report back.
      own = outsider.send(Server.reports.send(road.cedar, :space, when))
      earlier = at(if when is none { "03-01 20:00" } else { "03-01 15:00" })
      expect outsider.post_call(Server.reports.send(road.cedar, :full, earlier)).status() == 400
      _ = outsider.send(Server.report_log.mine(Query {}))
      outsider.send(Server.reports.withdraw(own.id))
      try_operators_work(road, outsider, 403)
    }

    // This comes last, since an attendant's stretch hides the drivers' reports.
    for outsider in [bo, pat] {
      report_stretch(outsider, road.cedar, :space, "03-01 15:00", "20:30")
    }

    try_operators_work(road, anonymous(), 401)
  })
}

// From Ash, this reaches Birch at 9:10 PM.
fn trip_from(start_id: Str) -> Trip {
  Trip { start_id, is_reversed: false, leaving: at("02-28 20:30").time, minutes_left: 60 }
}

// two_worlds can't make up these calls, and compares their refusals only if the scene sends them.
fn try_operators_work(road: Road, outsider: TestClient, status: Int) {
  at_the_end = Gap { previous_id: road.dune, next_id: none }
  replies = [
    outsider.post_call(
      Server.setup.add_lot(at_the_end, LotDetails { name: "Elm", zone: "UTC" }, 30, none)
    ),
    outsider.post_call(Server.setup.edit_drive(road.ash, road.birch, Edit.of(40, 45))),
    outsider.post_call(Server.sample.load()),
  ]

  expect replies.all(reply => reply.status() == status)
}

// List what a lower role may use after `except`, so that a route that's added later is refused too.
const only_for_members = """
  /_calls/* except /_calls/account/join /_calls/account/sign_in /_calls/reset/*
  """

const only_for_admins = """
  /_calls/people/* except /_calls/people/list /_calls/people/invite /_calls/people/withdraw
  /_calls/people/set_disabled
  """

fn play_with_lots(scene: fn()) {
  play(() => {
    road = four_lots()
    for name in access_test.names {
      _ = append_lot(road.admin, PlaceName.of("{name}'s lot") else never, 30)
    }

    scene()
  })
}

// This is called for each of two users, on one server. If the test can't make an export work, it
// prints a line to add here, and a release waits for that.
fn set_up_users(name: Str) -> Customer {
  (user, signed_out, admin) = (joined(name), joined("old-{name}"), signed_in("admin"))
  expect signed_out.post("/_calls/sign_out", "").status() == 204
  ((clerk, _), (leaver, leaver_id)) =
    (invited("clerk-{name}", :operator), invited("left-{name}", :operator))
  lots = admin.send(Server.highway.lots())
  (lot_id, own_lot) = (lots[1].id, lots.first_where(lot => lot.name.contains(name)) else never)
  admin.send(Server.attendants.post(own_lot.id, id_of(admin, name)))
  admin.send(Server.people.invite("Guest", "guest-{name}@example.com", :driver))
  admin.send(Server.people.withdraw(id_of(admin, "guest-{name}")))
  report(user, lot_id, :full, "02-28 21:10")
  report(leaver, lot_id, :full, "02-28 21:10")
  report_stretch(user, lot_id, :full, "02-28 22:20", "00:15")
  _ = user.send(Server.trips.plan(trip_from(lots[0].id)))
  Customer {
    people: [user],
    staff: [copy admin, copy clerk],  // They may see every user's data.
    staff_only: [
      "/_calls/attendants/post", "/_calls/attendants/take_off", "/_calls/people/*",
      "/_calls/report_log/everyones",
      "/_calls/report_log/remove",
      "/_calls/sample/*", "/_calls/setup/*", "/_calls/zones/*",
    ],
    refused: [(signed_out, only_for_members), (clerk, only_for_admins)],
    leavers: [(leaver, admin.new_call(Server.people.set_disabled(leaver_id, true)))],
  }
}
