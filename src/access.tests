import server/access_test { Customer }
import server/scenarios { anonymous }
import server/two_worlds
import ./account { joined, signed_in }
import ./main { play }
import ./people { invited }
import ./reports { at, attendant, report }
import ./setup { four_lots }
import ./trips { Trip }
import ./highway

// This fails if a user can see or change what's another's, or use what's only for staff. It finds
// each export by itself, and what's meant for everyone is listed here.
test "each route keeps users apart" with scenarios {
  set_time_limit(5m)
  access_test.run(play_with_lots, set_up_users, [
    :shared("/_calls/account/join"),
    :shared("/_calls/reset/*"),
    :shared("/_calls/highway/*"),
    :shared("/_calls/history/*"),
    :shared("/_calls/trips/plan"),
  ])
}

// The test above lets a `:shared` route send anything. This one plays a scene twice, changing only
// a secret, and fails if any route then sends an outsider something different.
test "only operators can tell what a driver's email address is" with scenarios {
  set_time_limit(5m)
  two_worlds.run(play, worlds => {
    (admin, (bo, _)) = (signed_in("admin"), invited("bo"))
    _ = worlds.secretly_either(
      owner: admin,
      outsiders: [bo, anonymous()],
      () => admin.post_call(Server.people.invite("Ann", "ann@example.com", :driver)),
      () => admin.post_call(Server.people.invite("Ann", "amy@example.com", :driver)),
    )
  })
}

test "no other driver or attendant can tell who made a report" with scenarios {
  set_time_limit(5m)
  two_worlds.run(play, worlds => {
    road = four_lots()
    (ann, bo, cy) = (joined("ann"), joined("bo"), joined("cy"))
    pat = attendant(road, "pat", road.birch)
    sending = Server.reports.send(road.birch, :full, at("02-27 21:10"))
    _ = worlds.secretly_either(
      owner: road.admin,
      outsiders: [copy cy, copy pat, anonymous()],
      () => ann.post_call(sending),
      () => bo.post_call(sending),
    )

    trip = Trip {
      start_id: road.ash,
      is_reversed: false,
      leaving: at("02-27 20:30").time,
      minutes_left: 60,
    }

    for outsider in [cy, pat] {
      _ = outsider.send(Server.trips.plan(trip))
      report(outsider, road.birch, :space, "02-27 21:10")
    }
  })
}

// List what a lower role may use after `except`, so that a route that's added later is refused too.
const only_for_admins = """
  /_calls/people/* except /_calls/people/list /_calls/people/invite /_calls/people/withdraw
  /_calls/people/set_disabled
  """

fn play_with_lots(scene: fn()) {
  play(() => {
    _ = four_lots()
    scene()
  })
}

// This is called for each of two users, on one server. If the test can't make an export work, it
// prints a line to add here, and a release waits for that.
fn set_up_users(name: Str) -> Customer {
  (user, signed_out, admin) = (joined(name), joined("old-{name}"), signed_in("admin"))
  expect signed_out.post("/_calls/sign_out", "").status() == 204
  ((clerk, _), (leaver, leaver_id)) =
    (invited("clerk-{name}", :operator), invited("left-{name}", :operator))
  lot_id = admin.send(Server.highway.lots())[1].id
  report(user, lot_id, :full, "02-27 21:10")
  report(leaver, lot_id, :full, "02-27 21:10")
  Customer {
    people: [user],
    staff: [copy admin, copy clerk],  // They may see every user's data.
    staff_only: [
      "/_calls/attendants/post", "/_calls/attendants/take_off", "/_calls/people/*",
      "/_calls/report_log/everyones",
      "/_calls/report_log/remove",
      "/_calls/sample/*", "/_calls/setup/*", "/_calls/zones/*",
    ],
    refused: [(signed_out, "/_calls/account/my_name"), (clerk, only_for_admins)],
    leavers: [(leaver, admin.new_call(Server.people.set_disabled(leaver_id, true)))],
  }
}
