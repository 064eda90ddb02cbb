import calls { Seen }
import server/scenarios { kill, start, wait }
import ../share/verdicts { Source }
import ./account { joined, signed_in }
import ./attendants
import ./helpers/clock { at, set_central_clock }
import ./helpers/reporting { report }
import ./helpers/roads { append_lot, attendant, central_road, close_lot, four_lots }
import ./history
import ./main { play }
import ./people { invited }
import ./setup { NamedLot }

with scenarios

fn by(source: Source, sighting: Sighting) -> Verdict { Verdict { sighting, source } }

test "an attendant outranks drivers at their own lot and in the same hour, and nowhere else" {
  play(() => {
    road = four_lots()
    (pat, ann, bo) = (attendant(road, "pat", road.birch), joined("ann"), joined("bo"))
    report(ann, road.birch, :space, "02-28 21:00")
    expect report(pat, road.birch, :full, "02-28 21:10").verdict == by(:attendant, :full)
    expect report(bo, road.birch, :space, "02-28 21:59").verdict == by(:attendant, :full)

    expect report(bo, road.birch, :space, "02-28 22:00").verdict == by(:driver, :space)
    expect report(road.admin, road.birch, :space, "02-27 21:10").verdict == by(:driver, :space)
    expect report(pat, road.cedar, :space, "02-28 21:10").verdict == by(:driver, :space)
  })
}

test "a second report in the same hour replaces the first, so nobody can outvote others alone" {
  play(() => {
    (road, ann, bo) = (four_lots(), joined("ann"), joined("bo"))
    report(bo, road.ash, :full, "02-28 21:05")
    expect not report(ann, road.ash, :space, "02-28 21:10").replaced_another
    again = report(ann, road.ash, :space, "02-28 21:20")
    expect again.replaced_another and again.verdict == by(:driver, :full)
    expect report(bo, road.ash, :space, "02-28 21:30").verdict == by(:driver, :space)
  })
}

test "a report doesn't replace one that its sender saw in a later minute, until that's withdrawn" {
  play(() => {
    (road, pat, ann) = central_road()
    set_central_clock("03-01 19:56")
    report(pat, road.cedar, :full, "03-01 19:50")
    expect report(pat, road.cedar, :space, "03-01 19:05") fails e
      and e.message == "You have a later report for that hour, at 7:50 PM. Withdraw it first."
    expect ann.send(Server.history.one_lot(road.cedar)).latest?.verdict == by(:attendant, :full)

    again = report(pat, road.cedar, :space, "03-01 19:50")
    expect again.replaced_another and again.verdict == by(:attendant, :space)
    pat.send(Server.reports.withdraw(again.id))
    expect report(pat, road.cedar, :space, "03-01 19:05").verdict == by(:attendant, :space)
  })
}

test "a time that's typed replaces a report from later in the same minute" {
  play(() => {
    (road, _, ann) = central_road()
    set_central_clock("03-01 19:50")
    wait(40s)
    _ = ann.send(Server.reports.send(road.cedar, :full, none))
    expect report(ann, road.cedar, :space, "03-01 19:49") fails e and e.message.contains("7:50 PM")
    expect report(ann, road.cedar, :space, "03-01 19:50").replaced_another
  })
}

// On 7 November, Chicago's clocks show 1:00 to 1:59 twice, and the second time is standard time.
test "when the clocks go back, the later report is the one that was really seen later" {
  play(() => {
    (road, _, _) = central_road()
    set_central_clock("11-07 01:10")
    ann = signed_in("ann")
    report(ann, road.cedar, :space, "11-07 01:50")
    expect ann.send(Server.reports.send(road.cedar, :full, none)).replaced_another
    expect report(ann, road.cedar, :space, "11-07 01:50") fails e and e.message.contains("1:10 AM")
  })
}

test "a report keeps its rank when its attendant is taken off, until they withdraw it" {
  play(() => {
    (road, (pat, pat_id), ann) = (four_lots(), invited("pat"), joined("ann"))
    road.admin.send(Server.attendants.post(road.ash, pat_id))
    pats = report(pat, road.ash, :full, "02-28 21:05")
    road.admin.send(Server.attendants.take_off(road.ash, pat_id))
    expect report(pat, road.ash, :full, "02-28 22:05").verdict == by(:driver, :full)
    expect report(ann, road.ash, :space, "02-28 21:10").verdict == by(:attendant, :full)

    expect ann.send(Server.reports.withdraw(pats.id)) fails e and e.kind is :not_found
    pat.send(Server.reports.withdraw(pats.id))
    expect report(ann, road.ash, :space, "02-28 21:10").verdict == by(:driver, :space)
  })
}

test "a report stands as it was made if its author is later posted, or disabled" {
  play(() => {
    (road, (pat, pat_id), ann) = (four_lots(), invited("pat"), joined("ann"))
    report(pat, road.ash, :full, "02-28 21:05")
    road.admin.send(Server.attendants.post(road.ash, pat_id))
    report(pat, road.ash, :full, "02-28 22:05")
    road.admin.send(Server.people.set_disabled(pat_id, true))
    expect report(ann, road.ash, :space, "02-28 21:10").verdict == by(:driver, :full)
    expect report(ann, road.ash, :space, "02-28 22:10").verdict == by(:attendant, :full)
  })
}

test "a report's time is the lot's own, and can't be in the future or over 30 days old" {
  play(() => {
    (road, ann) = (four_lots(), joined("ann"))
    elm = append_lot(road.admin, "Elm", 30, "America/Chicago")
    expect nights.hour_label(ann.send(Server.reports.send(elm, :full, none)).hour) == "3 AM"
    report(ann, elm, :full, "03-01 03:00")
    report(road.admin, elm, :full, "01-30 04:00")
    expect report(road.admin, elm, :full, "01-30 02:00") fails e
      and e.message.contains("30 days old")

    for who in [ann, copy road.admin] {
      expect report(who, elm, :full, "03-01 04:00") fails e
        and e.message.contains("hasn't come yet")
      for year in [0, 9999] {
        far_off = When { ..at("01-01 00:00"), date: Date.of(year, 1, 1) else never }
        expect who.send(Server.reports.send(elm, :full, far_off)) fails e and e.kind is :invalid
      }
    }
  })
}

test "a driver may go back exactly 24 hours, and no further" {
  play(() => {
    (road, _, ann) = central_road()
    set_central_clock("03-01 20:00")
    report(ann, road.cedar, :full, "02-28 20:00")
    expect report(ann, road.cedar, :full, "02-28 19:59") fails e and e.message.contains("24 hours")
    evening = ann.send(Server.history.one_lot(road.cedar)).evening
    expect evening[7].all_nights().nights == 0 and evening[8].all_nights().nights == 1
  })
}

test "an attendant may go further back at just their own lot, and an operator at any" {
  play(() => {
    (road, pat, _) = central_road()
    set_central_clock("03-01 20:00")
    expect report(pat, road.cedar, :full, "02-10 20:10").verdict == by(:attendant, :full)
    expect report(pat, road.ash, :full, "02-10 20:10") fails e and e.message.contains("24 hours")
    expect report(invited("kim", :operator).0, road.ash, :full, "02-10 20:10").verdict
      == by(:driver, :full)

    report(pat, road.cedar, :full, "01-30 20:01")
    expect report(pat, road.cedar, :full, "01-30 19:59") fails e and e.message.contains("30 days")
  })
}

test "a driver's report stands as it grows old, and they can still withdraw it" {
  play(() => {
    (road, _, ann) = central_road()
    id = report(ann, road.cedar, :full, "02-28 20:10").id
    set_central_clock("03-04 20:00")
    kill()
    start([])
    expect report(ann, road.cedar, :space, "02-28 20:20") fails e and e.message.contains("24 hours")
    expect ann.send(Server.history.one_lot(road.cedar)).evening[8].all_nights().summary()
      == "Space on 0 of 1 night"
    ann.send(Server.reports.withdraw(id))
    expect ann.send(Server.history.one_lot(road.cedar)).evening[8].all_nights().nights == 0
  })
}

test "a time that the clocks skipped is refused, and one that they repeated is the first" {
  expect moment_of(at("03-14 02:30"), "America/Chicago") fails e and e.message.contains("skipped")
  expect moment_of(at("11-07 01:30"), "America/Chicago") == time.parse("2027-11-07T06:30:00Z")
}

test "a closed lot takes no reports, and nor does one that's been removed with all of its own" {
  play(() => {
    (road, ann) = (four_lots(), joined("ann"))
    close_lot(road, road.ash, "Ash")
    expect report(ann, road.ash, :full, "02-28 21:00") fails e
      and e.message == "Ash is closed, so it takes no reports."

    earlier = report(ann, road.birch, :full, "02-28 21:00")
    road.admin.send(Server.setup.remove_lot(Seen.of(NamedLot { id: road.birch, name: "Birch" })))
    expect report(ann, road.birch, :full, "02-28 22:00") fails e
      and e.message == "That lot is no longer on the highway."
    expect ann.send(Server.reports.withdraw(earlier.id)) fails e and e.kind is :not_found
  })
}
