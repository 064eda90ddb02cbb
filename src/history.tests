import test_tabs { BrowserTab, css }
import server/scenarios { TestClient, becomes_true, wait }
import ./account { joined }
import ./helpers/clock { set_central_clock }
import ./helpers/reporting { report }
import ./helpers/roads { Road, attendant, central_road, four_lots }
import ./ledger
import ./main { play }
import ./people { invited }
import ./state { Report }

with scenarios

// At Birch, 8 PM had space on 2 of 3 nights, 9 PM on 1 of 3, and 1 AM on 0 of 1. Counting reports
// in place of nights, or ignoring rank, gives other answers. The two operators are posted nowhere,
// so they have a driver's rank. Returns a driver to look at it.
fn three_nights_at_birch(road: Road) -> TestClient {
  (kim, pat) = (invited("kim", :operator).0, attendant(road, "pat", road.birch))
  for operator in [copy kim, copy road.admin] {
    report(operator, road.birch, :full, "02-25 20:30")
    report(operator, road.birch, :space, "02-25 21:00")
    report(operator, road.birch, :space, "02-26 21:15")
  }

  report(pat, road.birch, :full, "02-26 21:45")
  report(pat, road.birch, :space, "02-26 20:00")
  report(kim, road.birch, :space, "02-27 20:59")
  report(kim, road.birch, :full, "02-27 21:00")
  report(kim, road.birch, :full, "02-28 01:30")
  joined("ann")
}

test "each night counts once per hour, and an attendant's word settles it" {
  play(() => {
    road = four_lots()
    fills = three_nights_at_birch(road).send(Server.history.all_lots())
    expect fills.map(fill => odds.reported_hours(odds.on_nights(fill.evening, none)).size)
      == [0, 3, 0, 0]
    expect [8, 9, 13].map(hour => fills[1].evening[hour].all_nights().summary())
      == ["Space on 2 of 3 nights", "Space on 1 of 3 nights", "Space on 0 of 1 night"]
  })
}

test "the latest word on a lot is by the time that it's about, and lapses after a few hours" {
  play(() => {
    (road, ann) = (four_lots(), joined("ann"))
    report(ann, road.ash, :full, "03-01 08:10")
    report(ann, road.ash, :space, "03-01 07:10")
    wait(2h)
    expect ann.send(Server.history.one_lot(road.ash)).latest?.verdict.sighting == :full
    wait(1h)
    expect ann.send(Server.history.one_lot(road.ash)).latest is none
  })
}

test "a full lot's word lasts from noon to 6 AM, or for its few hours if that's longer" {
  play(() => {
    (road, pat, _) = central_road()
    (seen, last_shown, gone) = each(
      ("03-01 12:00", "03-02 05:59", "03-02 06:00"),
      ("03-02 04:10", "03-02 07:59", "03-02 08:00"),
      ("03-02 11:10", "03-02 14:59", "03-02 15:00"),
    )

    set_central_clock(last_shown)
    report(pat, road.cedar, :full, seen)
    expect pat.send(Server.history.one_lot(road.cedar)).latest?.verdict.sighting == :full
    set_central_clock(gone)
    expect pat.send(Server.history.one_lot(road.cedar)).latest is none
  })
}

test "only the last 14 nights are listed, but every night is counted" {
  play(() => {
    (road, ann) = (four_lots(), joined("ann"))
    for day in 10..26 { report(road.admin, road.ash, :space, "02-{day} 21:00") }
    records = ann.send(Server.history.last_nights(road.ash))
    expect records.size == 14 and records[0].night.day == 25 and records[13].night.day == 12
    expect ann.send(Server.history.one_lot(road.ash)).evening[9].all_nights().nights == 16
  })
}

// ## Through the page

// How high the column is filled, for the hour that has this description.
fn height_of(tab: BrowserTab, description: Str) -> Text? {
  tab.attribute(css("[aria-label='{description}'] .filled"), "style")
}

test "the list of lots says when each fills, and how far apart they are" with test_tabs {
  play(() => {
    tab = three_nights_at_birch(four_lots()).open_tab("/lots")
    expect tab.texts(css(".lot h2")) == ["Ash", "Birch", "Cedar", "Dune"]
    expect tab.texts(css(".drive")) == ["40 min", "50 min", "1 h"]
    expect tab.texts(css(".headline"))
      == ["No reports yet", "Often full from 9 PM", "No reports yet", "No reports yet"]
    expect height_of(tab, "9 PM: Space on 1 of 3 nights") == "height: 66%;"
  })
}

test "a lot's screen draws each hour's nights, and what each night counted as" with test_tabs {
  play(() => {
    road = four_lots()
    tab = three_nights_at_birch(road).open_tab("/lots/{road.birch}")
    expect tab.texts(css(".hour .label")).join(" ") == "4p 5p 6p 7p 8p 9p 10p 11p 12a 1a"
    expect tab.texts(css(".count")).join("|") == "||||2/3|1/3||||0/1"
    expect height_of(tab, "8 PM: Space on 2 of 3 nights") == "height: 33%;"
    expect height_of(tab, "1 AM: Space on 0 of 1 night") == "height: 100%;"

    expect tab.texts(css(".date"))[1..] == ["Sat, Feb 27", "Fri, Feb 26", "Thu, Feb 25"]
    expect tab.count(css(".night .space")) == 3 and tab.count(css(".night .full")) == 4
    expect tab.name_of(css(".night .full.attended")) == "Fri, Feb 26, 9 PM: Full, says an attendant"
  })
}

test "a report from a lot's screen shows up on another driver's" with test_tabs {
  play(() => {
    road = four_lots()
    (ann, bo) = (joined("ann").open_tab("/lots/{road.ash}"), joined("bo").open_tab("/lots"))
    expect ann.is_visible("No reports yet")
    ann.click("Lot is full")
    expect becomes_true(5s, () => bo.texts(css(".latest")) == ["9 AM: Full, says a driver"])
    ann.click("Has space")
    expect ann.has_text(css(".toasts"), "This replaces your earlier report.")
    expect becomes_true(5s, () => bo.texts(css(".latest")) == ["9 AM: Had space, says a driver"])
  })
}

// ## Against a plain model

// The ranges are narrow, so that reports often meet in one hour.
type Few = Int where 0 <= it < 3

// Days since Thursday, January 1, 1970, up to the Monday after it.
type Night = Int where 0 <= it < 5

data Said {
  lot: Few,
  night: Night,
  hour: Few,
  is_attendant: Bool,
  has_space: Bool,
  is_withdrawn: Bool,
}

fn plain_tally(all: [Said], lot: Int, hour: Int, among: [Int]) -> Tally {
  var result = Tally {}
  for night in among {
    here =
      all.filter(it => not it.is_withdrawn and (it.lot, it.night, it.hour) == (lot, night, hour))
    heard = if here.any(it => it.is_attendant) { here.filter(it => it.is_attendant) } else { here }
    if not heard.is_empty() { result.nights += 1 }
    if 2 * heard.count(it => it.has_space) > heard.size { result.with_space += 1 }
  }

  result
}

fn as_report(said: Said) -> Report {
  Report {
    lot_id: "lot {said.lot}",
    seen_at: Moment.epoch(),
    slot: Slot { night: Date.from_day_number(said.night), hour: said.hour },
    minute: 0,
    sighting: if said.has_space { :space } else { :full },
    source: if said.is_attendant { :attendant } else { :driver },
  }
}

test "the tallies match a plain count of the reports that stand" (all: List<Said>) {
  var db = State {}
  for i, said in all { ledger.record(edit db, "{i}", "person {i}", as_report(said)) }
  for i, said in all {
    if said.is_withdrawn { ledger.erase(edit db, "{i}", as_report(said)) }
  }

  for lot in 0..3 {
    for hour in 0..3 {
      counted = tallies(db, "lot {lot}", hour)
      expect counted.all_nights() == plain_tally(all, lot, hour, [0, 1, 2, 3, 4])
      expect counted.weeknights == plain_tally(all, lot, hour, [0, 4])
      expect counted.weekends == plain_tally(all, lot, hour, [1, 2, 3])
    }
  }
}
