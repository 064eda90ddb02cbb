// Weeknights and weekend nights, through the page. In 2027, February 22 and March 1 are Mondays.
import test_tabs { BrowserTab, css }
import server/scenarios { TestClient }
import ./helpers/clock { central, monday }
import ./helpers/planning { cedars_chances, open_plan, suggested }
import ./helpers/reporting { in_february, report }
import ./helpers/roads { Road, close_lot, three_lots }
import ./main { play }
import ./people { invited }
import ./reports

with scenarios

const friday = "03-05 18:00"

// ## The lots' screens

// At 1 AM, Cedar was full on Thursday night, and had space on Friday and Sunday nights.
fn small_hours_at_cedar() -> (Road, TestClient) {
  (road, pat, ann) = three_lots()
  report(pat, road.cedar, :full, "02-26 01:10")
  report(pat, road.cedar, :space, "02-27 01:10")
  report(pat, road.cedar, :space, "03-01 01:10")
  (road, ann)
}

fn chosen_nights(tab: BrowserTab) -> List<Text> { tab.texts(css("[aria-pressed=true]")) }

test "a lot's chart and headline follow the choice of nights, and its latest word and grid don't"
    with test_tabs {
  play(() => {
    (road, ann) = small_hours_at_cedar()
    tab = ann.open_tab("/lots/{road.cedar}")
    expect chosen_nights(tab) == ["All nights"]
    for (choice, count, headline) in [
      ("Weeknights", "0/1", "Often full from 1 AM"),
      ("Weekends", "2/2", "Usually has space at every hour reported"),
      ("All nights", "2/3", "Usually has space at every hour reported"),
    ] {
      tab.click(choice)
      expect chosen_nights(tab) == [choice] and tab.is_visible(headline)
      expect tab.texts(css("[aria-label^='1 AM'] .count")) == [count]
      expect tab.texts(css(".latest")) == ["1 AM: Had space, says an attendant"]
      expect tab.count(css(".night .space")) == 2 and tab.count(css(".night .full")) == 1
    }
  })
}

test "the list of lots follows the choice of nights too" with test_tabs {
  play(() => {
    tab = small_hours_at_cedar().1.open_tab("/lots")
    expect chosen_nights(tab) == ["All nights"]
    for (choice, figure, headline) in [
      ("Weeknights", "0 of 1 weeknight", "Often full from 1 AM"),
      ("Weekends", "2 of 2 weekend nights", "Usually has space at every hour reported"),
      ("All nights", "2 of 3 nights", "Usually has space at every hour reported"),
    ] {
      tab.click(choice)
      expect tab.texts(css(".headline")) == ["No reports yet", "No reports yet", headline]
      expect tab.count(css("[aria-label='1 AM: Space on {figure}']")) == 1
      expect tab.texts(css(".latest")) == ["1 AM: Had space, says an attendant"]
    }
  })
}

test "the grid keeps an hour that was only reported on the other kind of night" with test_tabs {
  play(() => {
    (road, pat, ann) = three_lots()
    report(pat, road.cedar, :full, "02-27 14:10")
    tab = ann.open_tab("/lots/{road.cedar}")
    tab.click("Weeknights")
    expect tab.is_visible("No reports yet")
    expect tab.name_of(css(".night .full")) == "Sat, Feb 27, 2 PM: Full, says an attendant"
  })
}

// ## Plans

// Cedar is quiet at weekends. Returns Pat's three reports of its being full, from Tuesday to
// Thursday.
fn busy_midweek(road: Road, pat: TestClient) -> ignorable List<Text> {
  in_february(pat, road.birch, :space, "20:10", [22, 23, 24])
  in_february(pat, road.cedar, :space, "21:10", [19, 20, 21, 22, 26, 27, 28])
  in_february(pat, road.cedar, :full, "21:10", [23, 24, 25])
}

test "quiet weekends send a driver to a lot on Friday, but not on Monday" with test_tabs {
  play(() => {
    (road, pat, ann) = three_lots()
    busy_midweek(road, pat)
    on_monday = open_plan(ann, road.ash, "19:00", 150, entered: monday)
    expect suggested(on_monday) == ["Birch"]
    expect cedars_chances(on_monday)
      == "Usually full on weeknights | Space on 7 of 10 nights | Space on 1 of 4 weeknights"
    expect on_monday.texts(css(".stop.promising a")) == ["Birch"]

    on_friday = open_plan(ann, road.ash, "19:00", 150, entered: friday)
    expect suggested(on_friday) == ["Cedar", "Birch"]
    expect cedars_chances(on_friday)
      == "Usually has space | Space on 7 of 10 nights | Space on 6 of 6 weekend nights"
    expect on_friday.texts(css(".stop.promising a")) == ["Birch", "Cedar"]
  })
}

test "like nights go by an attendant's word, and by just the reports that stand" with test_tabs {
  play(() => {
    (road, pat, ann) = three_lots()
    fulls = busy_midweek(road, pat)
    report(invited("kim", :operator).0, road.cedar, :space, "02-25 21:20")
    tab = open_plan(ann, road.ash, "19:00", 150, entered: monday)
    expect cedars_chances(tab)
      == "Usually full on weeknights | Space on 7 of 10 nights | Space on 1 of 4 weeknights"

    for id in fulls[..2] { pat.send(Server.reports.withdraw(id)) }
    tab.reload()
    expect cedars_chances(tab)
      == "Full half the time on weeknights | Space on 7 of 8 nights | Space on 1 of 2 weeknights"
    expect suggested(tab) == ["Birch"] and tab.texts(css(".stop.even a")) == ["Cedar"]

    pat.send(Server.reports.withdraw(fulls[2]))
    tab.reload()
    expect suggested(tab) == ["Cedar", "Birch"]
    expect cedars_chances(tab)
      == "Usually has space | Space on 8 of 8 nights | Space on 2 of 2 weeknights"
  })
}

test "good like nights don't make up for a lot that's usually full" with test_tabs {
  play(() => {
    (road, pat, ann) = three_lots()
    in_february(pat, road.cedar, :full, "21:10", [22, 23, 24, 25])
    in_february(pat, road.cedar, :space, "21:10", [26, 27, 28])
    tab = open_plan(ann, road.ash, "19:00", 150, entered: friday)
    expect suggested(tab) == []
    expect cedars_chances(tab)
      == "Usually full | Space on 3 of 7 nights | Space on 3 of 3 weekend nights"
  })
}

test "tonight is a like night too, once its arrival hour has been reported" with test_tabs {
  play(() => {
    (road, pat, ann) = three_lots()
    in_february(pat, road.cedar, :space, "21:10", [25, 26, 27])
    tab = open_plan(ann, road.ash, "19:00", 150, entered: "03-01 21:05")
    expect suggested(tab) == ["Cedar"]
    report(ann, road.cedar, :full, "03-01 21:00")
    tab.reload()
    expect suggested(tab) == [] and tab.is_visible("Full half the time on weeknights")
  })
}

test "an arrival after midnight has the kind of the evening before" with test_tabs {
  play(() => {
    (road, ann) = small_hours_at_cedar()
    on_thursday = open_plan(ann, road.ash, "23:00", 150, entered: "03-04 23:00")
    expect suggested(on_thursday) == []
    expect on_thursday.has_text(css(".caution"), "on most nights, and on most weeknights too,")
    expect suggested(open_plan(ann, road.ash, "23:00", 150, entered: "03-07 23:00")) == ["Cedar"]
  })
}

test "a closed lot's kind of night isn't the reason given, and nobody is told to stay at one"
    with test_tabs {
  play(() => {
    (road, pat, ann) = three_lots()
    in_february(pat, road.cedar, :full, "21:10", [22])
    in_february(pat, road.cedar, :space, "21:10", [26, 27])
    tab = open_plan(ann, road.ash, "19:00", 150, entered: monday)
    expect tab.is_visible(
      "No lot that you can reach is known to have space on most nights, and on most weeknights too, when you'd arrive. If Ash has space, think about staying."
    )

    reason = "No lot that you can reach is known to have space on most nights when you'd arrive."
    close_lot(road, road.cedar, "Cedar", zone: central)
    tab.reload()
    expect tab.texts(css(".caution p")) == ["{reason} If Ash has space, think about staying."]
    close_lot(road, road.ash, "Ash", zone: central)
    tab.reload()
    expect tab.texts(css(".caution p")) == [reason]
  })
}

// ## The suggestions

// All that's written under one sign, which is "target" or "fallback".
fn small_print(tab: BrowserTab, sign: Str) -> List<Text> {
  tab.texts(css(".{sign} .figures p, .{sign} figcaption, .{sign} .warning"))
}

test "a suggestion gives and draws its like nights, or says that it has none" with test_tabs {
  play(() => {
    (road, pat, ann) = three_lots()
    busy_midweek(road, pat)
    tab = open_plan(ann, road.ash, "19:00", 150, entered: friday)
    expect small_print(tab, "target") == [
      "Space on 7 of 10 nights in the 9 PM hour",
      "Space on 6 of 6 weekend nights",
      "Chart of weekend nights",
    ]
    expect tab.name_of(css(".target .arrival")) == "9 PM: Space on 6 of 6 weekend nights"
    expect small_print(tab, "fallback") == [
      "Space on 3 of 3 nights in the 8 PM hour",
      "Chart of all nights",
      "No weekend nights have been reported for this hour.",
    ]
    expect tab.name_of(css(".fallback .arrival")) == "8 PM: Space on 3 of 3 nights"
  })
}

test "two like nights are few, however many others there are, and three aren't" with test_tabs {
  play(() => {
    (road, pat, ann) = three_lots()
    fulls = busy_midweek(road, pat)
    report(invited("kim", :operator).0, road.cedar, :space, "02-25 21:20")
    for id in fulls { pat.send(Server.reports.withdraw(id)) }
    tab = open_plan(ann, road.ash, "19:00", 150, entered: monday)
    expect small_print(tab, "target") == [
      "Space on 8 of 8 nights in the 9 PM hour",
      "Space on 2 of 2 weeknights",
      "Chart of weeknights",
      "Few weeknights have been reported for this hour.",
    ]
    expect small_print(tab, "fallback") == [
      "Space on 3 of 3 nights in the 8 PM hour",
      "Space on 3 of 3 weeknights",
      "Chart of weeknights",
    ]
  })
}

const dont_run_late = "It's often full from 10 PM, so don't run late."
const no_weekend_nights = "No weekend nights have been reported for this hour."

test "a driver is warned not to run late if the next hour fails on like nights alone"
    with test_tabs {
  play(() => {
    (road, pat, ann) = three_lots()
    in_february(pat, road.cedar, :space, "21:10", [22, 23, 24])
    in_february(pat, road.cedar, :full, "22:10", [22])
    in_february(pat, road.cedar, :space, "22:10", [26, 27])
    for (day, warning) in [(monday, dont_run_late), (friday, no_weekend_nights)] {
      tab = open_plan(ann, road.ash, "19:00", 150, entered: day)
      expect suggested(tab) == ["Cedar"] and tab.texts(css(".target .warning")) == [warning]
    }
  })
}

test "they're still warned if it fails on all nights alone" with test_tabs {
  play(() => {
    (road, pat, ann) = three_lots()
    in_february(pat, road.cedar, :space, "21:10", [22, 23, 24])
    in_february(pat, road.cedar, :space, "22:10", [22])
    in_february(pat, road.cedar, :full, "22:10", [26, 27])
    expect open_plan(ann, road.ash, "19:00", 150, entered: monday).texts(css(".target .warning"))
      == [dont_run_late]
  })
}

test "an arrival in the 11 AM hour gets no warning about noon, which begins another night"
    with test_tabs {
  play(() => {
    (road, pat, ann) = three_lots()
    in_february(pat, road.birch, :space, "11:10", [24])
    in_february(pat, road.birch, :full, "12:10", [24])
    tab = open_plan(ann, road.ash, "10:30", 150, entered: "03-02 10:00")
    expect suggested(tab) == ["Birch"] and tab.texts(css(".target dd"))[0] == "11:30 AM"
    expect tab.texts(css(".target .warning"))
      == ["Few weeknights have been reported for this hour."]
  })
}
