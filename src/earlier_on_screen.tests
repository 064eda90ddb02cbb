// Which time a report is for, through the page.
import test_tabs { BrowserTab, css }
import server/scenarios
import ./account { signed_in }
import ./attendants
import ./history
import ./like_nights { monday, three_lots }
import ./main { play }
import ./people { id_of }
import ./reports { set_central_clock }
import ./stretches { reports_of }

with scenarios

const fields = ["Date", "Time at the lot", "Until"]

// What each field under Earlier holds. There are none under Right now.
fn entries(tab: BrowserTab) -> List<Text> {
  if tab.attribute("Right now", "aria-pressed") == "true" { return [] }
  fields.map(field => tab.value(field))
}

fn enter(tab: BrowserTab, values: [Str]) {
  for i, value in values { tab.type(fields[i], value) }
}

test "a lot's link to report an earlier time opens Earlier, and the menu opens Right now"
    with test_tabs {
  play(() => {
    road = three_lots()
    set_central_clock(monday)
    tab = road.ann.open_tab("/lots/{road.birch}")
    tab.click("Report an earlier time")
    expect tab.value("Lot") == road.birch and entries(tab) == ["2027-03-01", "", ""]

    tab.click("Plan")
    tab.click("Report")
    tab.type("Lot", "Birch")
    expect entries(tab) == []
  })
}

test "correcting the lot keeps Earlier, the date and both times" with test_tabs {
  play(() => {
    road = three_lots()
    set_central_clock(monday)
    tab = road.ann.open_tab("/lots/{road.birch}")
    tab.click("Report an earlier time")
    tab.click("Earlier")
    enter(tab, ["2027-02-28", "21:00", "23:00"])
    tab.type("Lot", "Cedar")
    expect entries(tab) == ["2027-02-28", "21:00", "23:00"]
    tab.click("Lot is full")
    expect reports_of(road.ann) == ["Cedar 02-28 9:59 PM full", "Cedar 02-28 10:59 PM full"]
    expect road.ann.send(Server.history.one_lot(road.cedar)).latest is none
  })
}

// At 6 PM in Chicago, it's 5 PM at Cedar.
test "the times then go by the new lot's clock and limit" with test_tabs {
  play(() => {
    road = three_lots(cedar_zone: "America/Denver")
    admin = signed_in("admin")
    admin.send(Server.attendants.take_off(road.ash, id_of(admin, "pat")))
    set_central_clock(monday)
    tab = road.pat.open_tab("/report?lot={road.cedar}")
    tab.click("Earlier")
    enter(tab, ["2027-03-01", "17:30"])
    tab.click("Lot is full")
    expect tab.texts(css(".alert")) == ["That time hasn't come yet at this lot. Check the date."]
    tab.type("Lot", "Birch")
    expect tab.count(css(".alert")) == 0
    tab.click("Lot is full")

    enter(tab, ["2027-02-20"])
    tab.type("Lot", "Ash")
    expect tab.texts(css(".lookback")) == ["You can go back up to 24 hours at this lot."]
    tab.click("Lot is full")
    expect tab.texts(css(".alert")) == ["Your report on this lot can be at most 24 hours old."]
    expect reports_of(road.pat) == ["Birch 03-01 5:30 PM full"]
  })
}
