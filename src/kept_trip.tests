// How long a trip lasts in a tab, and whose it is.
import test_tabs { BrowserTab, css }
import server/scenarios
import ./account { joined, sign_in_by_form }
import ./breaks_on_screen { type_break }
import ./like_nights { ShortRoad, monday, three_lots }
import ./main { play }
import ./reports { set_central_clock }

with scenarios

// At 6 PM on Monday, Ann enters every part of a trip.
fn westward(road: ShortRoad) -> BrowserTab {
  set_central_clock(monday)
  tab = road.ann.open_tab("/")
  tab.type("Starting lot", "Birch")
  tab.click("Westbound")
  tab.type("Leaving at", "19:00")
  tab.type("Driving minutes left", "150")
  type_break(tab, "30", "90")
  tab
}

const fields = [
  "Starting lot",
  "Leaving at",
  "Driving minutes left",
  "Break length in minutes",
  "Driving minutes before the break",
]

fn trip_on(tab: BrowserTab) -> List<Text> {
  fields.filter(it => tab.is_visible(it)).map(it => tab.value(it))
    + tab.texts(css(".trip [aria-pressed=true]"))
}

fn westward_trip(road: ShortRoad) -> List<Text> {
  [road.birch, "19:00", "150", "30", "90", "Westbound"]
}

fn is_blank(tab: BrowserTab) -> Bool {
  trip_on(tab) == ["", "", "", "Eastbound"] and tab.is_visible("Choose your starting lot")
}

fn go_round(tab: BrowserTab) {
  for screen in ["Report", "Lots"] {
    tab.click(screen)
    tab.reload()
  }

  tab.click("Plan")
}

test "a trip lasts through reloads on other screens, until its driver signs out" with test_tabs {
  play(() => {
    (road, _) = (three_lots(), joined("bo"))
    tab = westward(road)
    go_round(tab)
    expect trip_on(tab) == westward_trip(road) and tab.count(css(".alert")) == 0

    set_central_clock("03-02 02:00")
    go_round(tab)
    expect trip_on(tab) == westward_trip(road)
    expect tab.has_text(css(".alert"), "leaving at 7:00 PM on Mon, Mar 1, which has passed.")

    tab.click("Sign out")
    sign_in_by_form(tab, each("bo", "ann"), "a-password")
    tab.click("Plan")
    expect is_blank(tab)
  })
}
