// How long a trip lasts in a tab, and whose it is.
import test_tabs { BrowserTab, TabStorageArea, css }
import time
import server/scenarios { TestClient, becomes_true, move_clock, wait }
import ./account { joined, sign_in_by_form }
import ./helpers/clock { monday, set_central_clock }
import ./helpers/planning { has_passed, notices, trip_on, type_break }
import ./helpers/roads { Road, reported_road, three_lots }
import ./main { play }
import ./people { id_of }

with scenarios

// At 6 PM on Monday, Ann enters every part of a trip.
fn westward(ann: TestClient) -> BrowserTab {
  set_central_clock(monday)
  tab = ann.open_tab("/")
  tab.type("Starting lot", "Birch")
  tab.click("Westbound")
  tab.type("Leaving at", "19:00")
  tab.type("Driving minutes left", "150")
  type_break(tab, "30", "90")
  tab
}

fn westward_trip(road: Road) -> List<Text> { [road.birch, "19:00", "150", "30", "90", "Westbound"] }

fn is_blank(tab: BrowserTab) -> Bool {
  trip_on(tab) == ["", "", "", "Eastbound"] and tab.is_visible("Choose your starting lot")
}

fn go_round(tab: BrowserTab) {
  for screen in ["Report", "Lots"] {
    tab.click(screen)
    tab.reload()
  }

  tab.click("Plan")
}

test "a trip lasts through reloads on other screens, until its driver signs out" with test_tabs {
  play(() => {
    (road, _, ann) = three_lots()
    _ = joined("bo")
    tab = westward(ann)
    go_round(tab)
    expect trip_on(tab) == westward_trip(road) and tab.count(css(".alert")) == 0

    set_central_clock("03-02 02:00")
    go_round(tab)
    expect trip_on(tab) == westward_trip(road)
    expect tab.has_text(css(".alert"), "leaving at 7:00 PM on Mon, Mar 1, which has passed.")

    tab.click("Sign out")
    sign_in_by_form(tab, each("bo", "ann"), "a-password")
    tab.click("Plan")
    expect is_blank(tab)
  })
}

test "every part of a link's trip is kept, even whether the page filled in its time"
    with test_tabs {
  play(() => {
    (road, _, ann) = three_lots()
    set_central_clock("03-02 09:00")
    auto = each(true, false)
    tab = ann.open_tab(
      "/?from={road.cedar}&back=true&leaving=19:00&entered=2027-03-02T01:00:00Z&auto={auto}&minutes=150&pause=true&length=30&after=90"
    )

    tab.click("Lots")
    tab.reload()
    tab.click("Plan")
    passed = has_passed("7:00 PM on Mon, Mar 1")
    expect notices(tab) == passed
    expect tab.texts(css(".stop .time, .road a, .break strong, .break small"))
      == ["8:00 PM", "Birch", "30 min break", "After 1 h 30 min of driving", "9:30 PM", "Ash"]

    tab.type("Starting lot", "Birch")
    expect tab.value("Leaving at") == if auto { "09:00" } else { "19:00" }
    expect notices(tab) == if auto { [] } else { passed }
  })
}

test "a driver who reports on a lot and then plans from it leaves now, and not when they first did"
    with test_tabs {
  play(() => {
    tab = reported_road().1.open_tab("/")
    tab.type("Starting lot", "Ash")
    move_clock(2h)
    tab.click("Report")
    tab.click("Plan")
    tab.type("Starting lot", "Cedar")
    expect tab.value("Leaving at") == "11:00"
  })
}

type PlanStep =
  | start_at_ash
  | start_at_cedar
  | type_time
  | press_now
  | turn_round
  | type_minutes
  | add_or_remove_break
  | type_break

fn take_step(tab: BrowserTab, step: PlanStep) {
  match step {
    :start_at_ash => tab.type("Starting lot", "Ash")
    :start_at_cedar => tab.type("Starting lot", "Cedar")
    :type_time => tab.type("Leaving at", "20:00")
    :press_now => tab.click("Now")
    :turn_round => tab.click("Westbound")
    :type_minutes => tab.type("Driving minutes left", "100")
    :add_or_remove_break => tab.click(css(".trip [aria-expanded]"))
    :type_break => type_break(tab, "30", "45")
  }
}

test "a plan goes the same way, whether or not the driver leaves its screen between steps" (
  steps: [PlanStep; 5],
  reloads: [Bool; 5],
) with test_tabs {
  set_time_limit(2m)
  play(() => {
    (road, ann) = reported_road()
    address = "/?from={road.birch}&minutes=200"
    (staying, leaving) = (ann.open_tab(address), joined("bo").open_tab(address))
    for i, step in steps {
      // This is the top of an hour, so that both take the step in one minute.
      move_clock((time.parse("2027-03-01T10:00:00Z") else never) + 2h * i - Clock.now())
      if reloads[i] {
        leaving.reload()
      } else {
        leaving.click("Lots")
        leaving.click("Plan")
      }

      take_step(staying, step)
      take_step(leaving, step)
      wait(5s)
      expect trip_on(leaving) == trip_on(staying)
      expect leaving.texts(css(".trip, .answer")) == staying.texts(css(".trip, .answer"))
    }
  })
}

type Move =
  | press_plan
  | press_logo
  | press_report
  | press_lots
  | open_account
  | reload
  | open_home
  | open_wrong_address
  | change_minutes
  | plan_in_another_tab

test "a trip lasts in its tab through any mix of reloads and screens" (moves: [Move; 6])
    with test_tabs {
  set_time_limit(2m)
  play(() => {
    (road, _, ann) = three_lots()
    tab = westward(ann)
    var trip = westward_trip(road)
    set_central_clock("03-02 02:00")
    for i, move in moves {
      match move {
        :press_plan | :press_logo => {
          tab.click(if move is :press_plan { "Plan" } else { "When the Lot Fills" })
          expect trip_on(tab) == trip
        }
        :press_report => tab.click("Report")
        :press_lots => tab.click("Lots")
        :open_account => tab.click("Your account")
        :reload => tab.reload()
        :open_home => tab.visit("/")
        :open_wrong_address => {
          tab.visit("/lots/gone")
          tab.click("Back to the start")
          expect trip_on(tab) == trip
        }
        :change_minutes => {
          tab.click("Plan")
          trip[2] = "20{i}"
          tab.type("Driving minutes left", trip[2])
        }
        :plan_in_another_tab => ann.open_tab("/").type("Starting lot", "Ash")
      }
    }

    tab.click("Plan")
    expect trip_on(tab) == trip
    expect tab.has_text(css(".alert"), "leaving at 7:00 PM on Mon, Mar 1, which has passed.")
  })
}

test "a form that's been cleared by hand stays blank" with test_tabs {
  play(() => {
    tab = three_lots().2.open_tab("/")
    tab.click("Add a break")
    go_round(tab)
    tab.click("Remove the break")
    go_round(tab)
    expect is_blank(tab)
  })
}

test "if the browser will store nothing, a trip still lasts through other screens" with test_tabs {
  play(() => {
    (_, _, ann) = three_lots()
    tab = westward(ann)
    tab.set_storage_full(true)
    tab.type("Driving minutes left", "1500")
    tab.click("Lots")
    tab.click("Plan")
    expect tab.value("Driving minutes left") == "1500"
    expect not tab.has_text(css("body"), "saved")
  })
}

type Ending = signs_out | signs_out_in_another_tab | is_disabled

test "Plan never brings a trip up for the next person, however its driver's session ended"
    with test_tabs {
  play(() => {
    (road, _, ann) = three_lots()
    _ = joined("bo")
    tab = westward(ann)
    tab.click("Lots")
    if each(false, true) { tab.reload() }
    match each(Ending.signs_out, :signs_out_in_another_tab, :is_disabled) {
      :signs_out => tab.click("Sign out")
      :signs_out_in_another_tab => ann.open_tab("/lots").click("Sign out")
      :is_disabled => road.admin.send(Server.people.set_disabled(id_of(road.admin, "ann"), true))
    }

    expect becomes_true(30s, () => tab.is_visible("Sign in"))
    sign_in_by_form(tab, "bo", "a-password")
    for _ in 0..2 {
      tab.click("Plan")
      expect is_blank(tab)
      go_round(tab)
    }

    for area in [TabStorageArea.local, :session, :device, :tab, :unsent] {
      expect not tab.stored_keys(area)
        .any(key => tab.stored(area, key)?.contains(road.birch) == true)
    }
  })
}
