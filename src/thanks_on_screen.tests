// The thanks for a report, its Undo, and leaving the page afterward.
import test_tabs { BrowserTab, css }
import server/scenarios { TestClient, becomes_true, wait }
import ./account { joined, sign_in_by_form, signed_in }
import ./helpers/clock { monday, set_central_clock }
import ./helpers/reporting { fill_earlier, open_earlier, reports_of }
import ./helpers/roads { Road, three_lots }
import ./main { play }
import ./reports

with scenarios

test "a driver who is outvoted hears so, and has no Undo once they've replaced their report"
    with test_tabs {
  play(() => {
    ((road, _, ann), bo) = (three_lots(), joined("bo"))
    set_central_clock(monday)
    _ = bo.send(Server.reports.send(road.birch, :full, none))
    tab = ready_to_report(road, ann, :right_now)
    tab.click("Has space")
    expect tab.is_visible(
      "Thanks. Birch had space in the 6 PM hour. Other drivers said otherwise, and that's what counts for now."
    )
    expect tab.is_visible("Undo")

    wait(15s)
    tab.click("Has space")
    expect tab.is_visible(
      "Thanks. Birch had space in the 6 PM hour. This replaces your earlier report. Other drivers said otherwise, and that's what counts for now."
    )
    expect not tab.is_visible("Undo")
    expect tab.texts(css("tbody td:nth-child(4)")) == ["Had space outvoted"]
  })
}

table Way     | saved: Int {
  right_now   | 1
  lots_screen | 1
  earlier     | 1
  stretch     | 2
}

type Exit = reload | close | sign_out

// Ann gets ready to report on Birch, so that only the press is left.
fn ready_to_report(road: Road, ann: TestClient, way: Way) -> BrowserTab {
  if way is :lots_screen { return ann.open_tab("/lots/{road.birch}") }
  if way is :right_now { return ann.open_tab("/report?lot={road.birch}") }
  tab = open_earlier(ann, road.birch, time: "15:00")
  if way is :stretch { fill_earlier(tab, until: "17:00") }
  tab
}

fn is_thanked(tab: BrowserTab) -> Bool { tab.count(css(".toast"), showing: "Thanks.") > 0 }

fn is_warned(tab: BrowserTab) -> Bool { tab.has_text(css("body"), "may not have been saved") }

// Returns the tab that Ann is then looking at.
fn leave(ann: TestClient, tab: BrowserTab, exit: Exit) -> BrowserTab {
  match exit {
    :reload => tab.reload()
    :close => {
      tab.close()
      return ann.open_tab("/")
    }
    :sign_out => {
      tab.click("Sign out")
      expect tab.is_visible("Sign in")
      sign_in_by_form(tab, "ann", "a-password")
    }
  }

  tab
}

test "someone who has been thanked can leave at once, with no warning" with test_tabs {
  play(() => {
    (road, _, ann) = three_lots()
    set_central_clock(monday)
    way = Way.all[each(0..Way.all.size)]
    tab = ready_to_report(road, ann, way)
    tab.click("Lot is full")
    wait(2s)
    expect is_thanked(tab) and tab.is_visible("Undo")
    next = leave(ann, tab, each(Exit.reload, :close, :sign_out))
    expect next.browser_messages() == [] and not is_warned(next)
    expect reports_of(signed_in("ann")).size == way.saved
  })
}

test "a report that's still on its way keeps its warning" with test_tabs {
  play(() => {
    (road, _, ann) = three_lots()
    set_central_clock(monday)
    tab = ready_to_report(road, ann, Way.all[each(0..Way.all.size)])
    tab.set_network(:offline)
    tab.click("Lot is full")
    wait(2s)
    tab.reload()
    tab.set_network(:ok)
    expect tab.browser_messages() == ["Leave site?"]
    expect becomes_true(5s, () => is_warned(tab)) and not is_thanked(tab)
  })
}

test "each Undo is offered for ten seconds on any screen, and takes back its own reports"
    with test_tabs {
  play(() => {
    (road, _, ann) = three_lots()
    set_central_clock(monday)
    tab = ready_to_report(road, ann, :stretch)
    tab.click("Lot is full")
    wait(2s)
    tab.click("Right now")
    tab.click("Has space")
    tab.click("Lots")
    wait(7s)
    expect tab.count("Undo") == 2
    wait(2s)
    tab.click("Undo")
    expect reports_of(ann) == ["Birch 03-01 3:59 PM full", "Birch 03-01 4:59 PM full"]
    expect not is_thanked(tab)
  })
}

test "an Undo that's refused says why, and one that's on its way keeps its warning" with test_tabs {
  play(() => {
    (road, _, ann) = three_lots()
    set_central_clock(monday)
    tab = ready_to_report(road, ann, :right_now)
    tab.click("Lot is full")
    _ = ann.send(Server.reports.send(road.birch, :space, none))
    wait(2s)
    tab.click("Undo")
    expect tab.has_text(css("body"), "That report has already been withdrawn or replaced.")

    tab.type("Lot", "Cedar")
    tab.click("Lot is full")
    tab.set_network(:offline)
    tab.click("Undo")
    tab.reload()
    expect tab.browser_messages() == ["Leave site?"]
  })
}

type Signal = good | loses_request | loses_reply | delays_request
type Sequel = nothing | press_again | undo | dismiss | visit_lots
type Pause = Int where 0 <= it <= 12

test "nobody who has been thanked is warned, whatever they do next and whenever they leave" (
  way: Way,
  signal: Signal,
  sequels: [(Pause, Sequel); 2],
  pause: Pause,
  exit: Exit,
) with test_tabs {
  set_time_limit(2m)
  play(() => {
    (road, _, ann) = three_lots()
    set_central_clock(monday)
    tab = ready_to_report(road, ann, way)
    tab.set_network(match signal {
      :good => :ok
      :loses_request => :lost_request(1)
      :loses_reply => :lost_reply(1)
      :delays_request => :late_request(20s)
    })

    tab.click("Lot is full")
    expect becomes_true(30s, () => is_thanked(tab))
    var saved = way.saved, is_replaced = false
    for (seconds, sequel) in sequels {
      wait(1s * seconds + 600ms)  // Any sooner would be a double press.
      match sequel {
        :nothing => {}
        :press_again => if tab.is_visible("Has space") {
          tab.click("Has space")
          (saved, is_replaced) = (way.saved, saved > 0)
        }
        :undo => if tab.count("Undo") == 1 and not is_replaced {
          tab.click("Undo")
          saved = 0
        }
        :dismiss => if tab.count("Dismiss") == 1 { tab.click("Dismiss") }
        :visit_lots => tab.click("Lots")
      }
    }

    wait(1s * pause)
    next = leave(ann, tab, exit)
    for _ in 0..2 {
      expect next.browser_messages() == [] and not is_warned(next)
      wait(15s)
      next.reload()
    }

    expect reports_of(signed_in("ann")).size == saved
  })
}
