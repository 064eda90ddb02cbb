// Weeknights and weekend nights, through the page. In 2027, February 22 and March 1 are Mondays.
import test_tabs { BrowserTab, css }
import server/scenarios { TestClient }
import ./account { joined, signed_in }
import ./attendants
import ./main { play }
import ./people { invited }
import ./reports { report, set_central_clock }
import ./setup { append_lot }

with scenarios

// Pat is the attendant at all three lots, and Ann is a driver.
pub data ShortRoad { pat: TestClient, ann: TestClient, ash: Text, birch: Text, cedar: Text }

// Ash, 60 minutes, Birch, 60 minutes, Cedar. Ash and Birch are on Central time.
pub fn three_lots(cedar_zone: Str = "America/Chicago") -> ShortRoad {
  (admin, (pat, pat_id)) = (signed_in("admin"), invited("pat"))
  ash = append_lot(admin, "Ash", 1, "America/Chicago")
  birch = append_lot(admin, "Birch", 60, "America/Chicago")
  cedar = append_lot(admin, "Cedar", 60, cedar_zone)
  for lot_id in [ash, birch, cedar] { admin.send(Server.attendants.post(lot_id, pat_id)) }
  ShortRoad { pat, ann: joined("ann"), ash, birch, cedar }
}

// At 1 AM, Cedar was full on Thursday night, and had space on Friday and Sunday nights.
fn small_hours_at_cedar() -> ShortRoad {
  road = three_lots()
  report(road.pat, road.cedar, :full, "02-26 01:10")
  report(road.pat, road.cedar, :space, "02-27 01:10")
  report(road.pat, road.cedar, :space, "03-01 01:10")
  road
}

fn chosen_nights(tab: BrowserTab) -> List<Text> { tab.texts(css("[aria-pressed=true]")) }

test "a lot's chart and headline follow the choice of nights, and its latest word and grid don't"
    with test_tabs {
  play(() => {
    road = small_hours_at_cedar()
    tab = road.ann.open_tab("/lots/{road.cedar}")
    expect chosen_nights(tab) == ["All nights"]
    for (choice, count, headline) in [
      ("Weeknights", "0/1", "Often full from 1 AM"),
      ("Weekends", "2/2", "Usually has space at every hour reported"),
      ("All nights", "2/3", "Usually has space at every hour reported"),
    ] {
      tab.click(choice)
      expect chosen_nights(tab) == [choice] and tab.is_visible(headline)
      expect tab.texts(css("[aria-label^='1 AM'] .count")) == [count]
      expect tab.texts(css(".latest")) == ["1 AM: Had space, says an attendant"]
      expect tab.count(css(".night .space")) == 2 and tab.count(css(".night .full")) == 1
    }
  })
}

test "the list of lots follows the choice of nights too" with test_tabs {
  play(() => {
    tab = small_hours_at_cedar().ann.open_tab("/lots")
    expect chosen_nights(tab) == ["All nights"]
    for (choice, figure, headline) in [
      ("Weeknights", "0 of 1 weeknight", "Often full from 1 AM"),
      ("Weekends", "2 of 2 weekend nights", "Usually has space at every hour reported"),
      ("All nights", "2 of 3 nights", "Usually has space at every hour reported"),
    ] {
      tab.click(choice)
      expect tab.texts(css(".headline")) == ["No reports yet", "No reports yet", headline]
      expect tab.count(css("[aria-label='1 AM: Space on {figure}']")) == 1
      expect tab.texts(css(".latest")) == ["1 AM: Had space, says an attendant"]
    }
  })
}

test "the grid keeps an hour that was only reported on the other kind of night" with test_tabs {
  play(() => {
    road = three_lots()
    report(road.pat, road.cedar, :full, "02-27 14:10")
    tab = road.ann.open_tab("/lots/{road.cedar}")
    tab.click("Weeknights")
    expect tab.is_visible("No reports yet")
    expect tab.name_of(css(".night .full")) == "Sat, Feb 27, 2 PM: Full, says an attendant"
  })
}
