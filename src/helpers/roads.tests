// The highways that scenes are played on, and the people there.
import calls
import server/scenarios { TestClient }
import ../account { joined, signed_in }
import ../attendants
import ../highway
import ../people { invited }
import ../setup { Gap, LotDetails }
import ../state { PlaceName }
import ./clock { central, set_central_clock }
import ./reporting { report }

// The admin, and the ids of the lots. `dune` is empty on a road that ends at Cedar.
pub data Road { admin: TestClient, ash: Text, birch: Text, cedar: Text, dune: Text = "" }

// Ash, 40 minutes, Birch, 50 minutes, Cedar, 60 minutes, Dune. They're all in one zone.
pub fn four_lots(zone: Str = "UTC") -> Road {
  admin = signed_in("admin")
  ash = append_lot(admin, "Ash", 1, zone)
  birch = append_lot(admin, "Birch", 40, zone)
  cedar = append_lot(admin, "Cedar", 50, zone)
  Road { admin, ash, birch, cedar, dune: append_lot(admin, "Dune", 60, zone) }
}

// Four lots on Central time, then Pat, who attends Cedar alone, and Ann, who is a driver.
pub fn central_road() -> (Road, TestClient, TestClient) {
  road = four_lots(central)
  pat = attendant(road, "pat", road.cedar)
  (road, pat, joined("ann"))
}

// Leaving Ash at 8 PM, a driver reaches Birch at 8:40, Cedar at 9:30 and Dune at 10:30. At those
// hours Birch had space on 1 night of 1, Cedar on 2 of 3, and Dune on 1 of 2. At 8 PM Cedar was
// full, and Dune had space at 9 PM, so the wrong hour gives another answer. The admin enters those
// nights, with a driver's rank, and Ann is a driver.
pub fn reported_road() -> (Road, TestClient) {
  (road, ann) = (four_lots(), joined("ann"))
  report(road.admin, road.birch, :space, "02-25 20:10")
  report(road.admin, road.cedar, :full, "02-25 20:10")
  report(road.admin, road.cedar, :space, "02-25 21:10")
  report(road.admin, road.cedar, :space, "02-26 21:10")
  report(road.admin, road.cedar, :full, "02-27 21:10")
  report(road.admin, road.dune, :space, "02-25 21:10")
  report(road.admin, road.dune, :space, "02-25 22:10")
  report(road.admin, road.dune, :full, "02-26 22:10")
  (road, ann)
}

// Ash, 60 minutes, Birch, 60 minutes, Cedar. Ash and Birch are on Central time. After the road
// come Pat, who attends all three, and Ann, who is a driver.
pub fn three_lots(cedar_zone: Str = central) -> (Road, TestClient, TestClient) {
  (admin, (pat, pat_id)) = (signed_in("admin"), invited("pat"))
  ash = append_lot(admin, "Ash", 1, central)
  birch = append_lot(admin, "Birch", 60, central)
  cedar = append_lot(admin, "Cedar", 60, cedar_zone)
  for lot_id in [ash, birch, cedar] { admin.send(Server.attendants.post(lot_id, pat_id)) }
  (Road { admin, ash, birch, cedar }, pat, joined("ann"))
}

// The same, at 7 AM Central on Monday, March 1.
pub fn on_monday_morning(cedar_zone: Str = central) -> (Road, TestClient, TestClient) {
  cast = three_lots(cedar_zone: cedar_zone)
  set_central_clock("03-01 07:00")
  cast
}

pub fn append_lot(operator: TestClient, name: PlaceName, minutes: Int, zone: Str = "UTC") -> Text {
  gap = Gap { previous_id: operator.send(Server.highway.lots()).last()?.id, next_id: none }
  operator.send(Server.setup.add_lot(gap, LotDetails { name, zone }, minutes, none))
}

pub fn attendant(road: Road, name: Str, lot_id: Str) -> TestClient {
  (client, id) = invited(name)
  road.admin.send(Server.attendants.post(lot_id, id))
  client
}

pub fn close_lot(road: Road, id: Str, name: PlaceName, zone: Str = "UTC") {
  open = LotDetails { name, zone }
  _ = road.admin.send(Server.setup.edit_lot(id, calls.Edit.of(open, LotDetails {
    ..open,
    is_closed: true,
  })))
}
