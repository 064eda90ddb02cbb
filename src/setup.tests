import test_tabs { BrowserTab, css }
import server/scenarios
import ./account { signed_in }
import ./helpers/roads { Road, append_lot, four_lots }
import ./main { play }

with scenarios

// The lots and the drives between them, from the top of the screen down.
fn route_on(tab: BrowserTab) -> Text { tab.texts(css(".route h2, .route .minutes")).join(", ") }

test "an operator lists the first lots of an empty highway" with test_tabs {
  play(() => {
    tab = signed_in("admin").open_tab("/setup")
    tab.click("Add a lot")
    tab.type("Name", "Ash")
    tab.click("Add")
    expect tab.is_visible("Choose the lot's time zone.")
    tab.type("Time zone", "centr")
    tab.click("Central (America/Chicago)")
    tab.click("Add")

    tab.click("Add a lot")
    expect tab.value("Time zone") == "Central (America/Chicago)"
    tab.type("Name", "Birch")
    tab.type("Driving minutes from Ash", "0")
    tab.click("Add")
    expect tab.is_visible("Enter from 1 to 1,440 minutes.")
    tab.type("Driving minutes from Ash", "75")
    tab.click("Add")
    expect route_on(tab) == "Ash, 1 h 15 min, Birch"
  })
}

test "a lot goes between two others or before the first, and the other drives stay" with test_tabs {
  play(() => {
    tab = four_lots().admin.open_tab("/setup")
    tab.click("Add a lot before Cedar")
    tab.type("Name", "Box")
    tab.type("Driving minutes from Birch", "50")
    tab.type("Driving minutes to Cedar", "7")
    tab.click("Add")
    tab.click("Add a lot before Ash")
    tab.type("Name", "Acorn")
    tab.type("Driving minutes to Ash", "40")
    tab.click("Add")
    expect route_on(tab)
      == "Acorn, 40 min, Ash, 40 min, Birch, 50 min, Box, 7 min, Cedar, 1 h, Dune"
  })
}

test "two lots can't share a name" {
  play(() => {
    road = four_lots()
    expect append_lot(road.admin, "birch ", 5) fails e
      and e.message.contains("Another lot has that name")

    renaming =
      Edit.of(LotDetails { name: "Ash", zone: "UTC" }, LotDetails { name: "DUNE", zone: "UTC" })
    expect road.admin.send(Server.setup.edit_lot(road.ash, renaming)) fails e
      and e.message.contains("Another lot has that name")
  })
}

test "a new lot is from 1 to 1,440 minutes from each of its neighbors" {
  play(() => {
    road = four_lots()
    (gap, elm) =
      (Gap { previous_id: road.ash, next_id: road.birch }, LotDetails { name: "Elm", zone: "UTC" })
    for bad in [none, some(0), some(1441), some(Int.max_value())] {
      expect road.admin.send(Server.setup.add_lot(gap, elm, bad, 5)) fails e and e.kind is :invalid
      expect road.admin.send(Server.setup.add_lot(gap, elm, 5, bad)) fails e and e.kind is :invalid
    }

    _ = road.admin.send(Server.setup.add_lot(gap, elm, 1440, 1))
    expect road.admin.send(Server.highway.lots()).map(lot => lot.marker)
      == [0, 1440, 1441, 1491, 1551]
  })
}

test "a lot isn't added where another operator has just added one" with test_tabs {
  play(() => {
    road = four_lots()
    tab = road.admin.open_tab("/setup")
    tab.click("Add a lot")
    tab.type("Name", "Fir")
    tab.type("Driving minutes from Dune", "20")
    _ = append_lot(road.admin, "Elm", 30)
    tab.click("Add")
    expect tab.is_visible("Someone has just changed the lots here. Close this and look again.")
    expect road.admin.send(Server.highway.lots()).size == 5
  })
}

test "changing one drive leaves the others as they were" with test_tabs {
  play(() => {
    tab = four_lots().admin.open_tab("/setup")
    tab.click("Change the drive to Birch")
    tab.type("Driving minutes", "-5")
    tab.click("Save")
    expect tab.has_text(css("dialog"), "Enter from 1 to 1,440 minutes.")
    tab.type("Driving minutes", "90")
    tab.click("Save")
    expect route_on(tab) == "Ash, 1 h 30 min, Birch, 50 min, Cedar, 1 h, Dune"
  })
}

test "removing a lot joins the drives on each side of it" with test_tabs {
  play(() => {
    tab = four_lots().admin.open_tab("/setup")
    tab.click("Remove Cedar")
    tab.click("Remove")
    expect route_on(tab) == "Ash, 40 min, Birch, 1 h 50 min, Dune"
  })
}

test "an operator names the highway, and renames and closes a lot" with test_tabs {
  play(() => {
    tab = four_lots().admin.open_tab("/setup")
    tab.click("Edit the highway")
    tab.type("Name", "I-35")
    tab.type("From the first lot to the last is", "Southbound")
    tab.click("Save")
    expect tab.is_visible("I-35")
    expect tab.is_visible("Southbound, in the order that a driver passes the lots")

    tab.click("Edit Birch")
    tab.type("Name", "Beech")
    tab.click("Closed for now, so never suggest it")
    tab.click("Save")
    expect route_on(tab) == "Ash, 40 min, Beech, 50 min, Cedar, 1 h, Dune"
    expect tab.texts(css(".lot .badge")) == ["Closed"]
  })
}

test "a screen that's out of date can't undo another operator's work" {
  play(() => {
    Road { admin, ash, birch, cedar, .. } = four_lots()
    as_it_was = LotDetails { name: "Birch", zone: "UTC" }
    _ = admin.send(Server.setup.edit_drive(ash, birch, Edit.of(40, 45)))
    _ = admin.send(Server.setup.edit_lot(birch, Edit.of(as_it_was, LotDetails {
      ..as_it_was,
      name: "Beech",
    })))

    expect admin.send(Server.setup.edit_drive(ash, birch, Edit.of(40, 30))) fails e
      and e.code == "changed_elsewhere"
    expect admin.send(Server.setup.edit_lot(birch, Edit.of(as_it_was, LotDetails {
      ..as_it_was,
      note: "Exit 9",
    }))) fails e and e.code == "changed_elsewhere"

    expect admin.send(Server.setup.remove_lot(Seen.of(NamedLot {
      id: birch,
      name: "Birch",
    }))) fails e and e.code == "changed_elsewhere"

    expect admin.send(Server.setup.edit_drive(ash, cedar, Edit.of(95, 10))) fails e
      and e.message.contains("just changed the lots")
  })
}

test "the familiar time zones are offered at once, and any other by a search" {
  play(() => {
    admin = signed_in("admin")
    expect admin.send(Server.zones.matching("")).size == 5
    expect admin.send(Server.zones.matching("buenos aires"))[0].name
      == "America/Argentina/Buenos_Aires"
  })
}
