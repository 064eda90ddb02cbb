import test_tabs { BrowserTab, css }
import server/scenarios { TestClient, anonymous, checkpoint }
import ./account { UserName, joined, mailed_code, signed_in }
import ./helpers/reporting { report }
import ./helpers/roads { Road, attendant, four_lots }
import ./main { play }
import ./attendants
import ./people
import ./reset

with scenarios

// Ann is outranked at Birch and outvoted at Ash, and alone at Cedar.
fn disputed_reports(road: Road) -> TestClient {
  (ann, bo, pat) = (joined("ann"), joined("bo"), attendant(road, "pat", road.birch))
  report(ann, road.birch, :space, "02-28 21:05")
  report(pat, road.birch, :full, "02-28 21:30")
  report(ann, road.ash, :space, "03-01 01:15")
  report(bo, road.ash, :full, "03-01 01:45")
  report(ann, road.cedar, :full, "02-28 10:00")
  ann
}

fn column_on(tab: BrowserTab, position: Int) -> List<Text> {
  tab.texts(css("tbody td:nth-child({position})"))
}

test "a driver sees just their own reports and how each stands, and withdraws one" with test_tabs {
  play(() => {
    tab = disputed_reports(four_lots()).open_tab("/report")
    expect column_on(tab, 1) == ["Cedar", "Ash", "Birch"]
    expect column_on(tab, 2) == ["Sat, Feb 27", "Sun, Feb 28", "Sun, Feb 28"]
    expect column_on(tab, 3) == ["10:00 AM", "1:15 AM", "9:05 PM"]
    expect column_on(tab, 4) == ["Full", "Had space outvoted", "Had space outranked"]
    tab.click("Withdraw Ash, Sun, Feb 28, 1:15 AM")
    expect column_on(tab, 1) == ["Cedar", "Birch"]
  })
}

test "an operator finds one person's reports, and removes them" with test_tabs {
  play(() => {
    road = four_lots()
    ann = disputed_reports(road)
    tab = road.admin.open_tab("/review")
    expect column_on(tab, 6) == [
      "ann ann@example.com",
      "bo bo@example.com",
      "ann ann@example.com",
      "pat attendant pat@example.com",
      "ann ann@example.com",
    ]
    tab.type(css("input[type=search]"), "BO")
    test_tabs.wait(1s)
    expect column_on(tab, 2) == ["Ash"]
    tab.click(css("thead input[type=checkbox]"))
    tab.click("Remove selected")
    tab.click("Remove")

    expect road.admin.send(Server.report_log.everyones(Query {})).total == 4
    standings = ann.send(Server.report_log.mine(Query {})).rows.map(row => row.standing)
    expect standings == [:counts, :counts, :outranked]
  })
}

test "the operator's list is filtered by lot and paged, and is no driver's to use" {
  play(() => {
    road = four_lots()
    ann = disputed_reports(road)
    at_birch = Query { page_size: 1 }.with_filter_value("lot", road.birch).with_page(2)
    found = road.admin.send(Server.report_log.everyones(at_birch))
    expect found.total == 2 and found.rows.map(row => "{row.author} {row.lot}") == ["ann Birch"]

    expect ann.send(Server.report_log.everyones(Query {})) fails e and e.kind is :forbidden
    expect ann.send(Server.report_log.remove([found.rows[0].id])) fails e and e.kind is :forbidden
  })
}

// Returns a driver who has that name, and whose address is `user`@example.com.
fn driver_named(admin: TestClient, name: UserName, user: Str) -> TestClient {
  since = checkpoint()
  admin.send(Server.people.invite(name, "{user}@example.com", :driver))
  anonymous().send(Server.reset.set_password(mailed_code(user, since), "a-password"))
  signed_in(user)
}

test "an operator can tell a false reporter from an honest one of the same name" with test_tabs {
  play(() => {
    road = four_lots()
    report(driver_named(road.admin, "Pat", "honest"), road.ash, :full, "02-28 20:10")
    report(driver_named(road.admin, "Pat", "liar"), road.ash, :space, "02-28 21:10")
    tab = road.admin.open_tab("/review")
    expect column_on(tab, 6)[0].contains("liar@example.com")
    expect column_on(tab, 6)[1].contains("honest@example.com")
  })
}

// Each of these is like another name, or like someone's address.
const confusing_names: [UserName] = ["Pat", "pat", "Pat B", "pat@example.com", "xpat@example.com"]
type NameChoice = Int where 0 <= it < 5

test "whatever people call themselves, an operator can single out each one's reports and post" (
  choices: [NameChoice; 3],
) with test_tabs {
  set_time_limit(2m)
  play(() => {
    (road, users) = (four_lots(), ["pat", "xpat", "at"])
    for i, user in users {
      driver = driver_named(road.admin, confusing_names[choices[i]], user)
      report(driver, road.ash, :full, "02-28 21:0{i}")
      road.admin.send(Server.attendants.post(road.birch, people.id_of(road.admin, user)))
    }

    tab = road.admin.open_tab("/setup")
    chips = tab.texts(css(".chip"))
    for i, user in users {
      address: Text = "{user}@example.com"
      tab.visit("/review?search={address}")
      expect column_on(tab, 4) == ["9:0{i} PM"]
      expect column_on(tab, 6)[0].ends_with(" {address}")
      expect chips.count(chip => chip.contains("({address})")) == 1
    }
  })
}
