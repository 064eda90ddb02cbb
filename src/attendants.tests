import calls { Seen }
import test_tabs { css }
import server/scenarios
import ./helpers/roads { Road, four_lots }
import ./main { play }
import ./people { invited }
import ./setup { NamedLot }

with scenarios

// The names of each lot's attendants.
fn roster(road: Road) -> List<Text> {
  road.admin.send(Server.setup.lots()).map(lot => lot.attendants.map(it => it.name).join(" "))
}

test "an operator posts an attendant at one lot, and takes them off again" with test_tabs {
  play(() => {
    (road, _) = (four_lots(), invited("pat"))
    tab = road.admin.open_tab("/setup")
    tab.type("Attendants at Birch", "pa")
    tab.click("pat (pat@example.com)")
    expect roster(road) == ["", "pat", "", ""]
    expect tab.count(css(".chip")) == 1
    tab.click(css(".chip-remove"))
    expect roster(road) == ["", "", "", ""]
  })
}

test "an attendant is told of their own posts, and nobody else's" {
  play(() => {
    (road, (pat, pat_id), (kim, kim_id)) = (four_lots(), invited("pat"), invited("kim"))
    road.admin.send(Server.attendants.post(road.birch, pat_id))
    road.admin.send(Server.attendants.post(road.cedar, kim_id))
    expect pat.send(Server.attendants.my_lots()) == [road.birch]
    expect kim.send(Server.attendants.my_lots()) == [road.cedar]
  })
}

test "a driver can't make themselves an attendant" {
  play(() => {
    (road, (pat, pat_id)) = (four_lots(), invited("pat"))
    expect pat.send(Server.attendants.post(road.ash, pat_id)) fails e and e.kind is :forbidden
  })
}

test "a post ends with its lot, or with its holder's invitation" {
  play(() => {
    road = four_lots()
    road.admin.send(Server.people.invite("kim", "kim@example.com", :driver))
    kim = road.admin.send(Server.people.list()).first_where(it => it.is_invited) else never
    for lot_id in [road.ash, road.birch] { road.admin.send(Server.attendants.post(lot_id, kim.id)) }

    road.admin.send(Server.setup.remove_lot(Seen.of(NamedLot { id: road.ash, name: "Ash" })))
    expect roster(road) == ["kim", "", ""]
    road.admin.send(Server.people.withdraw(kim.id))
    expect roster(road) == ["", "", ""]
    expect road.admin.send(Server.attendants.post(road.birch, kim.id)) fails e
      and e.message == "That person no longer has an account."
  })
}
