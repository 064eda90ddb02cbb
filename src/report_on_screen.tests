// Which lot a report is for, through the page.
import test_tabs { css }
import server/scenarios { wait }
import ./account { joined }
import ./attendants
import ./helpers/roads { attendant, four_lots }
import ./highway
import ./main { play }
import ./people { invited }
import ./reports

with scenarios

test "a driver picks a lot, reports it, and can undo that" with test_tabs {
  play(() => {
    road = four_lots()
    tab = joined("ann").open_tab("/report")
    expect tab.is_disabled("Lot is full")
    tab.type("Lot", "Birch")
    tab.click("Lot is full")
    expect tab.is_visible("Thanks. Birch was full in the 9 AM hour.")
    tab.click("Undo")
    expect road.admin.send(Server.reports.send(road.birch, :space, none)).verdict.sighting is :space
  })
}

test "an attendant starts at their own lot, and a driver hears when they're outranked"
    with test_tabs {
  play(() => {
    road = four_lots()
    booth = attendant(road, "pat", road.cedar).open_tab("/report")
    expect booth.has_text(css("main"), "You're an attendant here")
    booth.click("Lot is full")

    cab = joined("ann").open_tab("/report?lot={road.cedar}")
    expect not cab.has_text(css("main"), "You're an attendant here")
    cab.click("Has space")
    expect cab.has_text(
      css(".toast"),
      "Cedar had space in the 9 AM hour. An attendant said otherwise",
    )
  })
}

test "a second post doesn't move an attendant's open screen to the other lot" with test_tabs {
  play(() => {
    (road, (pat, pat_id)) = (four_lots(), invited("pat"))
    road.admin.send(Server.attendants.post(road.cedar, pat_id))
    booth = pat.open_tab("/report")
    road.admin.send(Server.attendants.post(road.ash, pat_id))
    wait(5s)
    expect booth.value("Lot") != road.ash
  })
}

type FewLots = Int where 0 <= it < 3

// A step posts Pat at a lot or takes them off it, or else Pat picks it.
data PostStep { lot: FewLots, is_picked: Bool }

test "a report goes to the lot that was picked, or else to its sender's only post" (
  steps: [PostStep; 5],
) with test_tabs {
  set_time_limit(2m)
  play(() => {
    (road, (pat, pat_id)) = (four_lots(), invited("pat"))
    lots = road.admin.send(Server.highway.lots())
    booth = pat.open_tab("/report")
    var posts = Set<Text>(), picked: Text? = none
    for step in steps {
      lot = lots[step.lot]
      if step.is_picked {
        if booth.value("Lot") == lot.id { continue }
        booth.type("Lot", lot.name)
        picked = lot.id
      } else if posts.has(lot.id) {
        road.admin.send(Server.attendants.take_off(lot.id, pat_id))
        _ = posts.swap_remove(lot.id)
      } else {
        road.admin.send(Server.attendants.post(lot.id, pat_id))
        posts.add(lot.id)
      }

      wait(2s)
      only_post = lots.first_where(it => posts.size == 1 and posts.has(it.id))?.id
      expected = picked else only_post else ""
      expect booth.value("Lot") == expected
      expect booth.is_disabled("Lot is full") == expected.is_empty()
    }
  })
}
