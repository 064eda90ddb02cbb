// A trip with a break, through the page.
import test_tabs { BrowserTab, css }
import server/scenarios { becomes_true }
import ./helpers/clock { monday }
import ./helpers/planning {
  after_field, cedars_chances, length_field, open_plan, signs, suggested, type_break,
}
import ./helpers/reporting { in_february }
import ./helpers/roads { three_lots }
import ./main { play }

with scenarios

const length_prompt = "Enter a break of 1 to 600 minutes."
const after_prompt = "Enter 1 to 1,440 minutes of driving before the break."

// With no break, Ann reaches Birch at 8:30 PM and Cedar at 9:30, which fills at 10. Her link is one
// from before there were breaks.
fn racing_to_cedar() -> BrowserTab {
  (road, pat, ann) = three_lots()
  in_february(pat, road.birch, :space, "20:10", [22, 23, 24])
  in_february(pat, road.cedar, :space, "21:10", [22, 23, 24])
  in_february(pat, road.cedar, :full, "22:10", [22, 23, 24])
  open_plan(ann, road.ash, "19:30", 120, entered: monday)
}

test "a lot beyond the break is shown and judged at the later time" with test_tabs {
  play(() => {
    tab = racing_to_cedar()
    expect signs(tab) == "Cedar, 9:30 PM, 2 h, 0 min, Birch, 8:30 PM, 1 h, 1 h"
    type_break(tab, "30", "120")
    expect signs(tab) == "Cedar, 9:30 PM, 2 h, 0 min, Birch, 8:30 PM, 1 h, 1 h"
    type_break(tab, "29", "60")
    expect signs(tab) == "Cedar, 9:59 PM, 2 h, 0 min, Birch, 8:30 PM, 1 h, 1 h"
    type_break(tab, "30", "60")
    expect signs(tab) == "Birch, 8:30 PM, 1 h, 1 h"
    expect tab.texts(css(".stop .time, .chances strong"))
      == ["8:30 PM", "Usually has space", "10:00 PM", "Usually full"]
    type_break(tab, "30", "59")
    expect suggested(tab) == []
    expect tab.texts(css(".stop .time, .chances strong"))
      == ["9:00 PM", "No reports", "10:00 PM", "Usually full"]
  })
}

test "the road ahead has the break in its place, if it begins before the minutes run out"
    with test_tabs {
  play(() => {
    tab = racing_to_cedar()
    for (minutes, length, after, road) in [
      ("120", "30", "59", "30 min break, Birch, Cedar"),
      ("120", "30", "60", "Birch, 30 min break, Cedar"),
      ("120", "600", "119", "Birch, 10 h break, Cedar"),
      ("120", "30", "120", "Birch, Cedar"),
      ("121", "30", "120", "Birch, Cedar, 30 min break"),
      ("90", "30", "89", "Birch, 30 min break, Your 1 h 30 min runs out, Cedar"),
      ("90", "30", "90", "Birch, Your 1 h 30 min runs out, Cedar"),
    ] {
      tab.type("Driving minutes left", minutes)
      type_break(tab, length, after)
      expect tab.texts(css(".road a, .break strong, .limit .place")).join(", ") == road
    }
  })
}

test "a break that runs past noon on Friday, by the lot's clock, makes it a weekend night"
    with test_tabs {
  play(() => {
    (road, pat, ann) = three_lots(cedar_zone: "America/Denver")
    in_february(pat, road.cedar, :space, "11:10", [24])
    in_february(pat, road.cedar, :space, "12:10", [22, 23])
    in_february(pat, road.cedar, :full, "12:10", [26])
    tab = open_plan(ann, road.ash, "10:45", 150, entered: "03-05 10:00")
    expect signs(tab) == "Cedar, 11:45 AM MST, 2 h, 30 min"
    expect tab.texts(css(".target .like")) == ["Space on 1 of 1 weeknight"]

    type_break(tab, "30", "60")
    expect suggested(tab) == [] and tab.texts(css(".stop .time")) == ["11:45 AM", "12:15 PM MST"]
    expect cedars_chances(tab)
      == "Usually full on weekend nights | Space on 2 of 3 nights | Space on 0 of 1 weekend night"
  })
}

test "while a break is unfinished, the screen says what to enter and suggests nothing"
    with test_tabs {
  play(() => {
    tab = racing_to_cedar()
    for (length, after, prompts) in [
      ("0", "60", [length_prompt, ""]),
      ("601", "60", [length_prompt, ""]),
      ("", "60", [length_prompt, ""]),
      ("half an hour", "60", [length_prompt, ""]),
      ("1.5", "60", [length_prompt, ""]),
      ("30", "0", ["", after_prompt]),
      ("30", "1441", ["", after_prompt]),
      ("30", "", ["", after_prompt]),
      ("-1", "99999999999999999999", [length_prompt, after_prompt]),
    ] {
      type_break(tab, "600", "1440")
      expect suggested(tab) == ["Cedar", "Birch"] and tab.texts(css(".trip small")) == ["", ""]
      type_break(tab, length, after)
      for _ in 0..2 {
        expect tab.texts(css(".trip small")) == prompts.map(it => Text(it))
          and tab.count(css(".sign, .road")) == 0
        tab.reload()
      }
    }
  })
}

test "a break lasts through a reload and another screen, until it's taken off" with test_tabs {
  play(() => {
    tab = racing_to_cedar()
    expect not tab.is_visible(length_field) and not tab.is_visible(after_field)
    type_break(tab, "30", "60")
    tab.reload()
    expect [tab.value(length_field), tab.value(after_field)] + suggested(tab)
      == ["30", "60", "Birch"]
    tab.click("Lots")
    tab.click("Plan")
    expect [tab.value(length_field), tab.value(after_field)] + suggested(tab)
      == ["30", "60", "Birch"]

    tab.click("Remove the break")
    expect suggested(tab) == ["Cedar", "Birch"]
    tab.reload()
    expect suggested(tab) == ["Cedar", "Birch"] and not tab.is_visible(length_field)
    tab.click("Add a break")
    expect tab.texts(css(".trip small")) == [length_prompt, after_prompt]
  })
}

test "an unfinished break is kept on a blank plan, whose prompts then come in order"
    with test_tabs {
  play(() => {
    tab = three_lots().2.open_tab("/")
    tab.click("Add a break")
    tab.type(length_field, "601")
    tab.click("Lots")
    tab.reload()
    tab.click("Plan")
    expect tab.value(length_field) == "601"
    expect tab.texts(css(".trip small")) == [length_prompt, after_prompt]
    expect tab.texts(css(".answer h2")) == ["Choose your starting lot"]
    tab.type("Starting lot", "Ash")
    expect tab.texts(css(".answer h2")) == ["Finish entering your break, or remove it"]
    tab.click("Remove the break")
    expect tab.texts(css(".answer h2")) == ["Now enter your driving minutes"]
  })
}

test "with no signal, the plan without a break isn't passed off as the one with it" with test_tabs {
  play(() => {
    tab = racing_to_cedar()
    tab.set_network(:offline)
    type_break(tab, "30", "60")
    expect tab.texts(css(".answer[aria-busy=true] .updating")) == ["Working out this trip…"]
    tab.set_network(:ok)
    expect becomes_true(10s, () => suggested(tab) == ["Birch"])
  })
}

test "once a break is taken off, the target's name is in view on a phone" with test_tabs {
  play(() => {
    address = racing_to_cedar().address()
    tab = test_tabs.open_blank_tab(browser: "ann")
    tab.add_touch_screen()
    tab.resize(390, 844)
    tab.visit(address)
    type_break(tab, "30", "60")
    tab.click("Remove the break")
    tab.scroll_by(css("html"), 0.0, -10_000.0)
    (name, nav) = (tab.bounding_box(css(".target h2")), tab.bounding_box(css("header nav")))
    expect tab.bounding_box(css("h1")).y > 0.0 and name.y + name.height <= nav.y
  })
}
