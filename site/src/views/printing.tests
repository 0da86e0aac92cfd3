// The Finalists tab on paper. A test has the print styles, but isn't split into sheets.
import test_tabs { BrowserTab, css, open_tab }
import ./steps { enter, is_within, open_with_three_finalists }

with test_tabs

fn print_on_letter(tab: BrowserTab) {
  tab.resize(816, 1056)
  tab.set_printing(true)
}

// Paper doesn't scroll, so a part is cut off if it's outside any box that's round it.
fn count_printed(tab: BrowserTab, selector: Str) -> Int {
  if tab.texts(css(selector)).is_empty() { return 0 }
  around =
    tab.bounding_boxes(css("body :has({selector}):is(.app, main, .panel, .screen, .data-table)"))
  tab.bounding_boxes(css(selector)).count(part => around.all(box => is_within(part, box)))
}

test "three finalists are printed with the needs, their rows and their plans" {
  set_time_limit(120s)
  tab = open_with_three_finalists()
  print_on_letter(tab)
  expect tab.is_visible("Needs: 5.00 ac, 400 ft, up to 2 owners")
  expect count_printed(tab, "tbody tr") == 3 and count_printed(tab, "article") == 3
}

test "all 33 sites are printed, and so are those that are set aside" {
  set_time_limit(180s)
  tab = open_with_three_finalists()
  tab.click("Map")
  for place in 1..=9 {
    tab.click(css("li:nth-child({place}) > .place"))
    for row in 1..=tab.count(css(".choice")) {
      star = css(".choice:nth-child({row}) .star")
      if tab.attribute(star, "aria-pressed") == "false" { tab.click(star) }
    }

    tab.click("All locations")
  }

  tab.click("Finalists (33)")
  print_on_letter(tab)
  expect count_printed(tab, "tbody tr") == 33 and count_printed(tab, "article") == 33

  tab.set_printing(false)
  tab.resize(1280, 800)
  enter(tab, "Usable acres", "5.50")
  print_on_letter(tab)
  plans = count_printed(tab, "article")
  expect count_printed(tab, "tbody tr") == plans and count_printed(tab, ".list li") == 33 - plans
  expect tab.texts(css(".list :is(.finalist-letter, .reason)"))[..2]
    == ["C", "It's 0.08 ac too small."]
}
