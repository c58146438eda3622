// A finger on the board, on a screen that has a keyboard too.
import test_tabs { BrowserTab, css, open_blank_tab }
import ./driver { card, counts, loops_listed }

with test_tabs

const screens = [(768, 1024), (820, 1180), (360, 740)]

fn open_on_touch_screen(size: (Int, Int)) -> BrowserTab {
  tab = open_blank_tab()
  tab.add_touch_screen()
  tab.resize(size.0, size.1)
  tab.visit("/")
  tab
}

test "Delete takes the factor that was tapped" {
  set_time_limit(5m)
  tab = open_on_touch_screen(each(screens))
  tab.tap(card("Fatigue"))
  expect tab.count(css(".focus-frame")) == 0
  tab.press("delete")
  expect counts(tab) == (8, 9) and loops_listed(tab) == ["Catching up", "More hands"]
}
