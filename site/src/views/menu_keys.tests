// The keys that are used in a menu belong to that menu.
import test_tabs { css, open_tab, role, wait }
import ../state/commands
import ./driver { card, counts, loops_listed, press_letters, saved_diagram }

with test_tabs

test "Backspace and Delete in Save or New delete nothing, and work again once it's closed" {
  tab = open_tab("/")
  for target in [card("Fatigue"), each("Save", "New")] { tab.click(target) }
  press_letters(tab, "pi")
  for key in ["backspace", "delete"] { tab.press(key) }
  expect counts(tab) == (9, 13) and tab.is_disabled("Undo")
  tab.press("escape")
  tab.click(card("Focus"))
  tab.press("delete")
  expect counts(tab) == (8, 11) and loops_listed(tab).size == 4
}

// This finds the menus on the page and the shortcuts in Help's list, so it covers new ones too.
test "no shortcut does anything in any menu, however that was opened" {
  set_time_limit(5m)
  tab = open_tab("/")

  // This leaves something to undo, something to redo, and a factor to delete.
  tab.click(card("Fatigue"))
  for key in ["up", "up", "ctrl+z"] { tab.press(key) }
  before = saved_diagram(tab)
  keys = commands.listed.map(it => it.keys.replace("mod", "ctrl")).filter(it => it != "escape")
    + ["backspace", "ctrl+y", "up", "down", "left", "right"]
  menus = tab.texts(css("[aria-haspopup]"))
  expect menus.size >= 3
  opener = each("click", "enter", "down")
  for menu in menus {
    wait(1s)
    if opener == "click" { tab.click(menu) } else { tab.press_in(menu, opener) }
    for key in keys {
      tab.press(key)
      expect tab.is_visible(role(:menu)) and saved_diagram(tab) == before
    }

    // Escape closes just the menu, and leaves the selection.
    tab.press("escape")
    expect tab.count(role(:menu)) == 0 and tab.value("Name") == "Fatigue"
    expect tab.is_visible("5 feedback loops")
  }

  tab.press("delete")
  expect tab.count(card("Fatigue")) == 0
}
