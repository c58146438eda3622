// The keys that are used in a menu belong to that menu.
import test_tabs { open_tab }
import ./driver { card, counts, loops_listed, press_letters }

with test_tabs

test "Backspace and Delete in Save or New delete nothing, and work again once it's closed" {
  tab = open_tab("/")
  for target in [card("Fatigue"), each("Save", "New")] { tab.click(target) }
  press_letters(tab, "pi")
  for key in ["backspace", "delete"] { tab.press(key) }
  expect counts(tab) == (9, 13) and tab.is_disabled("Undo")
  tab.press("escape")
  tab.click(card("Focus"))
  tab.press("delete")
  expect counts(tab) == (8, 11) and loops_listed(tab).size == 4
}
