import test_tabs { css, open_tab, wait }
import ./driver { loop_row, outcomes }

with test_tabs

test "a loop is read out, and the board shows the same story" {
  tab = open_tab("/")
  tab.click(loop_row("Burnout"))
  expect tab.texts(css(".sentence")) == [
    "A rise in Overtime raises Fatigue, after a delay.",
    "A rise in Fatigue lowers Focus.",
    "A fall in Focus lowers Work done.",
    "A fall in Work done raises Backlog.",
    "A rise in Backlog raises Overtime.",
  ]
  expect tab.is_visible(
    "So a rise in Overtime comes back as a further rise. The loop feeds on itself."
  )
  expect tab.is_visible("It has 2 opposite arrows. That's even, so it's reinforcing.")
  expect outcomes(tab) == "Overtime ↑ Backlog ↑ Work done ↓ Fatigue ↑ Focus ↓"
  expect tab.count(css(".band.tone-reinforcing")) == 5 and tab.count(css(".arrow.dim")) == 8
  expect tab.texts(css(".factor.dim .name")) == ["Mistakes", "Resignations", "Team size", "Hiring"]

  tab.click(loop_row("Burnout"))
  expect tab.count(css(".sentence, .band, .dim")) == 0
}

test "a loop can be read from any of its factors, with a rise or a fall" {
  tab = open_tab("/")
  tab.click(loop_row("Catching up"))
  tab.type("Start at", "Backlog")
  tab.type("First change", "a fall")
  expect tab.texts(css(".sentence, .conclusion")) == [
    "A fall in Backlog lowers Overtime.",
    "A fall in Overtime lowers Work done.",
    "A fall in Work done raises Backlog.",
    "So a fall in Backlog comes back as a rise. The loop pushes back.",
  ]
  expect tab.texts(css(`.factor[aria-label="Backlog"] .mark`)) == ["↓", "↑"]
  expect tab.count(css(".band.tone-balancing")) == 3

  tab.click(loop_row("Rework"))
  expect tab.texts(css(".sentence"))[0] == "A rise in Overtime raises Fatigue, after a delay."
}

test "playing a loop lights an arrow at a time, and lingers on a delay" {
  tab = open_tab("/")
  tab.click(loop_row("Rework"))
  tab.click("Play")
  wait(3s)
  expect outcomes(tab) == "Fatigue ↑"
  wait(2s)
  expect tab.texts(css("[aria-current=step] .sentence")) == ["A rise in Fatigue raises Mistakes."]
  expect tab.count(css(".band")) == 2
  wait(6s)
  expect tab.count(css(".band")) == 4 and tab.is_visible("Play")
}

test "opening another loop stops the playing" {
  tab = open_tab("/")
  tab.click(loop_row("Exodus"))
  tab.click("Play")
  wait(13s)
  expect tab.is_visible("Stop")
  tab.click(loop_row("Catching up"))
  wait(2s)
  expect tab.is_visible("Play") and tab.count(css(".band")) == 3
}

test "leaving the loops stops the playing" {
  tab = open_tab("/")
  tab.click(loop_row("Exodus"))
  for button in ["Play", "Routes", "Loops"] { tab.click(button) }
  expect tab.is_visible("Play")
}
