import test_tabs { css, open_tab }

test "a new visitor sees the overtime example, with its signs and delays" with test_tabs {
  tab = open_tab("/")
  expect tab.texts(css(".factor .name")).join(", ")
    == "Overtime, Backlog, Work done, Fatigue, Mistakes, Focus, Resignations, Team size, Hiring"
  expect tab.texts(css(".arrow .sign")).join("") == "++−+++−++−+++"
  expect tab.count(css(".arrow .delay")) == 3
  expect tab.count(css(`.arrow[aria-label$="after a delay."] .delay`)) == 3
}
