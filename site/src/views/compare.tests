import test_tabs { css, open_tab }
import ../helpers { pick_row, prompt }

with test_tabs

test "a comparison opens on the two closest suspects, and leads to a question" {
  tab = open_tab("/")
  pick_row(tab, "Row 2")
  tab.click("Compare")
  expect tab.texts(css("thead th"))
    == ["Observation", "Favors Excess nitrogen", "Favors Overheating", "You found"]
  expect tab.texts(css(".rival small")) == ["6 points", "6 points"]
  expect tab.texts(css("td:nth-child(2) .seen")) == ["Ammonia"]
  expect tab.texts(css("td:nth-child(3) .seen")) == ["Too hot"]

  // Seepage says the same of both.
  expect not tab.is_visible("Observe Seepage")
  tab.click("Observe Texture")
  expect prompt(tab) == "What is the handful made of?" and tab.count(css("dialog")) == 0
}

test "any two suspects can be compared, even a dismissed one" {
  tab = open_tab("/")
  tab.click("Earthy")
  tab.click("Compare")
  tab.type("First suspect", "Waterlogged")
  tab.type("Second suspect", "Too dry")
  expect tab.texts(css(".rival small")) == ["Dismissed by Smell: Earthy", "0 points"]
  expect tab.is_visible("Observe Seepage")
  expect tab.texts(css("tr:first-child td:nth-child(3) .answer")) == ["Earthy", "Hardly any"]
  expect tab.texts(css("tr:first-child td:nth-child(3) .decisive")) == ["Earthy"]

  tab.type("Second suspect", "Waterlogged")
  expect tab.is_visible("Pick two different suspects.")
}
