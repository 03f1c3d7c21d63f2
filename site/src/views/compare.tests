import test_tabs { css, open_tab }
import ../helpers { pick_row, prompt }

with test_tabs

test "a comparison opens on the two closest suspects, and leads to a question" {
  tab = open_tab("/")
  pick_row(tab, "Row 2")
  tab.click("Compare")
  expect tab.texts(css("thead th"))
    == ["Observation", "Excess nitrogen", "Overheating", "You found"]
  expect tab.texts(css(".rival small")) == ["6 points", "6 points"]
  expect tab.texts(css("td:nth-child(2) .seen")) == ["Ammonia +3", "Too hot +1"]
  expect tab.texts(css("td:nth-child(3) .seen")) == ["Ammonia +1", "Too hot +3"]

  // Seepage says the same of both.
  expect not tab.is_visible("Observe Seepage")
  tab.click("Observe Texture")
  expect prompt(tab) == "What is the handful made of?" and tab.count(css("dialog")) == 0
}

test "any two suspects can be compared, even a dismissed one" {
  tab = open_tab("/")
  tab.click("Earthy")
  tab.click("Compare")
  tab.type("First suspect", "Waterlogged")
  tab.type("Second suspect", "Too dry")
  expect tab.texts(css(".rival small")) == ["Dismissed by Smell: Earthy", "0 points"]
  expect tab.is_visible("Observe Seepage")
  expect tab.texts(css("tr:first-child td:nth-child(3) .answer"))
    == ["Hardly any +1", "✕ Rotten eggs", "✕ Vinegar"]
  expect tab.texts(css("tr:first-child td:nth-child(2) .answer")) == ["Rotten eggs +1", "✕ Earthy"]

  tab.type("Second suspect", "Waterlogged")
  expect tab.is_visible("Pick two different suspects.")
}
