import test_tabs { BrowserTab, css, open_tab, role }
import ../helpers { measure, prompt }

with test_tabs

fn skip_to_core(tab: BrowserTab) {
  while prompt(tab) != "How hot is the core?" { tab.click("Skip") }
}

test "an answer moves the key on, says what it did, and can be taken back" {
  tab = open_tab("/")
  expect prompt(tab) == "What does it smell of?"
  tab.click("Ammonia")
  expect prompt(tab) != "What does it smell of?"
  expect tab.texts(css(".receipt")) == ["“Smell: Ammonia” dismissed 4 suspects."]
  tab.click("Take it back")
  expect prompt(tab) == "What does it smell of?"
}

test "a double click answers one question" {
  tab = open_tab("/")
  tab.double_click("Skip")
  other = open_tab("/", browser: "other")
  other.click("Skip")
  expect prompt(tab) == prompt(other)
}

test "answers outlast a reload, and belong to their own row" {
  tab = open_tab("/")
  tab.click("Vinegar")
  tab.reload()
  expect tab.texts(css(".bay-verdict"))[..2] == ["Leading: Soured", "2 suspects tied"]
}

test "a measurement shows its band as it's typed, and nonsense is refused" {
  tab = open_tab("/")
  skip_to_core(tab)
  expect tab.texts(css(".bands li")) == [
    "Cold under 35 °C",
    "Lukewarm from 35 °C",
    "Working heat from 55 °C",
    "Too hot from 70 °C",
    "Fire risk from 80 °C",
  ]
  for typed in ["", "hot", "401"] {
    measure(tab, typed)
    expect tab.texts(role(:alert))
      == ["Enter a number from -40 to 400 °C, with one decimal at most."]
  }

  tab.type("Reading", "55")
  expect tab.texts(css(".bands [aria-current=true] strong")) == ["Working heat"]
  tab.click("Record")
  expect tab.texts(css("#keying .core-figure")) == ["55 °C"]
  expect tab.value("Reading") == ""
}
