import test_tabs { BrowserTab, css, open_tab, role }
import ../key/questions { Question }
import ../helpers {
  choose, lamp_text, measure, observe, pick_row, record, set_threshold, switch_to_feet, tile_note,
  turn,
}

with test_tabs

test "a new threshold changes the suspects in an open round" {
  tab = open_tab("/")
  set_threshold(tab, "Core too hot", "75")
  tab.reload()
  pick_row(tab, "Row 2")
  expect tile_note(tab, :overheating) == "✕ Core: 72 °C, working heat"
}

test "an ended round keeps the thresholds of its day" {
  tab = open_tab("/")
  set_threshold(tab, "Core too hot", "75")
  pick_row(tab, "Row 2")
  turn(tab)
  set_threshold(tab, "Core too hot", "65")
  expect tab.has_text(css(".filed"), "Core: 72 °C, working heat")
}

test "thresholds that are out of order or unreadable aren't saved" {
  tab = open_tab("/")
  set_threshold(tab, "Core too hot", "55")
  expect tab.texts(role(:alert)) == ["Core too hot has to be above working heat."]
  tab.type("Core too hot", "")
  tab.type("Units", "Fahrenheit and feet")
  expect tab.has_text(role(:alert), "Core too hot: Enter a number from -40 to 400 °C")
  expect tab.value("Units") == "metric"
  tab.click("Cancel")
  tab.click("Thresholds")
  expect tab.value("Core too hot") == "70"
}

test "a change of units converts what was typed, and the usual figures can be restored" {
  tab = open_tab("/")
  tab.click("Thresholds")
  tab.type("Core too hot", "75")
  tab.type("Units", "Fahrenheit and feet")
  expect tab.value("Core too hot") == "167"
  tab.click("Use the usual figures")
  expect tab.value("Core too hot") == "158"
}

test "a yard can work in Fahrenheit and feet" {
  tab = open_tab("/")
  choose(tab, :core)
  tab.type("Reading", "55")
  switch_to_feet(tab)
  expect tab.value("Reading") == ""
  measure(tab, "131")
  expect tab.texts(css(".status-text:not(.muted)")) == ["131 °F, working heat"]
  expect tab.texts(css(".stretch")) == ["0–131.2 ft"]
}

test "a figure that's shown rounded means what it says" {
  tab = open_tab("/")
  switch_to_feet(tab)
  choose(tab, :height)
  tab.type("Reading", "3.9")
  expect tab.texts(css(".bands [aria-current=true]")) == ["Low under 4 ft"]

  tab.click("Split")
  tab.type("Cut at (ft)", "131.2")
  tab.click("Split it")
  expect tab.has_text(role(:alert), "Enter a distance inside 0–131.2 ft")
}

test "the yard's own fire threshold raises the warning on every screen" {
  (question, field) = each((Question.core, "Core fire risk"), (Question.edge, "Edge fire risk"))
  tab = open_tab("/")
  observe(tab, [:hard_crust])
  turn(tab)
  record(tab, [(question, "75")])
  expect tab.count(css(".lamp.fire")) == 0

  set_threshold(tab, field, "75")
  expect tab.texts(css(".bay:has(.lamp.fire) .bay-verdict")) == ["Signs of fire"]
  expect lamp_text(tab) == "Do not turn this row" and tab.count(css(".readout .lamp.fire")) == 1
  expect tab.texts(css(".stretch:has(.lamp.fire)")) == ["0–40 m"]
  expect tab.count(css(".lamp-head .primary")) == 0

  for (sheet, remedies) in [("Finding", "Remedy Do not turn it"), ("Finding before turn 1", "")] {
    tab.click(sheet)
    expect tab.texts(css(".notice"))[0] == "Do not turn this row. It shows signs of fire."
    expect tab.texts(css("dialog .remedy h3")).join(", ") == remedies
    tab.click("Close")
  }

  tab.click("Record a turn")
  expect tab.has_text(
    css("dialog"),
    "This row shows signs of fire, and turning could set it alight.",
  )
}

test "a second change of thresholds keeps the first, and the question shows both" {
  tab = open_tab("/")
  set_threshold(tab, "Core fire risk", "75")
  set_threshold(tab, "Core lukewarm", "30")
  choose(tab, :core)
  expect tab.texts(css(".bands small"))
    == ["under 30 °C", "from 30 °C", "from 55 °C", "from 70 °C", "from 75 °C"]
  tab.type("Reading", "75")
  expect tab.texts(css(".bands [aria-current=true] strong")) == ["Fire risk"]
}

test "a turn files what another tab answered and set while it was being confirmed" {
  tab = open_tab("/")
  other = open_tab("/")
  tab.click("Record a turn")
  record(other, [(:core, "72")])
  set_threshold(other, "Core too hot", "75")
  tab.click("It's been turned anyway")
  expect other.texts(css(".filed small")) == ["Core: 72 °C, working heat"]
}

test "a form that was left open doesn't put back the fire threshold that another tab lowered" {
  tab = open_tab("/")
  other = open_tab("/")
  tab.click("Thresholds")
  set_threshold(other, "Core fire risk", "71")
  tab.type("Age old", "12")
  tab.click("Save")
  expect other.texts(css(".bay:has(.lamp.fire) strong")) == ["Row 2"]
}

test "thresholds that clash with another tab's aren't saved" {
  tab = open_tab("/")
  other = open_tab("/")
  tab.click("Thresholds")
  set_threshold(other, "Core fire risk", "71")
  tab.type("Core too hot", "75")
  tab.click("Save")
  expect tab.has_text(role(:alert), "Another tab has changed the figures for Core")
  tab.click("Cancel")
  tab.click("Thresholds")
  expect tab.value("Core too hot") == "70" and tab.value("Core fire risk") == "71"
}
