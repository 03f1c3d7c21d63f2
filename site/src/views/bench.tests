import test_tabs { BrowserTab, css, open_tab }
import ../helpers { add_row, keyed, observe, pick_row, pick_stretch, prompt }

with test_tabs

fn is_in_sight(tab: BrowserTab, part: Str) -> Bool {
  box = tab.bounding_box(css(part))
  box.x >= 0.0 and box.x + box.width <= 390.0 and box.y >= -1.0 and box.y + box.height <= 800.0
}

fn scroll_to_top(tab: BrowserTab, part: Str) {
  tab.hover(css(part))
  tab.scroll_by(css(part), 0.0, tab.bounding_box(css(part)).y)
}

test "on a phone, the key names its row beside the question, and a reload keeps that row" {
  set_time_limit(120s)
  name = each("North", "W".repeat(40))
  tab = open_tab("/")
  tab.resize(390, 800)
  add_row(tab, name, "30")
  scroll_to_top(tab, "#keying")
  tab.reload()
  expect tab.texts(css(".row-head h2")) == [name]
  expect keyed(tab) == "{name}, 0–30 m" and prompt(tab) == "What does it smell of?"
  expect is_in_sight(tab, ".whereabouts") and is_in_sight(tab, "#keying h2")
  expect not tab.overflows_horizontally(css("html, .whereabouts"))

  // The name stays in sight for as long as an answer can be pressed.
  scroll_to_top(tab, ".choices")
  expect is_in_sight(tab, ".whereabouts")

  tab.click("Burnt")
  expect tab.texts(css(".bay:has(.lamp.fire) :is(strong, .bay-order)")) == [name, "Do not turn it"]
  expect tab.texts(css(".bay-verdict"))[0] == "Not keyed yet"
}

test "each tab keeps its own row and stretch, until that row is removed" {
  set_time_limit(120s)
  tab = open_tab("/")
  other = open_tab("/")
  pick_row(tab, "Row 3")
  pick_stretch(tab, "25–60 m")
  pick_row(other, "Row 5")
  for reloaded in [tab, other] { reloaded.reload() }
  expect tab.texts(css(".stretch[aria-pressed=true]")) == ["25–60 m"]
  expect keyed(tab) == "Row 3, 25–60 m" and keyed(other) == "Row 5, 0–35 m"

  observe(tab, [:falls_apart])
  expect other.texts(css("[data-question=squeeze] .status-text")) == ["Damp sponge"]
  for (name, span, squeeze) in [
    ("Row 1", "0–40 m", "—"), ("Row 3", "25–60 m", "Falls apart"), ("Row 3", "0–25 m", "—"),
  ] {
    pick_row(other, name)
    pick_stretch(other, span)
    expect other.texts(css("[data-question=squeeze] .status-text")) == [squeeze]
  }

  for label in ["Edit", "Remove", "Remove it"] { other.click(label) }
  expect keyed(tab) == "Row 1, 0–40 m"
  tab.reload()
  expect keyed(tab) == "Row 1, 0–40 m"
}
