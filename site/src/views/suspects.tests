import test_tabs { css, open_tab }
import ../helpers { pick_row, standing, tile_note }

with test_tabs

test "an answer brightens some suspects, and dismisses others in its own name" {
  tab = open_tab("/")
  tab.click("Ammonia")
  expect tab.texts(css(".suspects h2")) == ["16 of 21 suspects standing"]
  expect tab.texts(css(".dismissed strong"))
    == ["Low nitrogen", "Soured", "Working well", "Cooling down", "Simply mature"]
  expect tab.texts(css(".dismissed small")).all(note => note == "✕ Smell: Ammonia")
  expect tile_note(tab, :excess_nitrogen) == "3 points" and tile_note(tab, :alkaline) == "1 point"

  for (name, light) in [
    ("excess_nitrogen", "0.55"), ("alkaline", "0.25"), ("dry", "0.1"), ("mature", "0"),
  ] {
    expect tab.attribute(css("[data-suspect={name}] .light"), "style") == "opacity: {light};"
  }
}

test "skipping every question dismisses nobody" {
  tab = open_tab("/")
  for _ in 0..19 { tab.click("Skip") }
  expect not tab.is_visible("Skip") and standing(tab).size == 21
}

test "a suspect returns when the last answer against it is withdrawn" {
  tab = open_tab("/")
  pick_row(tab, "Row 2")
  expect tile_note(tab, :waterlogged) == "✕ Core: 72 °C, too hot, and 1 more"
  tab.click(css("[data-suspect=waterlogged]"))
  expect tab.texts(css(".objections span")) == ["Core: 72 °C, too hot", "Edge: 58 °C, hot"]

  tab.click(css("dialog [aria-label='Withdraw Core']"))
  expect tab.texts(css("dialog .badge")) == ["Dismissed"]
  tab.click(css("dialog [aria-label='Withdraw Edge']"))
  expect tab.texts(css("dialog .badge")) == ["Standing"]
  tab.click("Close")
  expect standing(tab).has("Waterlogged")
}

test "a suspect's page adds up its points, and gives its remedy and its signs" {
  tab = open_tab("/")
  pick_row(tab, "Row 2")
  tab.click(css("[data-suspect=excess_nitrogen]"))
  expect tab.texts(css(".support small"))
    == ["Telltale, +3", "Typical, +1", "Typical, +1", "Typical, +1"]
  expect tab.has_text(css("dialog .remedy"), "Blend in leaves, straw or sawdust")
  tab.click("How the key knows it")
  expect tab.texts(css("[data-fit=telltale] p"))
    == ["Smell: Ammonia", "Recipe: Mostly greens", "Sealed jar: Ammonia"]
}

test "the board's last line is full, and no tile is too narrow for its words" {
  set_time_limit(120s)
  tab = open_tab("/")
  pick_row(tab, "Row 5")
  for width in [320, 360, 1300] {
    tab.resize(width, 800)
    board = tab.bounding_box(css(".board"))
    last = tab.bounding_box(css(".board li:last-child"))
    expect (board.x + board.width - last.x - last.width).abs() < 1.0
    for suspect in Suspect.all {
      expect not tab.overflows_horizontally(css("[data-suspect={suspect.name}]"))
    }
  }
}
