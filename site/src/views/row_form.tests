import test_tabs { css, open_tab, role }
import ../helpers { add_row, pick_row, remove_row }

with test_tabs

test "a new row is picked, and ready to key" {
  tab = open_tab("/")
  add_row(tab, " North ", "22.5")
  expect tab.texts(css(".row-head h2")) == ["North"] and tab.texts(css(".stretch")) == ["0–22.5 m"]
  tab.click("Vinegar")
  expect tab.texts(css(".bay-verdict")).last() == "Leading: Soured"
}

test "a row needs a name of its own, and a length" {
  tab = open_tab("/")
  for (name, length, problem) in [
    (" ", "9", "Give the row"), ("row 2", "9", "Another row"), ("North", "0", "Enter a length"),
  ] {
    add_row(tab, name, length)
    expect tab.has_text(role(:alert), problem)
    tab.click("Cancel")
  }

  expect tab.count(css(".bay")) == 5
}

test "editing a row keeps its answers" {
  tab = open_tab("/")
  pick_row(tab, "Row 2")
  tab.click("Edit")
  tab.type("What's in it", "Stable litter")
  tab.click("Save")
  expect tab.texts(css(".about")) == ["Stable litter"] and tab.is_visible("Withdraw Smell")
}

test "rows are removed only after asking, and an empty yard says what to do" {
  tab = open_tab("/")
  for label in ["Edit", "Remove", "Keep it", "Cancel"] { tab.click(label) }
  for left in reverse 1..=5 {
    expect tab.count(css(".bay")) == left
    remove_row(tab)
  }

  tab.reload()
  expect tab.is_visible("The yard is empty. Add a row to start keying.")
}

test "removing a row leaves the others, even if another tab has replaced it meanwhile" {
  tab = open_tab("/")
  other = open_tab("/")
  pick_row(tab, "Row 5")
  for label in ["Edit", "Remove"] { tab.click(label) }
  if each(false, true) {
    pick_row(other, "Row 5")
    remove_row(other)
  }

  add_row(other, "North", "20")
  tab.click("Remove it")
  expect tab.texts(css(".bay strong")) == ["Row 1", "Row 2", "Row 3", "Row 4", "North"]
}
