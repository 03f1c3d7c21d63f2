// Jars that were filled before a turn, and are read after it.
import test_tabs { css, open_tab, wait }
import ../key/questions { Question }
import ../helpers {
  lose_old_jar, observe, pick_row, read_old_jar, standing, take_sample, turn, turn_at,
  withdraw_old_result,
}

with test_tabs

test "a jar from before the turn is read into its own round" {
  tab = open_tab("/")
  take_sample(tab, :jar_smell)
  turn(tab)
  read_old_jar(tab, "Putrid")
  withdraw_old_result(tab, :jar_smell)
  read_old_jar(tab, "Putrid")
  tab.click("Reread sealed jar")
  expect tab.texts(css("dialog [aria-pressed=true] strong")) == ["Putrid"]
  tab.click("Sour")
  expect tab.texts(css(".filed > *")) == ["0–40 m · Leading: Soured", "Sealed jar: Sour"]
  expect standing(tab).size == 21 and not tab.is_visible("Read it")
}

test "a jar that's waiting names the time that was given, and is read into that round" {
  tab = open_tab("/")
  take_sample(tab, :jar_smell)
  wait(23h)
  turn_at(tab, "2027-03-01T14:00")
  expect tab.has_text(css(".old-jar"), "before the turn of Mar 1, 2027, 2:00 PM.")
  read_old_jar(tab, "Ammonia")
  expect tab.texts(css(".filed strong")) == ["0–40 m · Leading: Excess nitrogen"]
  expect tab.texts(css(".bay-verdict"))[0] == "Not keyed yet"
}

test "an old jar that's been lost can be written off" {
  tab = open_tab("/")
  pick_row(tab, "Row 4")
  lose_old_jar(tab)
  expect not tab.is_visible("Read it") and not tab.has_text(css(".filed"), "Sealed jar")
}

test "a jar's filed result outlasts a look at Reread" {
  tab = open_tab("/")
  pick_row(tab, "Row 4")
  read_old_jar(tab, "Sour")
  tab.click("Reread sealed jar")
  tab.reload()
  pick_row(tab, "Row 4")
  expect tab.has_text(css(".filed"), "Sealed jar: Sour")
}

test "no one press among the earlier turns changes the saved yard" {
  set_time_limit(120s)
  tab = open_tab("/")
  for jar in [Question.jar_smell, :jar_heat] { take_sample(tab, jar) }

  observe(tab, [:ammonia, :jar_ammonia])
  turn(tab)
  saved = tab.stored(:unsent, "yard") else panic("the yard has been saved")
  buttons = ":is(.history, .old-jar) button"
  labels = tab.texts(css(buttons))
  expect labels.size >= 4
  for label in labels {
    tab.click(css(buttons, text: label))
    tab.press("escape")
    expect tab.stored(:unsent, "yard") == saved
  }
}
