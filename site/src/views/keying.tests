import test_tabs { BrowserTab, css, open_tab, role }
import ../key/questions { Question }
import ../helpers {
  choose, key_a_sound_row, measure, observe, pick_stretch, prompt, record, skip_the_rest,
  skip_to_core, split, take_sample, walk_past,
}

with test_tabs

test "an answer moves the key on, says what it did, and can be taken back" {
  tab = open_tab("/")
  expect prompt(tab) == "What does it smell of?"
  tab.click("Ammonia")
  expect prompt(tab) != "What does it smell of?"
  expect tab.texts(css(".receipt")) == ["“Smell: Ammonia” dismissed 5 suspects."]
  tab.click("Withdraw it")
  expect prompt(tab) == "What does it smell of?"
}

test "a double click moves on by one question" {
  set_time_limit(120s)
  tab = open_tab("/")
  label = each("Skip", "Ammonia")
  tab.double_click(label)
  other = open_tab("/", browser: "other")
  other.click(label)
  expect prompt(tab) == prompt(other)
}

test "answers outlast a reload, and belong to their own row" {
  tab = open_tab("/")
  tab.click("Vinegar")
  tab.reload()
  expect tab.texts(css(".bay-verdict"))[..2] == ["Leading: Soured", "2 suspects tied"]
}

test "a measurement shows its band as it's typed, and nonsense is refused" {
  tab = open_tab("/")
  skip_to_core(tab)
  expect tab.is_focused("Reading") and tab.attribute(css(".spot"), "cy") == "-41"
  expect tab.texts(css(".bands li")) == [
    "Cold under 35 °C",
    "Lukewarm from 35 °C",
    "Working heat from 55 °C",
    "Too hot from 70 °C",
    "Fire risk from 80 °C",
  ]
  for typed in ["", "hot", "401"] {
    measure(tab, typed)
    expect tab.texts(role(:alert))
      == ["Enter a number from -40 to 400 °C, with one decimal at most."]
  }

  tab.type("Reading", "55")
  expect tab.texts(css(".bands [aria-current=true] strong")) == ["Working heat"]
  tab.click("Record")
  expect tab.texts(css("#keying .core-figure")) == ["55 °C"]
  expect tab.value("Reading") == ""
}

test "a question says whether turning loses it, and its receipt counts only its own work" {
  tab = open_tab("/")
  expect tab.texts(css("#keying .caption")) == ["Walk past · Lost on turning"]
  tab.click("Ammonia")
  choose(tab, :weather)
  expect tab.texts(css("#keying .caption")) == ["Yard book · Outlasts a turn"]
  tab.click("Mild")
  expect tab.texts(css(".receipt")) == ["“Weather: Mild” dismissed 1 suspect."]
}

test "a double click takes one sample, and not the next jar's too" {
  set_time_limit(120s)
  tab = open_tab("/")

  // At a tablet's width, both jars have their button in the same place.
  tab.resize(800, 800)
  while not tab.is_visible("I've taken the sample") { tab.click("Skip") }
  tab.double_click("I've taken the sample")
  expect tab.is_visible("Discard Reheat jars") and not tab.is_visible("Discard Sealed jar")
}

test "a key that bounces collects one clue, whichever question comes next" {
  set_time_limit(120s)
  tab = open_tab("/")
  for _ in Question.all {
    asked = prompt(tab)
    if tab.is_visible("Reading") {
      tab.type("Reading", "5")
    } else {
      tab.focus(css("#keying :is(.choice:first-child, .primary)"))
    }

    tab.press("enter")
    tab.press("enter")
    eraser = css("[data-question] .icon[aria-label]")
    expect tab.count(eraser) == 1

    tab.click(eraser)
    expect prompt(tab) == asked
    tab.click("Skip")
  }

  expect not tab.is_visible("Skip")
}

test "a sign of fire in one stretch stops the questions in the next, until it's withdrawn" {
  set_time_limit(120s)
  tab = open_tab("/")
  split(tab)
  observe(tab, [:smoke])
  pick_stretch(tab, "20–40 m")
  walk_past(tab)
  for span in ["20–40 m", "0–20 m"] {
    pick_stretch(tab, span)
    expect not tab.is_visible("Skip") and tab.count(css(".loose-ends")) == 0
    expect tab.texts(css(".keep-out"))
      == ["This row shows signs of fire, so the key asks nothing anywhere in it. Keep off it."]
  }

  tab.click("Finding")
  expect tab.has_text(css("dialog"), "Follow the yard's fire plan, and call the fire service.")
  tab.click("Close")

  tab.click("Withdraw Vapor")
  pick_stretch(tab, "20–40 m")
  expect prompt(tab) is "How does a handful squeeze?" | "What is the handful made of?"
  expect not tab.texts(css(".status-text")).has("Skipped") and tab.count(css(".keep-out")) == 0
}

test "where smoldering is suspected, the key goes on with what needs no reaching or digging" {
  set_time_limit(120s)
  tab = open_tab("/")
  split(tab)
  key_a_sound_row(tab)
  record(tab, [(:core, "72")])
  observe(tab, [:streams])
  expect prompt(tab) == "Leading: Smoldering" and tab.count(css(".loose-ends")) == 0
  expect tab.texts(css("#keying .remedy h3")) == ["Remedy Do not turn it"]

  pick_stretch(tab, "20–40 m")
  walk_past(tab)
  expect prompt(tab) is "How hot is the core?" | "How hot is the edge?" | "How tall is the row?"
  expect tab.texts(css(".keep-out")) == [
    "Smoldering is suspected in this row. Until the warning lifts, the key won't ask you to reach or dig into it, or to take a sample.",
  ]
  expect tab.has_text(css(".readout"), "1 at 0–20 m, 10 at 20–40 m")
}

test "a warning bars the same clues from the key's questions, its offers and Compare" {
  set_time_limit(120s)
  tab = open_tab("/")
  split(tab)

  // The first half is burning, is suspected of smoldering, or is only overheating.
  (core, oxygen, barred) = each(
    ("80", "12", Question.all[..]),
    ("78", "19", [Question.squeeze, :texture, :acidity, :inside, :base, :jar_smell, :jar_heat][..]),
    ("78", "12", Question.all[..0]),
  )
  observe(tab, [:earthy, :vent_steam])
  record(tab, [(:core, core), (:oxygen, oxygen)])

  // The second is blank, so every clue is telling.
  pick_stretch(tab, "20–40 m")
  allowed =
    Question.all.filter(question => not barred.has(question)).map(question => "{question.title}")
  skip_the_rest(tab)
  expect tab.texts(css(".status-text")).count(status => status == "Skipped") == allowed.size
  expect tab.texts(css(".loose-ends button")) == allowed

  tab.click("Compare")
  differences = tab.texts(css("tbody tr > :first-child"))
  expect differences.has("Squeeze") and differences.has("Inside") and differences.has("Oxygen")
  for title in differences {
    expect tab.is_visible("Observe {title}") == allowed.has(title)
  }
}

test "the notebook takes a barred answer, but doesn't say how to get it" {
  tab = open_tab("/")
  choose(tab, :squeeze)
  expect tab.has_text(css("#keying"), "reach in to the elbow")

  observe(tab, [:smoke])
  choose(tab, :squeeze)
  expect not tab.has_text(css("#keying"), "reach in to the elbow")
  expect tab.has_text(css("#keying"), "Don't go to the row for this.")
    and tab.count(css(".spot")) == 0
  tab.click("Streams")
  expect tab.is_visible("Withdraw Squeeze") and prompt(tab) == "Signs of fire"
}

test "a jar that's already filled can be read under a warning" {
  tab = open_tab("/")
  take_sample(tab, :jar_heat)
  observe(tab, [:smoke])
  expect tab.texts(css(".loose-ends :is(h3, button)")) == ["Jars to read", "Reheat jars"]

  tab.click("Compare")
  expect not tab.is_visible("Observe Sealed jar")
  tab.click("Observe Reheat jars")
  tab.click("All three")
  expect tab.is_visible("Withdraw Reheat jars")
}
