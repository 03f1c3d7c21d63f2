// No claim says that the controls pass the rules the right row, round and stretch. So this drives
// the page at random, and reads it back against a model that uses none of the rules.
import test_tabs { BrowserTab, css, open_tab }
import ./key/signs { Sign }
import ./rules/thresholds { Limit }
import ./helpers {
  choose, give_jar_result, observe, pick_row, pick_stretch, switch_to_feet, take_sample,
}
import ./random_steps { take_random_steps }

with test_tabs

type Jar = empty | filled | read

type Step =
  | smell
  | withdraw
  | fill_jar
  | read_old_jar
  | turn
  | undo
  | split_head
  | split_tail
  | join

// A stretch, in whole meters.
data Part { from: Int, to: Int, smell: Sign? = none, jar: Jar = :empty }

data Model { name: Text, open: List<Part>, ended: List<List<Part>> = [] }

fn Part.label(self) -> Text { "{@from}–{@to} m" }

fn Part.is_blank(self) -> Bool { @smell is none and @jar == :empty }

fn Part.filed_text(self) -> Text {
  var clues = List<Text>()
  if @smell is some(sign) { clues.push("Smell: {sign.label}") }
  if @jar == :read { clues.push("Sealed jar: Sour") }
  clues.join(" · ")
}

// Takes the step on the page and in the model. Returns false if it doesn't apply just now.
fn take_step(tab: BrowserTab, edit model: Model, step: Step, at: Int, smell: Sign) -> Bool {
  part = copy model.open[at]
  pick_row(tab, model.name)
  pick_stretch(tab, part.label())
  match step {
    :smell => {
      observe(tab, [smell])
      model.open[at].smell = smell
    }
    :withdraw => {
      if part.smell is none { return false }
      tab.click("Withdraw Smell")
      model.open[at].smell = none
    }
    :fill_jar => {
      if part.jar != :empty { return false }
      take_sample(tab, :jar_smell)
      model.open[at].jar = :filled
    }
    :read_old_jar => return read_oldest_jar(tab, edit model)
    :turn => {
      helpers.turn(tab)
      model.ended.push(model.open)
      model.open = model.open.map(other => Part { from: other.from, to: other.to })
    }
    :undo => {
      if not model.open.all(other => other.is_blank()) { return false }
      model.open = model.ended.pop() else return false
      helpers.undo_turn(tab)
    }
    :split_head | :split_tail => {
      if part.to - part.from < 2 { return false }
      cut = (part.from + part.to) / 2
      helpers.split(
        tab,
        cut: "{cut}",
        was_observed_beyond: step == :split_tail and not part.is_blank(),
      )

      blank = Part { from: part.from, to: part.to }
      (head, tail) = if step == :split_head { (part, blank) } else { (blank, part) }
      model.open[at] = Part { ..head, to: cut }
      model.open.insert(at + 1, Part { ..tail, from: cut })
    }
    :join => {
      if at == 0 { return false }
      tab.click("Join at {part.from} m")

      head = copy model.open[at - 1]
      if not head.is_blank() and not part.is_blank() { return false }
      kept = if part.is_blank() { head } else { part }
      model.open[at - 1] = Part { ..kept, from: head.from, to: part.to }
      _ = model.open.remove(at)
    }
  }

  true
}

fn read_oldest_jar(tab: BrowserTab, edit model: Model) -> Bool {
  for edit round in model.ended {
    for edit part in round {
      if part.jar != :filled { continue }
      tab.click(css(".halves + .old-jar button"))
      give_jar_result(tab, "Sour")
      part.jar = :read
      return true
    }
  }

  false
}

fn read_back(tab: BrowserTab, model: Model) {
  pick_row(tab, model.name)
  expect tab.texts(css(".stretch")) == model.open.map(part => part.label())
  for part in model.open {
    pick_stretch(tab, part.label())
    expect tab.texts(css("[data-question=smell] .status-text")) == [part.smell?.label else "—"]
    expect tab.is_visible("Discard Sealed jar") == (part.jar == :filled)
  }

  filed = model.ended.reversed().flat_map(round => round)
  expect tab.texts(css(".filed strong")).map(line => "{line.cut_text(" · ").0}")
    == filed.map(part => part.label())
  expect tab.texts(css(".filed small")) == filed.map(part => part.filed_text())
  expect tab.count(css(".old-jar")) == filed.count(part => part.jar == :filled)
  expect tab.is_visible("Undo the last turn")
    == (not model.ended.is_empty() and model.open.all(part => part.is_blank()))
}

test "whatever two tabs do to two rows, each answer stays on its row, round and stretch" {
  set_time_limit(300s)
  seed = each(1, 2, 3)
  tabs = [open_tab("/"), open_tab("/")]
  tabs[0].store(:unsent, "yard", `{"windrows":[]}`)
  var models = List<Model>()
  for name in ["North", "South"] {
    helpers.add_row(tabs[0], name, "4")
    models.push(Model { name, open: [Part { from: 0, to: 4 }] })
  }

  take_random_steps(Step.all, seed, times: 2, favor: 3, (acting, step, edit rng) => {
    smell = [Sign.earthy, :ammonia, :vinegar][rng.below(3)]
    edit model = models[rng.below(2)]
    at = rng.below(model.open.size)
    if not take_step(tabs[acting], edit model, step, at, smell) { return false }

    read_back(tabs[1 - acting], model)
    true
  })

  tabs[0].reload()
  for model in models { read_back(tabs[0], model) }
}

// Every field of the form, each with a value that the sample yard doesn't have.
fn new_values(form: Str) -> List<(Text, Text)> {
  if form == "Edit" { return [("Name", "North"), ("What's in it", "Straw")] }
  Limit.all.map(
    limit => (
      "{limit.gauge.question().title} {limit.band.label.lower_ascii()}",
      "{limit.usual + 0.1}",
    )
  )
}

test "if two tabs have one form open and change different fields, every change is kept" {
  set_time_limit(120s)
  form = each("Thresholds", "Edit")
  tabs = [open_tab("/"), open_tab("/")]
  for tab in tabs { tab.click(form) }
  for index, (field, text) in new_values(form) { tabs[index % 2].type(field, text) }

  first = each(0, 1)
  tabs[first].click("Save")
  tabs[1 - first].click("Save")
  tabs[0].click(form)
  for (field, text) in new_values(form) { expect tabs[0].value(field) == text }
}

test "a form saves the same, whether another tab changes the units while it's open or afterward" {
  set_time_limit(120s)
  (form, field, button) = each(
    ("Thresholds", "Height tall", "Save"),
    ("Add a row", "Length (m)", "Save"),
    ("Split", "Cut at (m)", "Split it"),
  )

  var outcomes = List<List<Text>>()
  for is_overtaken in [false, true] {
    tab = open_tab("/", browser: "{is_overtaken}")
    other = open_tab("/", browser: "{is_overtaken}")
    tab.click(form)
    if tab.is_visible("Name") { tab.type("Name", "North") }
    tab.type(field, "3")
    if not is_overtaken { tab.click(button) }

    switch_to_feet(other)
    if is_overtaken { tab.click(button) }

    choose(tab, :height)
    outcomes.push(tab.texts(css(".stretch, .bands small")))
  }

  expect outcomes[0] == outcomes[1] and outcomes[0][0].ends_with("ft")
}
