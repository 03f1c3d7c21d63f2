import test_tabs { BrowserTab, css, open_tab }
import ../key/signs { Sign }
import ../helpers { add_row, keyed, observe, pick_row, pick_stretch, prompt, remove_row, split }
import ../random_steps { take_random_steps }

with test_tabs

fn is_in_sight(tab: BrowserTab, part: Str) -> Bool {
  box = tab.bounding_box(css(part))
  box.x >= 0.0 and box.x + box.width <= 390.0 and box.y >= -1.0 and box.y + box.height <= 800.0
}

fn scroll_to_top(tab: BrowserTab, part: Str) {
  tab.hover(css(part))
  tab.scroll_by(css(part), 0.0, tab.bounding_box(css(part)).y)
}

test "on a phone, the key names its row beside the question, and a reload keeps that row" {
  set_time_limit(120s)
  name = each("North", "W".repeat(40))
  tab = open_tab("/")
  tab.resize(390, 800)
  add_row(tab, name, "30")
  scroll_to_top(tab, "#keying")
  tab.reload()
  expect tab.texts(css(".row-head h2")) == [name]
  expect keyed(tab) == "{name}, 0–30 m" and prompt(tab) == "What does it smell of?"
  expect is_in_sight(tab, ".whereabouts") and is_in_sight(tab, "#keying h2")
  expect not tab.overflows_horizontally(css("html, .whereabouts"))

  // The name stays in sight for as long as an answer can be pressed.
  scroll_to_top(tab, ".choices")
  expect is_in_sight(tab, ".whereabouts")

  tab.click("Burnt")
  expect tab.texts(css(".bay:has(.lamp.fire) :is(strong, .bay-order)")) == [name, "Do not turn it"]
  expect tab.texts(css(".bay-verdict"))[0] == "Not keyed yet"
}

test "each tab keeps its own row and stretch, until that row is removed" {
  set_time_limit(120s)
  tab = open_tab("/")
  other = open_tab("/")
  pick_row(tab, "Row 3")
  pick_stretch(tab, "25–60 m")
  pick_row(other, "Row 5")
  for reloaded in [tab, other] { reloaded.reload() }
  expect tab.texts(css(".stretch[aria-pressed=true]")) == ["25–60 m"]
  expect keyed(tab) == "Row 3, 25–60 m" and keyed(other) == "Row 5, 0–35 m"

  observe(tab, [:falls_apart])
  expect other.texts(css("[data-question=squeeze] .status-text")) == ["Damp sponge"]
  for (name, span, squeeze) in [
    ("Row 1", "0–40 m", "—"), ("Row 3", "25–60 m", "Falls apart"), ("Row 3", "0–25 m", "—"),
  ] {
    pick_row(other, name)
    pick_stretch(other, span)
    expect other.texts(css("[data-question=squeeze] .status-text")) == [squeeze]
  }

  remove_row(other)
  expect keyed(tab) == "Row 1, 0–40 m"
  tab.reload()
  expect keyed(tab) == "Row 1, 0–40 m"
}

test "a row and a stretch can be picked when nothing can be saved" {
  tab = open_tab("/")
  tab.set_storage_full(true)
  pick_row(tab, "Row 3")
  pick_stretch(tab, "25–60 m")
  expect keyed(tab) == "Row 3, 25–60 m"
}

type Step = pick_row | pick_stretch | answer | add | remove | split | join | rename | reload | leave

// A stretch, in whole meters.
data Part { from: Int, to: Int, is_answered: Bool = false }

data Heap { number: Int, name: Text, parts: List<Part> }

// What a tab last picked: a row, and a place along it.
data Picked { number: Int, meters: Int = 0 }

fn Part.label(self) -> Text { "{@from}–{@to} m" }

// The positions of the row and the stretch that a tab should be on.
fn Picked.among(self, heaps: [Heap]) -> (Int, Int) {
  row = heaps.find_where(heap => heap.number == @number) else return (0, 0)
  (row, heaps[row].parts.count(part => part.to <= @meters))
}

// Takes the step on the page and in the model. `draw` is a new number each time, and settles what
// the step leaves open. Returns false if it doesn't apply just now.
fn take_step(
  tab: BrowserTab,
  edit heaps: List<Heap>,
  edit picked: Picked,
  step: Step,
  draw: Int,
) -> Bool {
  (row, at) = picked.among(heaps)
  (heap, part) = (copy heaps[row], copy heaps[row].parts[at])
  match step {
    :pick_row => {
      chosen = heaps[draw % heaps.size]
      pick_row(tab, chosen.name)
      if chosen.number != heap.number { picked = Picked { number: chosen.number } }
    }
    :pick_stretch => {
      if heap.parts.size == 1 { return false }
      chosen = heap.parts[(at + 1) % heap.parts.size]
      pick_stretch(tab, chosen.label())
      picked = Picked { number: heap.number, meters: chosen.from }
    }
    :answer => {
      if part.is_answered { tab.click("Withdraw Smell") } else { observe(tab, [Sign.vinegar]) }
      heaps[row].parts[at].is_answered = not part.is_answered
    }
    :add => {
      add_row(tab, "New {draw}.", "64")
      heaps.push(Heap { number: draw, name: "New {draw}.", parts: [Part { from: 0, to: 64 }] })
      picked = Picked { number: draw }
    }
    :remove => {
      if heaps.size == 1 { return false }
      remove_row(tab)
      _ = heaps.remove(row)
    }
    :split => {
      if part.to - part.from < 2 { return false }
      cut = (part.from + part.to) / 2
      split(tab, cut: "{cut}")
      heaps[row].parts[at].to = cut
      heaps[row].parts.insert(at + 1, Part { from: cut, to: part.to })
    }
    :join => {
      if at == 0 or heap.parts[at - 1].is_answered { return false }
      tab.click("Join at {part.from} m")
      heaps[row].parts[at].from = heap.parts[at - 1].from
      _ = heaps[row].parts.remove(at - 1)
    }
    :rename => {
      tab.click("Edit")
      tab.type("Name", "Renamed {draw}.")
      tab.click("Save")
      heaps[row].name = "Renamed {draw}."
    }
    :reload => tab.reload()
    :leave => tab.visit("/")
  }

  true
}

test "whatever two tabs do, each stays on what it picked, names that, and files its answers there" {
  set_time_limit(300s)
  seed = each(1, 2, 3)
  tabs = [open_tab("/"), open_tab("/")]
  tabs[0].store(:unsent, "yard", `{"windrows":[]}`)
  var heaps = List<Heap>()
  for number, name in ["North", "South"] {
    add_row(tabs[0], name, "64")
    split(tabs[0])
    heaps.push(Heap { number, name, parts: [Part { from: 0, to: 32 }, Part { from: 32, to: 64 }] })
  }

  var picks = [Picked { number: 1 }, Picked { number: 0 }], draw = heaps.size
  take_random_steps(Step.all, seed, times: 3, favor: 2, (acting, step, edit rng) => {
    draw += 1 + rng.below(5)
    if not take_step(tabs[acting], edit heaps, edit picks[acting], step, draw) { return false }

    for index, tab in tabs {
      (row, at) = picks[index].among(heaps)
      expect tab.texts(css(".row-head h2")) == [heaps[row].name]
      expect tab.texts(css(".stretch[aria-pressed=true]")) == [heaps[row].parts[at].label()]
      expect keyed(tab) == "{heaps[row].name}, {heaps[row].parts[at].label()}"
      expect tab.texts(css(".bay-verdict")).map(found => found != "Not keyed yet")
        == heaps.flat_map(heap => heap.parts.map(part => part.is_answered))
    }

    true
  })
}
