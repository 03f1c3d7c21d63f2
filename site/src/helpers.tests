import test_tabs { BrowserTab, css }
import ./key/questions { Question }
import ./key/signs { Sign }
import ./key/suspects { Suspect }

// Picks a question from the notebook.
pub fn choose(tab: BrowserTab, question: Question) {
  tab.click(css("[data-question={question.name}] .entry"))
}

pub fn observe(tab: BrowserTab, signs: [Sign]) {
  for sign in signs {
    choose(tab, sign.question)
    tab.click(sign.label)
  }
}

pub fn lamp_text(tab: BrowserTab) -> Text { tab.texts(css(".readout strong"))[0] }

// The remedies on a sheet, which is opened by the button with this label.
pub fn remedies(tab: BrowserTab, sheet: Str = "Finding") -> List<Text> {
  tab.click(sheet)
  orders = tab.texts(css("dialog .remedy h3"))
  tab.click("Close")
  orders
}

// The faults that a sheet has remedies for.
pub fn treated(tab: BrowserTab, sheet: Str = "Finding") -> List<Text> {
  tab.click(sheet)
  names = tab.texts(css("dialog .treatment > h3"))
  tab.click("Close")
  names
}

pub fn measure(tab: BrowserTab, figure: Str) {
  tab.type("Reading", figure)
  tab.press("enter")
}

pub fn record(tab: BrowserTab, figures: [(Question, Str)]) {
  for (question, figure) in figures {
    choose(tab, question)
    measure(tab, figure)
  }
}

pub fn walk_past(tab: BrowserTab) {
  observe(tab, [:earthy, :loose_skin, :no_seepage, :steady_steam, :no_life])
}

pub fn key_a_sound_row(tab: BrowserTab) {
  walk_past(tab)
  observe(tab, [:sponge, :mixed_bits])
  record(tab, [(:core, "55"), (:edge, "35"), (:height, "1.8"), (:age, "7")])
  observe(tab, [:balanced, :mild])
}

// The question that's being asked, or else the key's conclusion.
pub fn prompt(tab: BrowserTab) -> Text { tab.texts(css("#keying h2"))[0] }

// The row and the stretch that the key names.
pub fn keyed(tab: BrowserTab) -> Text { tab.texts(css("#keying .whereabouts > *")).join(", ") }

pub fn pick_row(tab: BrowserTab, name: Str) { tab.click(css(".bay", showing: name)) }

pub fn standing(tab: BrowserTab) -> List<Text> { tab.texts(css(".tile:not(.dismissed) strong")) }

// What a suspect's tile says under its name.
pub fn tile_note(tab: BrowserTab, suspect: Suspect) -> Text {
  tab.texts(css("[data-suspect={suspect.name}] small"))[0]
}

pub fn turn(tab: BrowserTab) {
  tab.click("Record a turn")
  tab.click("It's been turned anyway")
}

pub fn split_in_half(tab: BrowserTab) {
  tab.click("Split")
  tab.click("Split it")
}

pub fn pick_stretch(tab: BrowserTab, span: Str) { tab.click(css(".stretch", text: span)) }

pub fn add_row(tab: BrowserTab, name: Str, length: Str) {
  tab.click("Add a row")
  tab.type("Name", name)
  tab.type("Length (m)", length)
  tab.click("Save")
}
