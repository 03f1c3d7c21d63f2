// What the page tests do to a tab, and read back from it.
import test_tabs { BrowserTab, css }
import ./key/questions { Question }
import ./key/signs { Sign }
import ./key/suspects { Suspect }

// Rows and stretches.

pub fn add_row(tab: BrowserTab, name: Str, length: Str) {
  tab.click("Add a row")
  tab.type("Name", name)
  tab.type("Length (m)", length)
  tab.click("Save")
}

pub fn remove_row(tab: BrowserTab) {
  for label in ["Edit", "Remove", "Remove it"] { tab.click(label) }
}

pub fn pick_row(tab: BrowserTab, name: Str) { tab.click(css(".bay", showing: name)) }

pub fn pick_stretch(tab: BrowserTab, span: Str) { tab.click(css(".stretch", text: span)) }

// With no cut given, it takes the form's own, which is halfway along.
pub fn split(tab: BrowserTab, cut: Str? = none, was_observed_beyond: Bool = false) {
  tab.click("Split")
  if cut is some(meters) { tab.type("Cut at (m)", meters) }
  if was_observed_beyond { tab.type(css("select"), "Beyond the cut") }
  tab.click("Split it")
}

// Answers.

// Picks a question from the notebook.
pub fn choose(tab: BrowserTab, question: Question) {
  tab.click(css("[data-question={question.name}] .entry"))
}

pub fn observe(tab: BrowserTab, signs: [Sign]) {
  for sign in signs {
    choose(tab, sign.question)
    tab.click(sign.label)
  }
}

pub fn measure(tab: BrowserTab, figure: Str) {
  tab.type("Reading", figure)
  tab.press("enter")
}

pub fn record(tab: BrowserTab, figures: [(Question, Str)]) {
  for (question, figure) in figures {
    choose(tab, question)
    measure(tab, figure)
  }
}

pub fn walk_past(tab: BrowserTab) {
  observe(tab, [:earthy, :loose_skin, :no_seepage, :steady_steam, :no_life])
}

pub fn key_a_sound_row(tab: BrowserTab) {
  walk_past(tab)
  observe(tab, [:sponge, :mixed_bits])
  record(tab, [(:core, "55"), (:edge, "35"), (:height, "1.8"), (:age, "7")])
  observe(tab, [:balanced, :mild])
}

pub fn skip_to_core(tab: BrowserTab) {
  while prompt(tab) != "How hot is the core?" { tab.click("Skip") }
}

pub fn skip_the_rest(tab: BrowserTab) {
  while tab.is_visible("Skip") { tab.click("Skip") }
}

// Jars.

pub fn take_sample(tab: BrowserTab, jar: Question) {
  choose(tab, jar)
  tab.click("I've taken the sample")
}

// Answers in the dialog of a jar from before a turn.
pub fn give_jar_result(tab: BrowserTab, result: Str) {
  tab.click(css("dialog .choice[aria-label='{result}']"))
}

// Reads the only jar that's waiting from before a turn.
pub fn read_old_jar(tab: BrowserTab, result: Str) {
  tab.click("Read it")
  give_jar_result(tab, result)
}

pub fn lose_old_jar(tab: BrowserTab) {
  tab.click("Read it")
  tab.click("The sample is lost")
}

pub fn withdraw_old_result(tab: BrowserTab, jar: Question) {
  tab.click("Reread {jar.title.lower_ascii()}")
  tab.click("Withdraw the result")
}

// Turns.

pub const time_field = "When it was turned"

pub fn turn(tab: BrowserTab) {
  tab.click("Record a turn")
  tab.click("It's been turned anyway")
}

// Gives a time in the dialog that's open, and confirms it.
pub fn give_time(tab: BrowserTab, time: Str) {
  tab.type(time_field, time)
  tab.click("It's been turned anyway")
}

pub fn turn_at(tab: BrowserTab, time: Str) {
  tab.click("Record a turn")
  give_time(tab, time)
}

pub fn undo_turn(tab: BrowserTab) {
  tab.click("Undo the last turn")
  tab.click("Undo it")
}

// Thresholds.

pub fn set_threshold(tab: BrowserTab, field: Str, text: Str) {
  tab.click("Thresholds")
  tab.type(field, text)
  tab.click("Save")
}

pub fn switch_to_feet(tab: BrowserTab) { set_threshold(tab, "Units", "Fahrenheit and feet") }

// What the page shows.

// The question that's being asked, or else the key's conclusion.
pub fn prompt(tab: BrowserTab) -> Text { tab.texts(css("#keying h2"))[0] }

// The row and the stretch that the key names.
pub fn keyed(tab: BrowserTab) -> Text { tab.texts(css("#keying .whereabouts > *")).join(", ") }

pub fn standing(tab: BrowserTab) -> List<Text> { tab.texts(css(".tile:not(.dismissed) strong")) }

// What a suspect's tile says under its name.
pub fn tile_note(tab: BrowserTab, suspect: Suspect) -> Text {
  tab.texts(css("[data-suspect={suspect.name}] small"))[0]
}

pub fn lamp_text(tab: BrowserTab) -> Text { tab.texts(css(".readout strong"))[0] }

pub const probe_again = "It was turned under a warning, and its core must be probed again."

pub fn carries_a_warning(tab: BrowserTab) -> Bool {
  tab.count(css(".readout .lamp.carried")) == 1
    and tab.texts(css(".readout :is(strong, small)"))[..2] == ["Do not turn this row", probe_again]
}

pub fn is_amber(tab: BrowserTab) -> Bool { tab.count(css(".readout .lamp.lit")) == 1 }

pub fn earlier_turns(tab: BrowserTab) -> List<Text> { tab.texts(css(".history h3")) }

// The work order's heading, on the card of the row that's picked.
pub fn order_on_card(tab: BrowserTab) -> Text {
  [heading] = tab.texts(css(".bay[aria-pressed=true] .bay-order")) else panic("one row is picked")
  heading
}

// The remedies on a sheet, which is opened by the button with this label.
pub fn remedies(tab: BrowserTab, sheet: Str = "Finding") -> List<Text> {
  tab.click(sheet)
  orders = tab.texts(css("dialog .remedy h3"))
  tab.click("Close")
  orders
}

// The faults that a sheet has remedies for.
pub fn treated(tab: BrowserTab, sheet: Str = "Finding") -> List<Text> {
  tab.click(sheet)
  names = tab.texts(css("dialog .treatment > h3"))
  tab.click("Close")
  names
}
