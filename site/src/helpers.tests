import test_tabs { BrowserTab, css }

pub fn answer(tab: BrowserTab, labels: [Str]) {
  for label in labels { tab.click(label) }
}

pub fn measure(tab: BrowserTab, figure: Str) {
  tab.type("Reading", figure)
  tab.press("enter")
}

// The question that's being asked, or else the key's conclusion.
pub fn prompt(tab: BrowserTab) -> Text { tab.texts(css("#keying h2"))[0] }

pub fn pick_row(tab: BrowserTab, name: Str) { tab.click(css(".bay", showing: name)) }
