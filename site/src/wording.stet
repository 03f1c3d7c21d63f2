// How the rules' results are put into words.
import ./rules/diagnosis { Verdict }
import ./rules/notes { Notes, Reading }
import ./rules/row { Span }
import ./rules/units { Units }

pub fn headline(verdict: Verdict) -> Text {
  match verdict {
    :unkeyed => "Not keyed yet"
    :fire => "Signs of fire"
    :nothing_fits => "No single fault fits"
    :tied(suspects) => "{suspects.size} suspects tied"
    :leading(suspect) => "Leading: {suspect.title}"
    :identified(suspect) => "Identified: {suspect.title}"
  }
}

pub fn reading_text(reading: Reading, units: Units) -> Text {
  match reading {
    :seen(sign) => sign.label
    :measured(gauge, amount) => units.show(gauge.quantity, amount)
  }
}

pub fn span_text(span: Span, units: Units) -> Text {
  "{units.figure(:length, span.from)}–{units.show(:length, span.to)}"
}
