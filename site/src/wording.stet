// How the rules' results are put into words.
import ./key/profiles { Fit, fit }
import ./key/questions { Question }
import ./key/remedies { remedy }
import ./key/signs { Sign, signs_of }
import ./key/suspects { Suspect }
import ./rules/cases { Case }
import ./rules/caution { cautioned }
import ./rules/thresholds { Gauge, Limit }
import ./rules/diagnosis { Verdict, is_confirmed, nearest, objections, points, shows, verdict }
import ./rules/lamps { Lamp }
import ./rules/notes { Reading }
import ./rules/row { Span }
import ./rules/units { Units, metric }
import ./rules/warning { awaits_probe }

pub fn headline(found: Verdict) -> Text {
  match found {
    :unkeyed => "Not keyed yet"
    :fire => "Signs of fire"
    :nothing_fits => "No single fault fits"
    :tied(suspects) => "{suspects.size} suspects tied"
    :leading(suspect) => "Leading: {suspect.title}"
    :identified(suspect) => "Identified: {suspect.title}"
  }
}

pub fn explanation(case: Case, units: Units) -> Text {
  signs = case.signs()
  match verdict(signs) {
    :unkeyed => "Nothing has been observed, so every suspect stands."
    :fire => {
      warnings =
        signs.filter(sign => sign.warns_of_fire()).map(sign => clue_text(case, sign, units))
      "{warnings.join(". ")}. Treat the row as smoldering, whatever else it shows."
    }
    :nothing_fits => "An answer is mistaken, or there are two faults. Check the answers, or key shorter stretches. Nearest: {titles(nearest(signs))}."
    :tied(suspects) if suspects.all(suspect => shows(signs, suspect)) => "{if suspects.size == 2 { "Both of these" } else { "All of these" }} show, each by a telltale sign: {titles(suspects)}."
    :tied(suspects) => "The evidence doesn't choose between these: {titles(suspects)}."
    :leading(suspect) if not is_confirmed(signs, suspect) =>
      "It fits best, but none of its telltale signs has been seen."
    :leading(suspect) | :identified(suspect) => remedy(suspect).cause
  }
}

fn titles(suspects: [Suspect]) -> Text { suspects.map(suspect => suspect.title).join(", ") }

pub fn reading_text(reading: Reading, units: Units) -> Text {
  match reading {
    :seen(sign) => sign.label
    :measured(gauge, amount) => units.show(gauge.quantity, amount)
  }
}

pub fn span_text(span: Span, units: Units) -> Text {
  "{units.figure(:length, span.from)}–{units.show(:length, span.to)}"
}

pub fn spans_text(cases: [Case], units: Units) -> Text {
  cases.map(case => span_text(case.place.span, units)).join(", ")
}

// The answer that gave a sign, as in "Ammonia" or "72 °C, too hot".
pub fn answer_text(case: Case, sign: Sign, units: Units) -> Text {
  some(:measured(gauge, amount)) = case.notes.reading(sign.question) else return sign.label
  "{units.show(gauge.quantity, amount)}, {sign.label.lower_ascii()}"
}

pub fn clue_text(case: Case, sign: Sign, units: Units) -> Text {
  "{sign.question.title}: {answer_text(case, sign, units)}"
}

pub fn expected_number(gauge: Gauge, units: Units) -> Text {
  least = units.figure(gauge.quantity, metric(gauge.quantity, gauge.least))
  most = units.show(gauge.quantity, metric(gauge.quantity, gauge.most))
  "Enter a number from {least} to {most}, with one decimal at most."
}

// Lists the question's answers that bear on the suspect in the given way.
pub fn labels_that_fit(question: Question, suspect: Suspect, kind: Fit) -> Text {
  signs_of(question).filter(sign => fit(sign, suspect) == kind).map(sign => sign.label).join(" / ")
}

pub fn caution_text(cases: [Case], units: Units) -> Text? {
  doubtful = cautioned(cases)
  if doubtful.is_empty() { return none }
  "Smoldering hasn't been ruled out at {spans_text(doubtful, units)}."
}

// A suspect's points, or else every answer that dismisses it.
pub fn standing_text(case: Case, suspect: Suspect, units: Units) -> Text {
  against = objections(case.signs(), suspect)
  if against.is_empty() {
    return points(case.signs(), suspect).with_noun("point", "points")
  }

  "Dismissed by {against.map(sign => clue_text(case, sign, units)).join("; ")}"
}

pub fn limit_text(case: Case, limit: Limit, units: Units) -> Text {
  quantity = limit.gauge.quantity
  units.show(quantity, units.round_up(quantity, case.thresholds.at(limit)))
}

// What each lamp says, screen by screen. Where a screen takes `cases`, they're those of the lamp.

const was_turned = "was turned under a warning, and its core must be probed again."

const key_limit =
  "Until the warning lifts, the key won't ask you to reach or dig into it, or to take a sample."

pub fn readout_heading(lamp: Lamp, cases: [Case]) -> Text {
  match lamp {
    :fire | :smoldering | :carried => "Do not turn this row"
    :lit => loss_text(cases)
    :out => "Turning would lose no useful clue"
  }
}

pub fn readout_lines(lamp: Lamp, cases: [Case], units: Units) -> List<Text> {
  match lamp {
    :fire => ["It shows signs of fire, which air would feed."]
    :smoldering => with_loss("Smoldering is suspected, and air could set it alight.", cases, units)
    :carried => with_loss("It {was_turned}", cases, units)
    :lit => [loss_breakdown(cases, units)]
    :out => ["The fragile evidence is in."]
  }
}

// A row's card already says "Signs of fire", as that stretch's headline.
pub fn card_warning(lamp: Lamp) -> Text? {
  match lamp {
    :smoldering => "Do not turn: smoldering suspected"
    :carried => "Do not turn. It {was_turned}"
    :fire | :lit | :out => none
  }
}

// Why the key leaves some questions out.
pub fn key_warning(lamp: Lamp) -> Text? {
  match lamp {
    :fire => "This row shows signs of fire, so the key asks nothing anywhere in it. Keep off it."
    :smoldering => "Smoldering is suspected in this row. {key_limit}"
    :carried => "This row {was_turned} {key_limit}"
    :lit | :out => none
  }
}

pub fn finding_notice(lamp: Lamp, cases: [Case]) -> Text {
  match lamp {
    :fire => "Do not turn this row. It shows signs of fire."
    :smoldering => "Do not turn this row. Smoldering is suspected."
    :carried => "Do not turn this row. It {was_turned}"
    :lit => "The lamp is lit: {loss_text(cases)}."
    :out => "The lamp is out: turning would lose no useful clue."
  }
}

// Why an ended round's finding has no remedy, where its own answers don't show a warning.
pub fn ended_warning(lamp: Lamp, cases: [Case]) -> Text? {
  match lamp {
    :carried if cases.any(case => awaits_probe(case.notes, case.follows_warning)) =>
      "It was still under an earlier warning, so no remedy is given."
    :carried => "It was turned under a warning, so no remedy is given."
    :fire | :smoldering | :lit | :out => none
  }
}

// Why the work order keeps the machine out.
pub fn order_warning(lamp: Lamp) -> Text? {
  match lamp {
    :fire => "The row shows signs of fire."
    :smoldering => "Smoldering is suspected."
    :carried => "It {was_turned}"
    :lit | :out => none
  }
}

// What Record a turn says before it takes a yes.
pub fn turn_warning(lamp: Lamp, cases: [Case]) -> Text? {
  match lamp {
    :fire => "This row shows signs of fire, and turning could set it alight."
    :smoldering => "Do not turn this row. Smoldering is suspected, and turning could set it alight."
    :carried => "Do not turn this row. It {was_turned}"
    :lit => "{loss_text(cases)}."
    :out => none
  }
}

fn with_loss(warning: Text, cases: [Case], units: Units) -> List<Text> {
  if cases.all(case => case.clues_at_risk().is_empty()) { return [warning] }
  [warning, "{loss_text(cases)}: {loss_breakdown(cases, units)}"]
}

fn loss_text(cases: [Case]) -> Text {
  count = cases.sum(case => case.clues_at_risk().size)
  "{count.with_noun("useful clue", "useful clues")} would be lost by turning"
}

fn loss_breakdown(cases: [Case], units: Units) -> Text {
  if cases is [only] {
    return only.clues_at_risk().map(question => question.title).join(", ")
  }

  cases.map(case => "{case.clues_at_risk().size} at {span_text(case.place.span, units)}").join(", ")
}
