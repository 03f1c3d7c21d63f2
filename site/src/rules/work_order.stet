// The one order for a row's driver. The machine turns the whole row, so this settles what the
// remedies of its stretches disagree on. It's handed the cases of the open round.
import ../key/profiles { fit }
import ../key/remedies { Order, Ratio, remedy }
import ../key/signs { Sign }
import ../key/suspects { Suspect }
import ./cases { Case }
import ./caution { cautioned }
import ./diagnosis { smoldering_ties, treatable }
import ./lamps { lamp_for }
import ./treating { suspects_to_treat }
import ./units { Units }
import ./warning { is_red }

// There's no order yet if Smoldering ties for a stretch's lead, or if one has no remedy.
pub type Heading = given(Order) | smoldering_ties | lacks_remedy

spec fn is_called_for(order: Order, cases: [Case]) -> Bool {
  any case in cases {
    any treated in suspects_to_treat(case, lamp_for(cases)) { remedy(treated).order == order }
  }
}

pub fn heading(cases: [Case]) -> Heading {
  claim result
    == if lamp_for(cases).is_red {
      Heading.given(:keep_out)
    } else if (any case in cases { smoldering_ties(case.signs()) }) {
      Heading.smoldering_ties
    } else if is_called_for(:rebuild, cases) {
      Heading.given(:rebuild)
    } else if is_called_for(:amend, cases) {
      Heading.given(:amend)
    } else if is_called_for(:turn, cases) {
      Heading.given(:turn)
    } else if (any case in cases { suspects_to_treat(case, lamp_for(cases)).is_empty() }) {
      Heading.lacks_remedy
    } else if is_called_for(:routine, cases) {
      Heading.given(:routine)
    } else {
      Heading.given(:leave)
    }

  if is_red(cases) { return :given(:keep_out) }
  if cases.any(case => smoldering_ties(case.signs())) { return :smoldering_ties }

  treated = cases.map(case => treatable(case.signs()))
  prove every i, case in cases { treated[i] == suspects_to_treat(case, lamp_for(cases)) }
  prove every order: Order { calls_for(order, treated) == is_called_for(order, cases) }
  if calls_for(:rebuild, treated) { return :given(:rebuild) }
  if calls_for(:amend, treated) { return :given(:amend) }
  if calls_for(:turn, treated) { return :given(:turn) }
  if treated.any(suspects => suspects.is_empty()) { return :lacks_remedy }
  if calls_for(:routine, treated) { :given(:routine) } else { :given(:leave) }
}

fn calls_for(order: Order, treated: [List<Suspect>]) -> Bool {
  treated.any(suspects => suspects.any(suspect => remedy(suspect).order == order))
}

pub fn Heading.label(self) -> Text {
  if self is :given(order) { order.label } else { "No order yet" }
}

// `ratio` is how much of its remedy's load to add, if any.
pub data Treatment { suspect: Suspect, telltales: List<Sign>, ratio: Ratio? }

// `says_to_cure` is for a mature stretch whose move isn't among the jobs that come first.
pub data Line { case: Case, treatments: List<Treatment>, says_to_cure: Bool }

pub fn Line.adds_anything(self) -> Bool {
  @treatments.any(
    treatment => treatment.ratio is not none or remedy(treatment.suspect).extra is not none
  )
}

pub fn Line.wants_height(self) -> Bool {
  @case.notes.reading(:height) is none and @treatments.any(treatment => treatment.ratio is not none)
}

// What Compacted and Excess nitrogen add soaks up water too, so Waterlogged adds only the rest.
fn ratio_to_add(suspect: Suspect, treated: [Suspect]) -> Ratio? {
  claim result == match suspect {
    :excess_nitrogen => some(Ratio.half)
    :compacted | :low_nitrogen => some(Ratio.quarter)
    :waterlogged if treated.has(:excess_nitrogen) => none
    :waterlogged if treated.has(:compacted) => some(Ratio.twelfth)
    :waterlogged => some(Ratio.third)
    else => none
  }

  var left = (try remedy(suspect).load).ratio.twelfths
  for other in [Suspect.compacted, :excess_nitrogen] {
    if suspect == :waterlogged and treated.has(other) and remedy(other).load is some(load) {
      left -= load.ratio.twelfths
    }
  }

  Ratio.all.first_where(ratio => ratio.twelfths == left)
}

// That share of the stretch's length times its Height squared, in whole m³ or yd³.
pub fn volume_to_add(case: Case, ratio: Ratio, units: Units) -> Int? {
  claim (result is not none) == (case.notes.reading(:height) is some(:measured(_, _)))

  // It's the nearest whole number, with halves going up, and is never 0.
  claim if result is some(volume) and case.notes.reading(:height) is some(:measured(_, tall)) {
    due = (case.place.span.to - case.place.span.from) * tall * tall * ratio.twelfths
    volume >= 1
      and due < (12 * volume + 6) * units.cube()
      and (volume == 1 or due >= (12 * volume - 6) * units.cube())
  }

  some(:measured(_, height)) = case.notes.reading(:height) else return none
  length = i128(case.place.span.to) - case.place.span.from
  twelfths = length * height * height * ratio.twelfths
  max(1, Int((twelfths + 6 * units.cube()) / (12 * units.cube())))
}

// The line is about this stretch, names just what it calls for, and cites just their telltale
// signs.
pub spec fn is_line_for(line: Line, case: Case) -> Bool {
  treated = treatable(case.signs())
  identical(line.case, case)
    and line.treatments.size == treated.size
    and (every i, treatment in line.treatments {
      treatment.suspect == treated[i]
        and treatment.telltales == case.signs().filter(sign => fit(sign, treated[i]) == :telltale)
        and treatment.ratio == ratio_to_add(treated[i], treated)
    })
}

fn line_for(case: Case, found: Heading) -> Line {
  claim is_line_for(result, case)
  claim result.says_to_cure == (found == :given(:leave) and treatable(case.signs()).has(:mature))

  signs = case.signs()
  treated = treatable(signs)
  treatments = treated.map(suspect => Treatment {
    suspect,
    telltales: signs.filter(sign => fit(sign, suspect) == :telltale),
    ratio: ratio_to_add(suspect, treated),
  })

  Line { case, treatments, says_to_cure: found == :given(:leave) and treated.has(:mature) }
}

pub type Timing = mild_day | at_once
pub type Repeat = daily | every_other_day

// The jobs are in the order that they're to be done.
pub data WorkOrder {
  heading: Heading,
  to_probe: List<Case> = [],
  clues_to_collect: Int = 0,
  to_cure: List<Case> = [],
  timing: Timing? = none,
  lines: List<Line> = [],
  repeat: Repeat? = none,
}

spec fn is_treated(suspect: Suspect, cases: [Case]) -> Bool {
  any case in cases { suspects_to_treat(case, lamp_for(cases)).has(suspect) }
}

pub fn work_order(cases: [Case]) -> WorkOrder {
  claim result.heading == heading(cases)

  // Only an order that sends the machine in has anything before or after it.
  spec goes_in = heading(cases) is :given(:rebuild | :amend | :turn | :routine)
  claim if goes_in {
    identical(result.to_probe, cautioned(cases))
  } else {
    result.to_probe.is_empty()
  }

  claim result.clues_to_collect
    == if goes_in { cases.sum(case => case.clues_at_risk().size) } else { 0 }
  claim identical(
    result.to_cure,
    cases.filter(case => goes_in and suspects_to_treat(case, lamp_for(cases)).has(:mature)),
  )

  claim (result.timing is not none) == (goes_in and is_treated(:chilled, cases))
  claim if result.timing is some(timing) {
    (timing == :at_once) == (is_treated(:overheating, cases) or heading(cases) == :given(:rebuild))
  }

  claim (result.repeat == :daily) == (goes_in and is_treated(:soured, cases))
  claim (result.repeat is not none)
    == (goes_in and (is_treated(:soured, cases) or is_treated(:waterlogged, cases)))

  // Each stretch has a line, unless the order gives only its reason.
  claim result.lines.size
    == if goes_in or heading(cases) == :given(:leave) { cases.size } else { 0 }
  claim every i, line in result.lines { is_line_for(line, cases[i]) }
  claim every i, line in result.lines {
    line.says_to_cure == (not goes_in and suspects_to_treat(cases[i], lamp_for(cases)).has(:mature))
  }

  found = heading(cases)
  if found is :given(:keep_out) | :smoldering_ties | :lacks_remedy {
    return WorkOrder { heading: found }
  }

  lines = cases.map(case => line_for(case, found))
  if found == :given(:leave) { return WorkOrder { heading: found, lines } }

  is_urgent = treats(:overheating, cases) or found == :given(:rebuild)
  WorkOrder {
    heading: found,
    to_probe: cautioned(cases),
    clues_to_collect: cases.sum(case => case.clues_at_risk().size),
    to_cure: cases.filter(case => treatable(case.signs()).has(:mature)),
    timing: if not treats(:chilled, cases) {
      none
    } else if is_urgent {
      :at_once
    } else {
      :mild_day
    },
    lines,
    repeat: if treats(:soured, cases) {
      :daily
    } else if treats(:waterlogged, cases) {
      :every_other_day
    } else {
      none
    },
  }
}

fn treats(suspect: Suspect, cases: [Case]) -> Bool {
  cases.any(case => treatable(case.signs()).has(suspect))
}
