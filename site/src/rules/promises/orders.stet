// What the work order never tells the driver to do.
part of promises

// Each suspect in the line stands by these notes, and one of their answers is its telltale sign.
spec fn is_founded(line: Line, notes: Notes, thresholds: Thresholds) -> Bool {
  every treatment in line.treatments {
    stands(notes.signs(thresholds), treatment.suspect)
      and (any sign in notes.signs(thresholds) { fit(sign, treatment.suspect) == :telltale })
  }
}

proof fn a_line_is_founded(line: Line, case: Case) {
  require is_line_for(line, case) and verdict(case.signs()).suspect() != :smoldering
  claim is_founded(line, case.notes, case.thresholds)

  prove every treatment in line.treatments { treatable(case.signs()).has(treatment.suspect) }
}

// The driver is told to add something to a stretch only for a suspect that stands there, and only
// on a telltale answer that was given on that same stretch in the open round.
pub proof fn nothing_is_added_on_a_guess(windrow: Windrow, thresholds: Thresholds, index: Size) {
  require index < work_order(open_cases(windrow, thresholds)).lines.size

  spec line = work_order(open_cases(windrow, thresholds)).lines[index]
  claim index < windrow.row.stretches.size
    and line.case.place.span == windrow.row.stretches[index].span
    and is_founded(line, windrow.row.stretches[index].notes, thresholds)

  cases = open_cases(windrow, thresholds)
  a_line_is_founded(work_order(cases).lines[index], cases[index])
}

// Smoldering stands on a point, and no suspect that stands has more.
spec fn smoldering_is_unbeaten(signs: [Sign]) -> Bool {
  stands(signs, :smoldering)
    and points(signs, :smoldering) > 0
    and (every rival: Suspect {
      if stands(signs, rival) { points(signs, rival) <= points(signs, :smoldering) }
    })
}

// Under a red lamp, or while Smoldering shares a lead on any points, the driver has no job at all.
pub proof fn the_machine_stays_out_of_danger(cases: [Case]) {
  require lamp_for(cases).is_red or (any case in cases { smoldering_is_unbeaten(case.signs()) })

  spec order = work_order(cases)
  claim order.heading is :given(:keep_out) | :smoldering_ties
  claim order.to_probe.is_empty() and order.clues_to_collect == 0 and order.to_cure.is_empty()
  claim order.timing is none and order.lines.is_empty() and order.repeat is none
}
