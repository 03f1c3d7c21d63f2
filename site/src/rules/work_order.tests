import ./notes { Notes }
import ./row { Place, Span }
import ./thresholds { Thresholds }

fn case_of(span: Span, notes: Notes) -> Case {
  Case {
    windrow_id: 1,
    place: Place { round: 0, span },
    notes,
    thresholds: Thresholds.usual(),
    follows_warning: false,
    was_red: false,
  }
}

// The amount for a stretch whose ends and Height are typed in the given units.
fn volume(units: Units, from: Str, to: Str, height: Str, ratio: Ratio) -> Int? {
  var notes = Notes()
  if units.read(:length, height) is some(amount) {
    notes.enter(:answer(:measured(:height, amount)), Moment.epoch())
  }

  span = Span { from: try units.read(:length, from), to: try units.read(:length, to) }
  volume_to_add(case_of(span, notes), ratio, units)
}

test volume {
  :metric, "0", "40", "", :half           => none
  :metric, "25", "60", "2", :third        => 47

  // 22.5 goes up, and 22.44 goes down.
  :metric, "0", "40", "1.5", :quarter     => 23
  :metric, "0", "39.9", "1.5", :quarter   => 22
  :imperial, "0", "30", "3", :quarter     => 3
  :imperial, "0", "29.9", "3", :quarter   => 2

  // Rounding Waterlogged's 6.33 and Compacted's 4.75 first would leave 1.
  :metric, "0", "19", "1", :twelfth       => 2

  // The least and the most that can be typed.
  :metric, "0", "0.1", "0.1", :twelfth    => 1
  :metric, "0", "40", "0", :half          => 1
  :metric, "0", "171798.6", "38.1", :half => 124692283
}
