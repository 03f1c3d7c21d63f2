import ./diagnosis { verdict }

const now = Moment.epoch()

fn notes_of(signs: [Sign]) -> Notes {
  var notes = Notes()
  for sign in signs { notes.enter(:answer(:seen(sign)), now) }
  notes
}

// Where a suspect has no sign of its own, it looks like a healthy row.
fn textbook_sign(question: Question, suspect: Suspect) -> Sign {
  signs_of(question).sorted_by(sign => (Int(fit(sign, suspect)), Int(fit(sign, :healthy))))[0]
}

test "the key starts with the nose" {
  expect next_question(Notes(), Thresholds.usual(), []) == :smell
}

test "a textbook case of each suspect is keyed to that suspect" {
  for suspect in Suspect.all {
    var notes = Notes()
    while next_question(notes, Thresholds.usual(), []) is some(question) {
      notes.enter(:answer(:seen(textbook_sign(question, suspect))), now)
    }

    expect verdict(notes.signs(Thresholds.usual())).suspect() == suspect
  }
}

test "skipping everything reaches digging and jars last, and leaves the lamp lit" {
  var notes = Notes(), asked = List<Question>()
  while next_question(notes, Thresholds.usual(), []) is some(question) {
    asked.push(question)
    notes.enter(:skip(question), now)
  }

  expect asked.size == 19
  expect asked[15..].map(question => question.effort) == [:dig, :dig, :jar, :jar]
  expect clues_at_risk(notes, Thresholds.usual()).size == 15
}

test "a sample in a jar is safe from the turn, and isn't asked for again" {
  var notes = Notes()
  notes.enter(:fill_jar(:jar_smell), now)
  expect not telling_clues(notes, Thresholds.usual()).has(:jar_smell)
  notes.enter(:empty_jar(:jar_smell), now)
  expect clues_at_risk(notes, Thresholds.usual()).has(:jar_smell)
}

test "the last suspect left is put to its telltale test, which needn't light the lamp" {
  notes = notes_of([:earthy, :slimy_skin, :no_seepage, :streams, :core_working, :balanced])
  expect telling_clues(notes, Thresholds.usual()) == [:height]
  expect clues_at_risk(notes, Thresholds.usual()) == []
}

test "when nothing fits, every fragile clue that's left is at risk" {
  notes = notes_of([:earthy, :slimy_skin, :no_seepage, :streams, :core_working, :balanced, :low])
  expect clues_at_risk(notes, Thresholds.usual()).size == 10
}

test "a long shot isn't worth digging for, but keeps the lamp lit" {
  notes = notes_of([
    :no_smell, :dusty_skin, :no_seepage, :no_vapor, :ants, :falls_apart, :mixed_bits, :core_cold,
    :edge_warm, :usual_height, :active, :balanced,
  ])
  expect ranking(notes.signs(Thresholds.usual())) == [:dry, :low_nitrogen]
  expect next_question(notes, Thresholds.usual(), []) is none
  expect clues_at_risk(notes, Thresholds.usual())
    == [:oxygen, :inside, :base, :jar_smell, :jar_heat]
}

test "a question's strength is what its average answer does to the close suspects" {
  // Of Squeeze's five answers, three dismiss just one of the two.
  expect strength(:squeeze, [:waterlogged, :dry]) == 100 * 3 * 4 / 5

  // Of Weather's four, two brighten one of them, and none dismisses either.
  expect strength(:weather, [:waterlogged, :dry]) == 100 * 2 / 4
  expect strength(:crust, [:capped, :healthy, :cooling]) == strength(:crust, [:capped, :healthy])
  expect strength(:crust, [:capped, :cooling]) > 0
}

test "only the height and what's in the yard book outlast a turn" {
  expect Question.all.filter(question => not question.is_fragile)
    == [:height, :age, :recipe, :weather]
}
