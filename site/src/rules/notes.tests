import random

const now = Moment.epoch()

test "shuffling the answers and skipping at random changes no sign" (
  readings: List<Reading>,
  skips: List<Question>,
  seed: u64,
) {
  var in_order = Notes(), shuffled = Notes()
  for reading in readings { in_order.enter(:answer(reading), now) }

  var entries = in_order.answers.values().map(answer => Entry.answer(answer.reading))
  entries += skips.map(question => Entry.skip(question))
  var rng = random.new(seed)
  rng.shuffle(edit entries)
  for entry in entries { shuffled.enter(entry, now) }

  expect shuffled.signs(Thresholds.usual()) == in_order.signs(Thresholds.usual())
}

test "a second answer to a question replaces the first" {
  var notes = Notes()
  notes.enter(:answer(:seen(:earthy)), now)
  notes.enter(:answer(:seen(:ammonia)), now)
  expect notes.signs(Thresholds.usual()) == [:ammonia]
}

test "a jar whose reading is withdrawn can be read again" {
  var notes = Notes()
  notes.enter(:fill_jar(:jar_smell), now)
  notes.enter(:answer(:seen(:jar_sour)), now)
  expect notes.unread_jars() == []
  notes.enter(:withdraw(:jar_smell), now)
  expect notes.unread_jars() == [:jar_smell]
}
