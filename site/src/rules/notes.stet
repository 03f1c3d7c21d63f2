// What has been observed on one stretch of a row, between one turn and the next.
import json { Json }
import ../key/questions { Question }
import ../key/signs { Sign }
import ./thresholds { Gauge, Thresholds }
import ./units { Amount }

// A measurement is kept as its number, so that it follows a change of thresholds.
pub type Reading = seen(Sign) | measured(Gauge, Amount)

pub fn Reading.question(self) -> Question {
  match self {
    :seen(sign) => sign.question
    :measured(gauge, _) => gauge.question()
  }
}

pub fn Reading.sign(self, thresholds: Thresholds) -> Sign {
  claim result.question == @question()

  match self {
    :seen(sign) => sign
    :measured(gauge, amount) => thresholds.band(gauge, amount)
  }
}

pub data Answer { reading: Reading, at: Moment }

pub type Entry =
  | answer(Reading)
  | withdraw(Question)
  | skip(Question)
  | fill_jar(Question)
  | empty_jar(Question)

// `jars` says when each overnight test's sample was taken.
pub type Notes {
  pub readonly answers: Map<Question, Answer> = Map(),
  pub readonly skipped: Set<Question> = Set(),
  pub readonly jars: Map<Question, Moment> = Map(),
}
  claim every question, answer in @answers { answer.reading.question() == question }

pub Notes is Json

pub fn Notes.new() -> Notes { Notes {} }

pub fn Notes.enter(edit self, entry: Entry, now: Moment) {
  claim every question: Question {
    @answers.get(question) == match entry {
      :answer(reading) if reading.question() == question => some(Answer { reading, at: now })
      :withdraw(named) if named == question => none
      else => (old @answers).get(question)
    }
  }

  claim every question: Question {
    @jars.get(question) == match entry {
      :fill_jar(named) if named == question => some(now)
      :empty_jar(named) if named == question => none
      else => (old @jars).get(question)
    }
  }

  // The key passes over a question only if it was skipped.
  claim every question in @skipped { (old @skipped).has(question) or entry == :skip(question) }
  claim if entry is :skip(question) { @skipped.has(question) or @answers.has(question) }

  // A skip lasts until its clue is collected, so the key doesn't come back to it.
  claim every question in old @skipped { @skipped.has(question) or @has_secured(question) }

  match entry {
    :answer(reading) => {
      @answers[reading.question()] = Answer { reading, at: now }
      @skipped.swap_remove(reading.question())
    }
    :withdraw(question) => _ = @answers.swap_remove(question)
    :skip(question) => if not @answers.has(question) { @skipped.add(question) }
    :fill_jar(question) => {
      @jars[question] = now
      @skipped.swap_remove(question)
    }
    :empty_jar(question) => _ = @jars.swap_remove(question)
  }
}

// The notes as an entry would leave them, for claims to refer to.
pub fn Notes.after(self, entry: Entry, now: Moment) -> Notes {
  var changed = self
  changed.enter(entry, now)
  changed
}

pub fn Notes.reading(self, question: Question) -> Reading? { @answers.get(question)?.reading }

// The signs are in the key's order, whatever order they were observed in.
pub fn Notes.signs(self, thresholds: Thresholds) -> List<Sign> {
  claim every sign: Sign {
    result.has(sign) == (@sign(sign.question, thresholds) == sign)
  }

  Sign.all.filter(sign => @sign(sign.question, thresholds) == sign)
}

pub fn Notes.sign(self, question: Question, thresholds: Thresholds) -> Sign? {
  @reading(question)?.sign(thresholds)
}

// Whether the clue has been collected, either as an answer or as a sample in a jar.
pub fn Notes.has_secured(self, question: Question) -> Bool {
  @answers.has(question) or @jars.has(question)
}

// A jar's result is of the row as it was when the sample was taken, however late it's read.
pub fn Notes.secured_at(self, question: Question) -> Moment? {
  @jars.get(question) else @answers.get(question)?.at
}

// The earliest and the latest moment that the answers tell of.
pub fn Notes.period(self) -> (Moment, Moment)? {
  claim (result is none) == @answers.is_empty()
  claim if result is some((first, last)) {
    (every question, _ in @answers { @secured_at(question) is some(at) and first <= at <= last })
      and (any question, _ in @answers { @secured_at(question) == first })
      and (any question, _ in @answers { @secured_at(question) == last })
  }

  times = @answers.keys().filter_map(question => @secured_at(question))
  (try times.min(), try times.max())
}

pub fn Notes.unread_jars(self) -> List<Question> {
  Question.all.filter(question => @jars.has(question) and not @answers.has(question))
}

pub fn Notes.has_evidence(self) -> Bool { not @answers.is_empty() or not @jars.is_empty() }
