// A row, with its stretches and its turns, and the changes that can be made to it. The time between
// two turns is a round, and each round has notes of its own.
import json { Json }
import ./notes { Entry, Notes, Reading }
import ./thresholds { Thresholds }
import ./turn_time { check_time, could_have_turned }
import ./units { Amount }
import ./warning {
  a_warning_is_raised_or_carried, ends_under_warning, is_red_at_turn, join_would_lift_warning,
}
import ../key/questions { Question }

part older_rows

// Both ends are measured from the head of the row.
pub data Span { from: Amount, to: Amount } where from < to

pub data Stretch { span: Span, notes: Notes }

// A round that has ended. It keeps the thresholds that it was filed with, so that its finding stays
// as it was. `was_red` says that the lamp was red as the turn was recorded, which its answers can't
// tell once a jar has been read. Earlier builds didn't save it. `serial` tells a turn from one
// that's recorded in its place after an undo, and is 0 in an earlier build's.
pub data Turn {
  at: Moment,
  thresholds: Thresholds,
  stretches: List<Stretch>,
  was_red: Bool? = none,
  serial: Int = 0,
}

// Where and when something was observed. `round` is the number of turns that came before.
pub data Place { round: Size, span: Span }

pub table Refusal | reason: Str {
  turned_since    | "The row has been turned since then."
  undone_since    | "A turn of the row has been undone since then."
  row_gone        | "That row has been removed."
  stretch_gone    | "That stretch isn't there any more."
  cut_outside     | "The cut has to fall inside the stretch."
  both_keyed      | "Both stretches have observations, which joining would mix."
  awaits_probe    | "The row was turned under a warning, and one of these stretches still awaits its Core reading. Joining would count it as probed."
  keyed_since     | "The row has been observed since that turn."
}

pub type Row {
  pub readonly stretches: List<Stretch>,
  pub readonly turns: List<Turn>,
  pub readonly next_serial: Int = 1,
}
  claim cover_a_row(@stretches)
  claim every turn in @turns { cover_a_row(turn.stretches) }

  // Every round covers the same ground.
  claim every turn in @turns { end_of(turn.stretches) == end_of(@stretches) }
  claim every method { end_of(@stretches) == end_of(old @stretches) }

  // These hold of any method that's added later, too.
  claim every method { keeps_ended_rounds(old @turns, @turns) }
  claim every method except [undo_turn, apply] { @turns.size >= old @turns.size }

  // So not even an undone turn's serial is used again.
  claim every turn in @turns { turn.serial < @next_serial }
  claim every method { @next_serial >= old @next_serial }

pub Row is Json

// There is no gap between the stretches, and no overlap.
fn cover_a_row(stretches: [Stretch]) -> Bool {
  stretches.size > 0
    and stretches[0].span.from == 0
    and (every i in 1..stretches.size { stretches[i - 1].span.to == stretches[i].span.from })
}

fn end_of(stretches: [Stretch]) -> Amount? { stretches.last()?.span.to }

// While a round stays ended, it keeps its time, its serial, its lamp, its thresholds, its stretches
// and every answer but its jars'.
pub spec fn keeps_ended_rounds(before: [Turn], after: [Turn]) -> Bool {
  every round in 0..min(before.size, after.size) {
    after[round].at == before[round].at
      and after[round].serial == before[round].serial
      and after[round].was_red == before[round].was_red
      and identical(after[round].thresholds, before[round].thresholds)
      and after[round].stretches.size == before[round].stretches.size
      and (every i, was in before[round].stretches {
        after[round].stretches[i].span == was.span
          and keeps_all_but_jars(was.notes, after[round].stretches[i].notes)
      })
  }
}

pub fn Row.new(length: Amount) -> Row {
  require length > 0
  claim end_of(result.stretches) == length

  Row { stretches: [Stretch { span: Span { from: 0, to: length }, notes: Notes() }], turns: [] }
}

pub fn Row.length(self) -> Amount { @stretches[@stretches.size - 1].span.to }

pub fn Row.round(self) -> Size { @turns.size }

pub fn Row.enter(edit self, place: Place, entry: Entry, now: Moment) {
  // An entry changes the round that it was made in, and no other.
  claim @turns.size == old @turns.size
  claim if place.round != @turns.size { identical(@stretches, old @stretches) }
  claim every i in 0..@turns.size { i == place.round or identical(@turns[i], (old @turns)[i]) }

  // Nor does it reach any other stretch.
  claim @stretches.size == old @stretches.size
  claim every i in 0..@stretches.size {
    @stretches[i].span == place.span or identical(@stretches[i], (old @stretches)[i])
  }

  // The open round takes every entry for one of its stretches.
  spec found = (old @stretches).find_where(stretch => stretch.span == place.span)
  claim if place.round == @turns.size and found is some(i) {
    succeeds and identical(@stretches[i].notes, (old @stretches)[i].notes.after(entry, now))
  }

  claim if fails { identical(self, old self) }
  claim if place.round < @turns.size {
    differs_only_in_jars((old @turns)[place.round], @turns[place.round], place.span)
  }

  claim if place.round < @turns.size and succeeds {
    takes_just(entry, now, (old @turns)[place.round], @turns[place.round], place.span)
  }

  // A jar that was filled before a turn can still be read after it.
  claim if place.round < @turns.size and entry is :answer(late) {
    files_a_jar((old @turns)[place.round], @turns[place.round], place.span, late)
  }

  if place.round > @round() { fail Refusal.undone_since }
  if place.round < @round() {
    return @turns[place.round].enter_late(place.span, entry, now)
  }

  index = index_of(place.span, @stretches)
  @stretches[index].notes.enter(entry, now)
}

// All that has changed is what concerns the jars that had been filled on one stretch.
spec fn differs_only_in_jars(before: Turn, after: Turn, span: Span) -> Bool {
  after.at == before.at
    and after.serial == before.serial
    and after.was_red == before.was_red
    and identical(after.thresholds, before.thresholds)
    and after.stretches.size == before.stretches.size
    and (every i, was in before.stretches {
      if was.span == span {
        after.stretches[i].span == span and keeps_all_but_jars(was.notes, after.stretches[i].notes)
      } else {
        identical(after.stretches[i], was)
      }
    })
}

spec fn keeps_all_but_jars(before: Notes, after: Notes) -> Bool {
  every question: Question {
    before.jars.has(question)
      or (after.answers.get(question) == before.answers.get(question)
        and not after.jars.has(question))
  }
}

// The stretch has taken this entry and nothing else, so even its other jar is as it was.
spec fn takes_just(entry: Entry, now: Moment, before: Turn, after: Turn, span: Span) -> Bool {
  at = before.stretches.find_where(stretch => stretch.span == span) else return false
  at < after.stretches.size
    and identical(after.stretches[at].notes, before.stretches[at].notes.after(entry, now))
}

// If the stretch had a jar for this reading, it now has the reading.
spec fn files_a_jar(before: Turn, after: Turn, span: Span, reading: Reading) -> Bool {
  at = before.stretches.find_where(stretch => stretch.span == span) else return true
  not before.stretches[at].notes.jars.has(reading.question())
    or (at < after.stretches.size
      and after.stretches[at].notes.reading(reading.question()) == reading)
}

// A jar that was filled before the turn is read after it, and its result belongs with the sample.
// An ended round takes nothing else.
fn Turn.enter_late(edit self, span: Span, entry: Entry, now: Moment) {
  claim if fails { identical(self, old self) }
  claim if succeeds and entry is :answer(late) {
    any stretch in old @stretches {
      stretch.span == span and stretch.notes.jars.has(late.question())
    }
  }

  claim differs_only_in_jars(old self, self, span)
  claim if succeeds { takes_just(entry, now, old self, self, span) }
  claim if entry is :answer(late) { files_a_jar(old self, self, span, late) }

  question = match entry {
    :answer(reading) => reading.question()
    :withdraw(named) | :empty_jar(named) => named
    :skip(_) | :fill_jar(_) => fail Refusal.turned_since
  }

  index = index_of(span, @stretches)
  if not @stretches[index].notes.jars.has(question) { fail Refusal.turned_since }
  @stretches[index].notes.enter(entry, now)
}

fn index_of(span: Span, stretches: [Stretch]) -> Size {
  stretches.find_where(stretch => stretch.span == span) else fail Refusal.stretch_gone
}

fn Row.check_open(self, round: Size) {
  if round < @round() { fail Refusal.turned_since }
  if round > @round() { fail Refusal.undone_since }
}

// Ends the given round, unless it has ended already. If no time is given, the turn is dated now.
pub fn Row.turn(edit self, round: Size, given: Moment?, thresholds: Thresholds, now: Moment) {
  claim succeeds
    == (round == old @turns.size
      and (if given is some(at) { could_have_turned(old self, at, now) }))
  claim if fails { identical(self, old self) }

  // Everything that was observed is filed, and none of it is carried over.
  spec filed = Turn {
    at: given else now,
    thresholds,
    stretches: old @stretches,
    was_red: is_red_at_turn(old @stretches, thresholds, old @turns),
    serial: old @next_serial,
  }

  claim if succeeds { identical(@turns, old @turns + [filed]) }
  claim if succeeds {
    every stretch in @stretches { identical(stretch.notes, Notes()) }
  }

  claim @stretches.size == old @stretches.size
  claim every i in 0..@stretches.size { @stretches[i].span == (old @stretches)[i].span }

  @check_open(round)
  if given is some(at) { check_time(self, at, now) }
  was_red = is_red_at_turn(@stretches, thresholds, @turns)
  @turns.push(Turn {
    at: given else now,
    thresholds,
    stretches: @stretches,
    was_red,
    serial: @next_serial,
  })

  @next_serial += 1
  @stretches = @stretches.map(stretch => Stretch { span: stretch.span, notes: Notes() })
}

// An undo may not lose what was observed after the turn, or put it among what came before.
pub fn Row.can_undo_turn(self) -> Bool {
  claim result == (@turns.size > 0 and (every stretch in @stretches { is_blank(stretch) }))

  not @turns.is_empty() and not @stretches.any(stretch => stretch.notes.has_evidence())
}

// Takes back the turn that began the given round, if it's still the one with this serial.
pub fn Row.undo_turn(edit self, round: Size, serial: Int) {
  claim succeeds
    == (round == old @turns.size
      and (old self).can_undo_turn()
      and (old @turns)[round - 1].serial == serial)
  claim if fails { identical(self, old self) }
  claim if succeeds {
    identical(@stretches, (old @turns)[old @turns.size - 1].stretches)
  }

  // The earlier turns stay as they were.
  claim if succeeds {
    @turns.size == old @turns.size - 1
      and (every i in 0..@turns.size { identical(@turns[i], (old @turns)[i]) })
  }

  @check_open(round)
  if @turns.last()?.serial != serial { fail Refusal.undone_since }
  if not @can_undo_turn() { fail Refusal.keyed_since }
  last = @turns.pop() else panic("there is a turn to undo")
  @stretches = last.stretches
}

spec fn is_blank(stretch: Stretch) -> Bool {
  stretch.notes.answers.is_empty() and stretch.notes.jars.is_empty()
}

pub type Side = head | tail

// Cuts a stretch in two. Its notes stay on the side where they were made, and the other is blank.
pub fn Row.split(edit self, span: Span, cut: Amount, observed_on: Side) {
  claim identical(@turns, old @turns)
  claim succeeds
    == (span.from < cut < span.to and (any stretch in old @stretches { stretch.span == span }))
  claim if fails { identical(self, old self) }

  spec was = old @stretches
  spec found = was.find_where(stretch => stretch.span == span)
  claim if succeeds and found is some(at) {
    @stretches.size == was.size + 1
      and (every i in 0..at { identical(@stretches[i], was[i]) })
      and (every i in at + 1..was.size { identical(@stretches[i + 1], was[i]) })
      and @stretches[at].span == Span { from: span.from, to: cut }
      and @stretches[at + 1].span == Span { from: cut, to: span.to }
      and identical(@stretches[if observed_on == :head { at } else { at + 1 }].notes, was[at].notes)
      and identical(@stretches[if observed_on == :head { at + 1 } else { at }].notes, Notes())
  }

  index = index_of(span, @stretches)
  if not (span.from < cut < span.to) { fail Refusal.cut_outside }

  notes = @stretches[index].notes
  (head, tail) = if observed_on == :head { (notes, Notes()) } else { (Notes(), notes) }
  @stretches[index] = Stretch { span: Span { from: span.from, to: cut }, notes: head }
  @stretches.insert(index + 1, Stretch { span: Span { from: cut, to: span.to }, notes: tail })
}

// Joins the two stretches that meet at `cut`, if no more than one of them has been observed, and
// that wouldn't lift a warning.
pub fn Row.join(edit self, cut: Amount) {
  claim identical(@turns, old @turns)
  claim if fails { identical(self, old self) }

  spec was = old @stretches
  spec found = was[1..].find_where(stretch => stretch.span.from == cut)
  claim succeeds
    == (found is some(at)
      and (is_blank(was[at]) or is_blank(was[at + 1]))
      and (not ends_under_warning(@turns)
        or was[at].notes.answers.has(:core) == was[at + 1].notes.answers.has(:core)))
  claim if succeeds and found is some(at) {
    @stretches.size == was.size - 1
      and (every i in 0..at { identical(@stretches[i], was[i]) })
      and (every i in at + 2..was.size { identical(@stretches[i - 1], was[i]) })
      and @stretches[at].span.from == was[at].span.from
      and @stretches[at].span.to == was[at + 1].span.to
      and identical(
        @stretches[at].notes,
        was[if is_blank(was[at + 1]) { at } else { at + 1 }].notes,
      )
  }

  // No observation is lost, or moved off the ground where it was made.
  claim every before in was {
    is_blank(before)
      or (any after in @stretches {
        after.span.from <= before.span.from
          and before.span.to <= after.span.to
          and identical(after.notes, before.notes)
      })
  }

  // A carried warning waits for a core to be probed, and a join doesn't count as that.
  claim if ends_under_warning(@turns)
      and (any before in was { not before.notes.answers.has(:core) }) {
    any after in @stretches { not after.notes.answers.has(:core) }
  }

  index =
    @stretches[1..].find_where(stretch => stretch.span.from == cut) else fail Refusal.stretch_gone
  (head, tail) = (@stretches[index], @stretches[index + 1])
  if head.notes.has_evidence() and tail.notes.has_evidence() { fail Refusal.both_keyed }
  if join_would_lift_warning(head.notes, tail.notes, @turns) { fail Refusal.awaits_probe }

  notes = if tail.notes.has_evidence() { copy tail.notes } else { copy head.notes }
  @stretches[index] = Stretch { span: Span { from: head.span.from, to: tail.span.to }, notes }
  _ = @stretches.remove(index + 1)
}

// Everything that a person can do to a row. `round` is the one that they saw as open.
pub type Change =
  | enter(Place, Entry)
  | turn(round: Size, at: Moment?)
  | undo_turn(round: Size, serial: Int)
  | split(Span, cut: Amount, observed_on: Side)
  | join(cut: Amount)

pub fn Row.apply(edit self, change: Change, thresholds: Thresholds, now: Moment) {
  claim if fails { identical(self, old self) }
  claim change is :undo_turn(_, _) or @turns.size >= old @turns.size

  // No round is ended or taken back but the one that the person saw as open.
  claim @turns.size == old @turns.size
    or (change is :turn(seen, _) | :undo_turn(seen, _) and seen == old @turns.size)

  // If that round is no longer open, or the turn before it is another, they're told the true
  // reason.
  spec is_replaced = change is :undo_turn(asked, serial)
    and asked == old @turns.size
    and (old @turns).last()?.serial != serial
  claim if change is :turn(seen, _) | :undo_turn(seen, _) {
    (fails Refusal.turned_since) == (seen < old @turns.size)
      and (fails Refusal.undone_since) == (seen > old @turns.size or is_replaced)
  }

  claim if change is :enter(seen, _) {
    (fails Refusal.undone_since) == (seen.round > old @turns.size)
  }

  match change {
    :enter(place, entry) => @enter(place, entry, now)
    :turn(round, at) => @turn(round, at, thresholds, now)
    :undo_turn(round, serial) => @undo_turn(round, serial)
    :split(span, cut, observed_on) => @split(span, cut, observed_on)
    :join(cut) => @join(cut)
  }
}

// The row as a change would leave it, for claims to refer to. It's none if the change is refused.
pub fn Row.after(self, change: Change, thresholds: Thresholds, now: Moment) -> Row? {
  var changed = self
  changed.apply(change, thresholds, now) catch _ { return none }
  changed
}
