// The yard as the page saves it: its rows, its thresholds and its units.
import json { Json }
import ./edited { Edited }
import ./row { Change, Refusal, Row, keeps_ended_rounds }
import ./thresholds { Thresholds }
import ./units { Units }

pub data Windrow { key id: Int, name: Text, contents: Text, row: Row }

pub type Yard {
  pub readonly units: Units = :metric,
  pub readonly thresholds: Thresholds = Thresholds.usual(),
  pub readonly windrows: List<Windrow> = [],
  next_id: Int = 1,
}
  claim every windrow in @windrows { windrow.id < @next_id }
  // allow(slow-guard): A yard has tens of rows, each added by hand.
  claim every later in 0..@windrows.size {
    every earlier in 0..later { @windrows[earlier].id != @windrows[later].id }
  }

  // So not even a removed row's id is used again.
  claim every method { @next_id >= old @next_id }

  claim every method except [set_thresholds] {
    identical(@thresholds, old @thresholds) and @units == old @units
  }
  claim every method {
    every before in old @windrows {
      every after in @windrows {
        after.id != before.id or keeps_ended_rounds(before.row.turns, after.row.turns)
      }
    }
  }

pub Yard is Json

// This isn't a new version with an `upgrade`, since a tab that still has an earlier build couldn't
// read that, and would save the sample rows over it.
pub fn read_yard(saved: Str) -> Yard? {
  yard = try json.try_decode<Yard>(saved)
  windrows = yard.windrows.map(windrow => Windrow { ..windrow, row: windrow.row.with_lamps() })
  Yard { ..yard, windrows }
}

pub fn Yard.new() -> Yard { Yard {} }

// Returns the new row's id. No id is used twice, so a stale entry can't land on a newer row.
pub fn Yard.add(edit self, name: Str, contents: Str, row: Row) -> ignorable Int {
  claim result == old @next_id
  claim identical(@windrows, old @windrows + [Windrow { id: result, name, contents, row }])

  @windrows.push(Windrow { id: @next_id, name, contents, row })
  @next_id += 1
  @next_id - 1
}

pub fn Yard.describe(edit self, id: Int, name: Edited<Text>, contents: Edited<Text>) {
  claim @windrows.size == old @windrows.size
  claim every i, was in old @windrows {
    identical(
      @windrows[i],
      if was.id == id {
        Windrow { ..was, name: name.over(was.name), contents: contents.over(was.contents) }
      } else {
        was
      },
    )
  }

  index = @index_of(id)
  @windrows[index].name = name.over(@windrows[index].name)
  @windrows[index].contents = contents.over(@windrows[index].contents)
}

pub fn Yard.remove(edit self, id: Int) {
  claim identical(@windrows, (old @windrows).filter(windrow => windrow.id != id))

  @windrows.retain(windrow => windrow.id != id)
}

pub fn Yard.set_thresholds(edit self, thresholds: Edited<Thresholds>, units: Edited<Units>) {
  claim if fails { identical(self, old self) }
  claim if (old @thresholds).after(thresholds) returns merged {
    succeeds
      and identical(self, Yard { ..old self, thresholds: merged, units: units.over(old @units) })
  } else {
    fails
  }

  @thresholds = @thresholds.after(thresholds)
  @units = units.over(@units)
}

pub fn Yard.change_row(edit self, id: Int, change: Change, now: Moment) {
  claim if fails { identical(self, old self) }
  claim if succeeds {
    any windrow in old @windrows { windrow.id == id }
  }

  claim (fails Refusal.row_gone) == (every windrow in old @windrows { windrow.id != id })

  // A change reaches no other row.
  claim @windrows.size == old @windrows.size
  claim every i, was in old @windrows { was.id == id or identical(@windrows[i], was) }

  // Its own row takes it, unless that row refuses it.
  claim every i, was in old @windrows {
    if was.id == id {
      match was.row.after(change, @thresholds, now) {
        some(row) => succeeds and identical(@windrows[i], Windrow { ..was, row })
        none => fails
      }
    }
  }

  // A turn files the thresholds that are in force as it's recorded, whatever its time.
  claim every windrow in @windrows {
    if succeeds and windrow.id == id and change is :turn(round, _) {
      windrow.row.turns.size == round + 1
        and identical(windrow.row.turns[round].thresholds, @thresholds)
    }
  }

  index = @index_of(id)
  @windrows[index].row.apply(change, @thresholds, now)
}

fn Yard.index_of(self, id: Int) -> Size {
  @windrows.find_where(windrow => windrow.id == id) else fail Refusal.row_gone
}
