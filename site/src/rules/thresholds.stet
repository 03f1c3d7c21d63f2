// The yard's thresholds, which turn a measurement into a sign.
import json { Json }
import ../key/questions { Question }
import ../key/signs { Sign }
import ./edited { Edited }
import ./units { Amount, Figure, Quantity, Units, metric }

// A question that's answered with a number. `least` and `most` are metric, and are only there to
// catch slips in typing. Each is exact in both systems, so the range that's shown is the true one.
pub table Gauge | quantity: Quantity | least: Figure | most: Figure | lowest_band: Sign {
  core          | :temperature       | -40           | 400          | :core_cold
  edge          | :temperature       | -40           | 400          | :edge_cool
  height        | :length            | 0             | 38.1         | :low
  age           | :weeks             | 0             | 520          | :young
  oxygen        | :percent           | 0             | 22           | :starved
  acidity       | :ph                | 0             | 14           | :acid
}

pub fn Gauge.question(self) -> Question { @lowest_band.question }

pub fn gauge_for(question: Question) -> Gauge? {
  Gauge.all.first_where(gauge => gauge.question() == question)
}

// This is none unless what was typed is a number that the gauge could show.
pub fn Gauge.read(self, typed: Str, units: Units) -> Amount? {
  amount = try units.read(@quantity, typed)
  if metric(@quantity, @least) <= amount <= metric(@quantity, @most) { amount } else { none }
}

// Each limit is where a band begins. A gauge's limits are listed from the lowest up.
pub table Limit | gauge: Gauge | band: Sign    | usual: Figure {
  core_warm     | :core        | :core_warm    | 35
  core_working  | :core        | :core_working | 55
  core_too_hot  | :core        | :core_too_hot | 70
  core_fire     | :core        | :core_fire    | 80
  edge_warm     | :edge        | :edge_warm    | 25
  edge_hot      | :edge        | :edge_hot     | 55
  edge_fire     | :edge        | :edge_fire    | 80
  usual_height  | :height      | :usual_height | 1.2
  tall          | :height      | :tall         | 2.7
  active        | :age         | :active       | 1
  aged          | :age         | :aged         | 10
  breathing     | :oxygen      | :breathing    | 5
  like_air      | :oxygen      | :like_air     | 18
  neutral       | :acidity     | :neutral      | 6
  alkali        | :acidity     | :alkali       | 8.5
}

pub fn Gauge.limits(self) -> List<Limit> { Limit.all.filter(limit => limit.gauge == self) }

// Holds the limits that the yard has set for itself. The others have their usual values.
pub type Thresholds { own: Map<Limit, Amount> } where first_out_of_order(own) is none

pub Thresholds is Json

// `limit` isn't above the one before it, so a band would be empty.
pub data OutOfOrder { limit: Limit, below: Limit }

pub fn Thresholds.usual() -> Thresholds { Thresholds { own: Map() } }

pub fn Thresholds.new(own: Map<Limit, Amount>) -> Thresholds {
  claim if succeeds {
    every limit, amount in own { result.at(limit) == amount }
  }

  if first_out_of_order(own) is some(problem) { fail problem }
  Thresholds { own }
}

pub fn Thresholds.at(self, limit: Limit) -> Amount { value_of(limit, @own) }

// Moves just the limits that were edited.
pub fn Thresholds.after(self, edited: Edited<Thresholds>) -> Thresholds {
  claim every limit: Limit {
    if succeeds {
      result.at(limit)
        == if edited.to.at(limit) == edited.from.at(limit) {
          @at(limit)
        } else {
          edited.to.at(limit)
        }
    }
  }

  Thresholds(
    Map.of(
      Limit.all,
      limit => (
        limit,
        Edited { from: edited.from.at(limit), to: edited.to.at(limit) }.over(@at(limit)),
      ),
    )
  )
}

fn value_of(limit: Limit, own: Map<Limit, Amount>) -> Amount {
  own.get(limit) else metric(limit.gauge.quantity, limit.usual)
}

fn first_out_of_order(own: Map<Limit, Amount>) -> OutOfOrder? {
  for index in 1..Limit.all.size {
    (below, limit) = (Limit.all[index - 1], Limit.all[index])
    if below.gauge == limit.gauge and value_of(limit, own) <= value_of(below, own) {
      return OutOfOrder { limit, below }
    }
  }

  none
}

// A reading that's exactly on a threshold belongs to the band above it.
pub fn Thresholds.band(self, gauge: Gauge, amount: Amount) -> Sign {
  claim result.question == gauge.question()
  claim if gauge == :core { result.warns_of_fire() == (amount >= @at(:core_fire)) }
  claim if gauge == :edge { result.warns_of_fire() == (amount >= @at(:edge_fire)) }

  // A reading is in a limit's band, or a higher one, exactly if it has reached that limit.
  claim every limit: Limit {
    if limit.gauge == gauge { (Int(result) >= Int(limit.band)) == (amount >= @at(limit)) }
  }

  reached = Limit.all.last_where(limit => limit.gauge == gauge and amount >= @at(limit))
  reached?.band else gauge.lowest_band
}
