// The yard that a first visit shows.
import ./key/signs { Sign }
import ./rules/notes { Reading }
import ./rules/row { Place, Row }
import ./rules/thresholds { Gauge, Thresholds }
import ./rules/units { Figure, metric }
import ./rules/yard { Yard }

pub fn sample_yard(now: Moment) -> Yard {
  var yard = Yard()
  {
    yard.add("Row 1", "Yard trimmings", Row(metric(:length, 40)))
    yard.add("Row 2", "Grass and manure", grassy_row(now))
    yard.add("Row 3", "Leaves and food", wet_row(now))
    yard.add("Row 4", "Apple pomace", turned_row(now))
    yard.add("Row 5", "Last spring's mix", finished_row(now))
  } catch refusal {
    panic("a sample was refused: {refusal}")
  }

  yard
}

fn grassy_row(now: Moment) -> Row {
  var row = Row(metric(:length, 50))
  observe(edit row, now - 1h, [:ammonia, :steady_steam], [(:core, 72), (:edge, 58), (:height, 2.4)])
  row
}

fn wet_row(now: Moment) -> Row {
  var row = Row(metric(:length, 60))
  observe(
    edit row,
    now - 2h,
    [:rotten_eggs, :slimy_skin, :dark_seepage, :flies],
    [(:core, 38), (:edge, 27), (:height, 1.7)],
  )
  row.split(row.stretches[0].span, metric(:length, 25), :head)
  observe(edit row, now - 2h, [:dusty_skin, :ants], [(:core, 29), (:height, 1.9)], stretch: 1)
  row
}

fn turned_row(now: Moment) -> Row {
  var row = Row(metric(:length, 30))
  observe(edit row, now - 20h, [:vinegar, :flies, :drips, :paste], [(:core, 41)])
  row.enter(Place { round: 0, span: row.stretches[0].span }, :fill_jar(:jar_smell), now - 19h)
  row.turn(0, none, Thresholds.usual(), now - 18h)
  observe(edit row, now - 1h, [:loose_skin], [(:core, 57), (:edge, 33)])
  row
}

fn finished_row(now: Moment) -> Row {
  var row = Row(metric(:length, 35))
  observe(
    edit row,
    now - 3h,
    [:earthy, :loose_skin, :no_seepage, :worms, :sponge, :crumbs, :mild],
    [(:core, 24), (:edge, 17), (:height, 1.3), (:age, 34)],
  )
  row
}

fn observe(
  edit row: Row,
  at: Moment,
  signs: List<Sign>,
  figures: List<(Gauge, Figure)>,
  stretch: Size = 0,
) {
  place = Place { round: row.round(), span: row.stretches[stretch].span }
  seen = signs.map(sign => Reading.seen(sign))
  measured =
    figures.map(((gauge, figure)) => Reading.measured(gauge, metric(gauge.quantity, figure)))
  for reading in seen + measured { row.enter(place, :answer(reading), at) }
}
