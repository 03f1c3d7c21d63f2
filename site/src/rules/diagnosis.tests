import ../key/questions { Question }

// What a sound row shows, for every question but the core's temperature.
const sound_signs: List<Sign> = [
  :earthy, :loose_skin, :no_seepage, :steady_steam, :no_life, :sponge, :mixed_bits, :edge_warm,
  :usual_height, :active, :balanced, :mild, :breathing, :neutral, :even_brown, :damp_base,
  :jar_earthy, :all_warm,
]

test "with no signs, every suspect stands, and shows faintly" {
  expect verdict([]) == :unkeyed and ranking([]) == Suspect.all
  expect Suspect.all.all(suspect => brightness([], suspect) == 10)
}

test "a telltale sign is worth three typical ones" {
  signs: List<Sign> = [:ammonia, :steady_steam]
  expect ranking(signs)[..3] == [:excess_nitrogen, :overheating, :alkaline]
  expect ranking(signs)[..3].map(suspect => points(signs, suspect)) == [4, 2, 1]
  expect ranking(signs)[..3].map(suspect => brightness(signs, suspect)) == [70, 40, 25]
  expect verdict(signs) == :leading(:excess_nitrogen)
}

test "a dismissed suspect is dark, however much speaks for it" {
  signs: List<Sign> = [:earthy, :dark_seepage, :streams]
  expect objections(signs, :waterlogged) == [:earthy]
  expect brightness(signs, :waterlogged) == 0
}

test "suspects with equal support are tied, and none is named" {
  expect verdict([:edge_warm, :toadstools]) == :tied([:low_nitrogen, :healthy, :mature])
  expect verdict([:edge_warm, :toadstools]).suspect() is none
}

test "answers that contradict each other leave only near misses" {
  signs: List<Sign> = [
    :earthy, :slimy_skin, :no_seepage, :worms, :streams, :core_working, :usual_height,
  ]
  expect verdict(signs) == :nothing_fits
  expect nearest(signs) == [:waterlogged, :oversized, :chilled]
}

test "a sign of fire outranks an answer that dismisses smoldering" {
  expect not stands([:smoke, :core_cold], :smoldering)
  expect verdict([:smoke, :core_cold]).suspect() == :smoldering
}

test "the last suspect left is only identified once a telltale sign shows" {
  signs: List<Sign> = [:earthy, :slimy_skin, :no_seepage, :streams, :core_working, :balanced]
  expect ranking(signs) == [:oversized] and verdict(signs) == :leading(:oversized)
  expect verdict(signs + [Sign.tall]) == :identified(:oversized)
}

test "a sound row is left to its schedule, hot or cooling, however much of it was observed" (
  picked: List<Question>,
) {
  core = each(Sign.core_working, Sign.core_warm)

  // A drawn list is usually short, so it's tried both as what was observed and as what wasn't.
  is_observed = each(true, false)
  signs = sound_signs.filter(sign => picked.has(sign.question) == is_observed) + [core]
  expect verdict(signs).suspect().map(suspect => remedy(suspect).order) == :routine
}

test treatable {
  []                                    => []

  // A fault that shows is treated when it's behind, or tied with a suspect that's no fault.
  [:dark_seepage, :streams, :core_warm, :greens] => [:waterlogged, :excess_nitrogen]
  [:core_working, :tall]                => [:oversized]

  // A dismissed one isn't, though its telltale sign was seen.
  [:falls_apart, :dark_seepage, :paste] => [:compacted]

  // A leader that's no fault hides them, whether or not it has a telltale sign itself.
  [:earthy, :core_working, :tall]       => [:healthy]
  [:earthy, :loose_skin, :no_seepage, :mixed_bits, :tall] => []
  [:smoke, :streams]                    => [:smoldering]

  // So does Smoldering, if it shares the lead.
  [:vent_steam, :uneven, :core_too_hot, :like_air, :pale_core] => []
}
