// The heart of the key, which says how each sign bears on each suspect.
import ./signs { Sign }
import ./suspects { Suspect }

pub table Fit | label: Str     | points: Size {
  telltale    | "Telltale"     | 3
  typical     | "Typical"      | 1
  possible    | "Possible"     | 0
  rules_out   | "Rules it out" | 0
}

// A sign that a profile doesn't list is merely possible.
data Profile { telltale: List<Sign>, typical: List<Sign>, rules_out: List<Sign> }

const profiles = Suspect.all.map(profile_of)

pub fn fit(sign: Sign, suspect: Suspect) -> Fit {
  // No milder fault may explain away a sign of fire.
  if sign.warns_of_fire() {
    return if suspect == :smoldering { :telltale } else { :rules_out }
  }

  profile = profiles[Int(suspect)]
  if profile.rules_out.has(sign) { return :rules_out }
  if profile.telltale.has(sign) { return :telltale }
  if profile.typical.has(sign) { :typical } else { :possible }
}

fn profile_of(suspect: Suspect) -> Profile {
  match suspect {
    :waterlogged => Profile {
      telltale: [:streams, :dark_seepage, :black_core],
      typical: [
        :rotten_eggs, :slimy_skin, :no_vapor, :flies, :drips, :paste, :core_cold, :core_warm, :rain,
        :starved, :sodden_base, :jar_putrid,
      ],
      rules_out: [
        :earthy, :dusty_skin, :ants, :falls_apart, :sponge, :uneven, :chunks, :core_too_hot,
        :edge_hot, :like_air, :even_brown, :pale_core, :voids, :dry_base, :wetted_warm,
      ],
    }
    :dry => Profile {
      telltale: [:falls_apart, :pale_core, :wetted_warm],
      typical: [
        :no_smell, :dusty_skin, :no_seepage, :no_vapor, :ants, :core_cold, :core_warm, :drought,
        :like_air, :dry_base,
      ],
      rules_out: [
        :rotten_eggs, :vinegar, :slimy_skin, :dark_seepage, :patchy_seepage, :toadstools, :worms,
        :sponge, :drips, :streams, :uneven, :starved, :even_brown, :black_core, :sodden_base,
        :all_warm,
      ],
    }
    :wet_foot => Profile {
      telltale: [:ponded, :sodden_base],
      typical: [:rotten_eggs, :patchy_seepage, :flies, :sponge, :core_warm, :rain],
      rules_out: [
        :dusty_skin, :no_seepage, :falls_apart, :streams, :drought, :damp_base, :dry_base,
      ],
    }
    :capped => Profile {
      telltale: [:hard_crust],
      typical: [:vent_steam, :edge_cool, :drought, :starved, :pale_core],
      rules_out: [
        :loose_skin, :slimy_skin, :dusty_skin, :scraps_showing, :dark_seepage, :steady_steam,
        :worms, :streams, :chunks, :like_air, :voids,
      ],
    }
    :compacted => Profile {
      telltale: [:paste, :packed],
      typical: [
        :rotten_eggs, :vinegar, :no_vapor, :vent_steam, :sponge, :core_warm, :starved, :jar_putrid,
        :all_warm,
      ],
      rules_out: [
        :earthy, :loose_skin, :steady_steam, :worms, :streams, :mixed_bits, :chunks, :unrotted,
        :core_too_hot, :breathing, :like_air, :even_brown, :voids,
      ],
    }
    :coarse => Profile {
      telltale: [:chunks, :voids],
      typical: [
        :no_smell, :loose_skin, :no_vapor, :falls_apart, :core_cold, :core_warm, :edge_cool,
        :browns, :like_air,
      ],
      rules_out: [
        :rotten_eggs, :vinegar, :hard_crust, :slimy_skin, :dark_seepage, :vent_steam, :streams,
        :mixed_bits, :crumbs, :paste, :green_mats, :core_working, :core_too_hot, :edge_hot,
        :starved, :black_core, :packed,
      ],
    }
    :oversized => Profile {
      telltale: [:tall],
      typical: [
        :rotten_eggs, :vinegar, :dark_seepage, :vent_steam, :core_too_hot, :starved, :packed,
      ],
      rules_out: [:core_cold, :low, :usual_height, :like_air, :voids],
    }
    :unmixed => Profile {
      telltale: [:uneven, :layered],
      typical: [:garbage, :scraps_showing, :patchy_seepage, :vent_steam, :green_mats, :young],
      rules_out: [:worms, :falls_apart, :sponge, :streams, :crumbs, :even_brown],
    }
    :excess_nitrogen => Profile {
      telltale: [:ammonia, :greens, :jar_ammonia],
      typical: [
        :slimy_skin, :steady_steam, :flies, :drips, :green_mats, :core_working, :core_too_hot,
        :edge_hot, :alkali,
      ],
      rules_out: [
        :earthy, :no_smell, :vinegar, :worms, :crumbs, :chunks, :unrotted, :core_cold, :browns,
        :acid, :voids, :jar_earthy, :jar_sour, :fed_warm, :none_warm,
      ],
    }
    :low_nitrogen => Profile {
      telltale: [:unrotted, :browns, :fed_warm],
      typical: [
        :no_smell, :no_vapor, :toadstools, :sponge, :core_cold, :core_warm, :edge_cool, :like_air,
        :jar_earthy,
      ],
      rules_out: [
        :ammonia, :rotten_eggs, :garbage, :slimy_skin, :scraps_showing, :scavengers, :crumbs,
        :green_mats, :core_working, :core_too_hot, :edge_hot, :greens, :food, :jar_ammonia,
        :all_warm, :wetted_warm,
      ],
    }
    :soured => Profile {
      telltale: [:vinegar, :acid, :jar_sour],
      typical: [
        :garbage, :dark_seepage, :flies, :drips, :paste, :core_warm, :young, :food, :starved,
      ],
      rules_out: [
        :earthy, :ammonia, :no_smell, :dusty_skin, :worms, :crumbs, :chunks, :unrotted,
        :core_working, :core_too_hot, :edge_hot, :aged, :browns, :limed, :like_air, :neutral,
        :alkali, :jar_earthy, :jar_ammonia,
      ],
    }
    :alkaline => Profile {
      telltale: [:limed, :alkali],
      typical: [:ammonia, :dusty_skin, :core_warm, :jar_ammonia],
      rules_out: [
        :earthy, :vinegar, :worms, :balanced, :greens, :browns, :food, :acid, :neutral, :jar_sour,
      ],
    }
    :exposed_food => Profile {
      telltale: [:scraps_showing, :scavengers],
      typical: [:garbage, :flies, :young, :food],
      rules_out: [
        :earthy, :no_smell, :loose_skin, :hard_crust, :slimy_skin, :dusty_skin, :frozen_skin,
        :no_life, :worms, :crumbs, :aged, :browns,
      ],
    }
    :undersized => Profile {
      telltale: [:low],
      typical: [
        :no_vapor, :sponge, :core_cold, :core_warm, :edge_cool, :like_air, :even_brown, :all_warm,
      ],
      rules_out: [
        :rotten_eggs, :dark_seepage, :vent_steam, :core_working, :core_too_hot, :edge_hot,
        :usual_height, :tall, :starved, :black_core, :packed, :wetted_warm, :fed_warm, :none_warm,
      ],
    }
    :chilled => Profile {
      telltale: [:frozen_skin, :frost],
      typical: [:no_smell, :no_vapor, :no_life, :core_cold, :core_warm, :edge_cool, :all_warm],
      rules_out: [
        :flies, :ants, :toadstools, :core_working, :core_too_hot, :edge_warm, :edge_hot, :mild,
        :rain, :drought, :wetted_warm, :fed_warm, :none_warm,
      ],
    }
    :overheating => Profile {
      telltale: [:core_too_hot],
      typical: [
        :ammonia, :steady_steam, :vent_steam, :no_life, :edge_hot, :tall, :greens, :pale_core,
      ],
      rules_out: [:worms, :streams, :core_cold, :core_warm, :core_working, :like_air, :none_warm],
    }
    :smoldering => Profile {
      telltale: [],
      typical: [:vent_steam, :uneven, :core_too_hot, :edge_hot, :tall, :pale_core],
      rules_out: [:worms, :core_cold, :core_warm, :core_working, :even_brown],
    }
    :starting => Profile {
      telltale: [:young],
      typical: [
        :no_smell, :loose_skin, :no_vapor, :sponge, :mixed_bits, :core_cold, :core_warm, :balanced,
        :all_warm,
      ],
      rules_out: [
        :rotten_eggs, :vinegar, :hard_crust, :slimy_skin, :dark_seepage, :ponded, :toadstools,
        :worms, :falls_apart, :streams, :uneven, :crumbs, :paste, :chunks, :core_working,
        :core_too_hot, :edge_hot, :active, :aged, :starved, :black_core, :pale_core, :packed,
        :voids, :layered, :sodden_base, :dry_base, :wetted_warm, :fed_warm, :none_warm,
      ],
    }
    :healthy => Profile {
      telltale: [:core_working],
      typical: [
        :earthy, :loose_skin, :no_seepage, :steady_steam, :sponge, :mixed_bits, :edge_warm,
        :usual_height, :active, :balanced, :breathing, :neutral, :even_brown, :damp_base, :all_warm,
      ],
      rules_out: [
        :ammonia, :rotten_eggs, :vinegar, :garbage, :hard_crust, :slimy_skin, :scraps_showing,
        :dark_seepage, :ponded, :scavengers, :worms, :falls_apart, :streams, :uneven, :paste,
        :green_mats, :core_cold, :core_warm, :core_too_hot, :starved, :acid, :black_core,
        :pale_core, :packed, :layered, :sodden_base, :dry_base, :wetted_warm, :fed_warm, :none_warm,
      ],
    }
    :cooling => cooling_profile()
    :mature => Profile {
      telltale: [:crumbs, :worms, :none_warm],
      typical: [
        :earthy, :loose_skin, :no_vapor, :toadstools, :sponge, :core_cold, :edge_cool, :aged,
        :like_air, :neutral, :even_brown, :jar_earthy,
      ],
      rules_out: [
        :ammonia, :rotten_eggs, :vinegar, :garbage, :slimy_skin, :scraps_showing, :steady_steam,
        :vent_steam, :scavengers, :chunks, :green_mats, :unrotted, :core_working, :core_too_hot,
        :edge_hot, :young, :active, :starved, :acid, :black_core, :layered, :jar_ammonia, :jar_sour,
        :jar_putrid, :all_warm, :wetted_warm, :fed_warm,
      ],
    }
  }
}

// A cooling row is a healthy one that's losing its heat. Many faults leave the core lukewarm too,
// so it gives way to a telltale sign of any other suspect. Crumbs are the exception, since a sound
// row has them before it's mature.
fn cooling_profile() -> Profile {
  healthy = profile_of(:healthy)
  others = Suspect.all.filter(suspect => suspect != :cooling)
  against = healthy.rules_out + others.flat_map(other => profile_of(other).telltale)
  Profile {
    telltale: [:core_warm],
    typical: healthy.typical.filter(sign => sign is not :steady_steam | :edge_warm),
    rules_out: Sign.all.filter(sign => sign is not :core_warm | :crumbs and against.has(sign)),
  }
}
