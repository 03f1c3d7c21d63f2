// What each suspect means, and what to do about it.
import ./suspects { Suspect }

pub table Order | label: Str {
  turn          | "Turn it"
  amend         | "Amend it, then turn it"
  rebuild       | "Rebuild it"
  routine       | "Turn it on schedule"
  leave         | "It needs no turning now"
  keep_out      | "Do not turn it"
}

// How much is added, against what the stretch holds.
pub table Ratio | label: Str           | twelfths: Int {
  half          | "one part to two"    | 6
  third         | "one part to three"  | 4
  quarter       | "one part to four"   | 3
  twelfth       | "one part to twelve" | 1
}

pub data Load { material: Text, ratio: Ratio }

// Other modules get the steps from `steps`, since Smoldering's depend on what has been seen. `load`
// is what the steps add by parts, and `extra` is whatever else they add.
pub type Remedy {
  pub readonly cause: Text,
  pub readonly order: Order,
  pub readonly load: Load? = none,
  pub readonly extra: Text? = none,
  steps: List<Text>,
}

pub fn remedy(suspect: Suspect) -> Remedy {
  match suspect {
    :waterlogged => Remedy {
      cause: "Water has filled the pores, so air can't get in.",
      order: :amend,
      load: Load { material: "dry chips, straw or screening overs", ratio: :third },
      steps: [
        "Lay dry chips, straw or screening overs along the row, about one part to three.",
        "Turn on a dry day, and again every other day until a handful stops dripping.",
        "Peak the ridge to shed rain, and keep the liquor out of the drains.",
      ],
    }
    :dry => Remedy {
      cause: "There is too little water for the microbes to work.",
      order: :amend,
      extra: "water",
      steps: [
        "Water while the machine passes, since water poured on top runs off.",
        "Stop when a handful feels like a damp sponge.",
        "Flatten the ridge to catch rain.",
      ],
    }
    :wet_foot => Remedy {
      cause: "The row stands in water, and is rotting from below.",
      order: :amend,
      extra: "a bed of coarse chips, on higher ground",
      steps: [
        "Cut a channel to let the water away.",
        "Move the row to higher ground, running down the slope and not across it.",
        "Rebuild it on a bed of coarse chips.",
      ],
    }
    :capped => Remedy {
      cause: "The surface has baked into a shell that keeps out air and rain.",
      order: :turn,
      extra: "a dressing of coarse overs, and water if it's dry",
      steps: [
        "Break the crust with one pass.",
        "Check a handful from under it, and water if it's dry.",
        "Dress the row with coarse overs so that it can't seal again.",
      ],
    }
    :compacted => Remedy {
      cause: "Fine material has settled until no air can pass.",
      order: :amend,
      load: Load { material: "coarse chips", ratio: :quarter },
      steps: [
        "Blend in coarse chips, about one part to four.",
        "Turn slowly, to fluff it without grinding it finer.",
        "Keep wheels off the flanks.",
      ],
    }
    :coarse => Remedy {
      cause: "The pieces are so large that drafts carry off the heat and the damp.",
      order: :amend,
      extra: "fines or manure (or regrind it), water, and a cover of finished compost",
      steps: [
        "Regrind it, or blend in fines or manure.",
        "Water it as it's mixed.",
        "Cover it with a layer of finished compost.",
      ],
    }
    :oversized => Remedy {
      cause: "The row is too big to breathe, and its weight crushes the base.",
      order: :rebuild,
      steps: [
        "Probe along the whole row for hot spots before you open it.",
        "Split it into two rows that the turner can straddle.",
      ],
    }
    :unmixed => Remedy {
      cause: "The loads were never blended, so each pocket has its own fault.",
      order: :turn,
      steps: [
        "Make two passes, one in each direction.",
        "Break up any mats with the loader.",
        "Key it again in three days, when it can be judged as one mix.",
      ],
    }
    :excess_nitrogen => Remedy {
      cause: "There is more nitrogen than the carbon can hold, and it's leaving as ammonia.",
      order: :amend,
      load: Load { material: "leaves, straw or sawdust", ratio: :half },
      extra: "a cover of finished compost",
      steps: [
        "Blend in leaves, straw or sawdust, about one part to two.",
        "Turn once to mix, then as seldom as the heat allows.",
        "Cover it with finished compost to trap the smell.",
      ],
    }
    :low_nitrogen => Remedy {
      cause: "The microbes have plenty of carbon, and too little nitrogen to use it.",
      order: :amend,
      load: Load { material: "grass, manure or food waste", ratio: :quarter },
      steps: [
        "Blend in grass, manure or food waste, about one part to four.",
        "Expect heat within three days.",
      ],
    }
    :soured => Remedy {
      cause: "Easy sugars have fermented, and the acid has stalled the row.",
      order: :amend,
      extra: "finished compost and dry chips",
      steps: [
        "Blend in finished compost and dry chips.",
        "Turn daily until the sharp smell goes, when the wind is away from neighbors.",
        "Hold off lime, which trades the sourness for ammonia.",
      ],
    }
    :alkaline => Remedy {
      cause: "Ash or lime has raised the pH, and is driving off the nitrogen.",
      order: :amend,
      extra: "leaves, bark or fruit pomace",
      steps: [
        "Take no more ash or lime into this row.",
        "Dilute it with leaves, bark or fruit pomace.",
      ],
    }
    :exposed_food => Remedy {
      cause: "Scraps on the surface are feeding pests and not the row.",
      order: :turn,
      extra: "a hand's depth of finished compost, as a cover",
      steps: [
        "Fold the scraps into the core.",
        "Cover the row at once with a hand's depth of finished compost, and again after each turn.",
      ],
    }
    :undersized => Remedy {
      cause: "The row loses heat faster than it can make it.",
      order: :rebuild,
      steps: [
        "Push it up shorter and taller, or join it to a row of the same age.",
        "Then leave it for a week.",
      ],
    }
    :chilled => Remedy {
      cause: "Cold weather is taking the heat out of a sound mix.",
      order: :leave,
      extra: "a blanket of finished compost, straw or a fleece",
      steps: [
        "Wait for a mild day, since turning now would lose what heat it has.",
        "Blanket it with finished compost, straw or a fleece.",
      ],
    }
    :overheating => Remedy {
      cause: "The core is hot enough to kill the microbes that do the work.",
      order: :turn,
      extra: "water, if it's drying",
      steps: [
        "Probe along the whole row first. Don't turn if any spot reaches the fire threshold.",
        "Turn to let the heat out, and water it evenly if it's drying.",
        "Rebuild it lower, and probe it daily.",
      ],
    }
    :smoldering => Remedy {
      cause: "Dry pockets are heating by themselves, and air could set them alight.",
      order: :keep_out,
      steps: [
        "Keep people and machines off the row, which may be hollow.",
        "Follow the yard's fire plan, and call the fire service.",
        "Have it opened only from the ends, a little at a time, with water standing by.",
      ],
    }
    :starting => Remedy {
      cause: "Nothing is wrong. A new row takes a few days to heat.",
      order: :leave,
      steps: ["Leave it for three days, and probe it again."],
    }
    :healthy => Remedy {
      cause: "Nothing is wrong. The row is hot, damp and breathing.",
      order: :routine,
      steps: ["Keep to the usual schedule, and go on logging its temperature."],
    }
    :cooling => Remedy {
      cause: "Nothing is wrong if the row has already had its hot spell.",
      order: :routine,
      steps: [
        "Check the temperature log, since these answers can't show whether the row ever got hot.",
        "If it did, keep to the turning schedule, and add nothing.",
        "If it never did, this finding doesn't hold, and the row needs a closer look.",
      ],
    }
    :mature => Remedy {
      cause: "Nothing is wrong. The row has cooled because it's finished.",
      order: :leave,
      steps: [
        "Move it to the curing pile, and free the space.",
        "Test its maturity before it's sold for seedlings.",
      ],
    }
  }
}

// Smoldering can lead on a single point, so the fire service waits for a sign of fire.
pub fn steps(suspect: Suspect, shows_fire: Bool) -> List<Text> {
  if suspect != :smoldering or shows_fire { return remedy(suspect).steps }

  [
    "Keep people and machines off the row, which may be hollow.",
    "Probe along the whole row, from the side.",
    "If a sign of fire shows, follow the yard's fire plan, and call the fire service.",
  ]
}

test "a remedy has a load just if its steps give parts, and the two agree" {
  for suspect in Suspect.all {
    found = remedy(suspect)
    in_parts = found.steps.filter(step => step.contains("part to"))
    if found.load is some(load) {
      expect in_parts is [step] and step.contains(load.material) and step.contains(load.ratio.label)
    } else {
      expect in_parts.is_empty()
    }
  }
}
