// Everything that an observation can show. A measurement's signs are bands, listed from the lowest
// up, and the yard's thresholds say where each one begins.
import ./questions { Question }

pub table Sign   | question: Question | label: Str        | detail: Str {
  earthy         | :smell             | "Earthy"          | "Forest floor or mushrooms"
  ammonia        | :smell             | "Ammonia"         | "Sharp, and stings the nose"
  rotten_eggs    | :smell             | "Rotten eggs"     | "Sulfur, swamp or drains"
  vinegar        | :smell             | "Vinegar"         | "Silage or sour milk"
  garbage        | :smell             | "Garbage"         | "Like an open bin"
  burnt          | :smell             | "Burnt"           | "Charcoal or barbecue"
  no_smell       | :smell             | "Hardly any"      | "Faint or dusty"

  loose_skin     | :crust             | "Loose"           | "No crust, and gives underfoot"
  hard_crust     | :crust             | "Hard cap"        | "Breaks in plates, and sheds rain"
  slimy_skin     | :crust             | "Slimy"           | "Shiny, slumped or smeared"
  dusty_skin     | :crust             | "Dusty"           | "Pale, and blows about"
  scraps_showing | :crust             | "Food showing"    | "Scraps lie in the open"
  frozen_skin    | :crust             | "Frozen"          | "Frost or snow stays on it"

  no_seepage     | :seepage           | "None"            | "The pad is dry on both sides"
  dark_seepage   | :seepage           | "Dark liquor"     | "Runs out all along the foot"
  patchy_seepage | :seepage           | "Wet spots"       | "Weeps here and there"
  ponded         | :seepage           | "Standing water"  | "Rain is dammed against the row"

  no_vapor       | :vapor             | "Nothing"         | "Not even on a cool morning"
  steady_steam   | :vapor             | "Even steam"      | "Gentle, all along the ridge"
  vent_steam     | :vapor             | "Steam vents"     | "Jets from a few cracks"
  smoke          | :vapor             | "Smoke"           | "Bluish, and doesn't melt away"

  no_life        | :life              | "Nothing much"    | "No more than the rest of the yard"
  flies          | :life              | "Flies"           | "Swarms, maggots or mosquitoes"
  scavengers     | :life              | "Scavengers"      | "Gulls, crows or rat runs"
  ants           | :life              | "Ants"            | "Nesting in the flank"
  toadstools     | :life              | "Toadstools"      | "Flushes of caps on the flank"
  worms          | :life              | "Worms"           | "Throughout, with seedlings on top"

  falls_apart    | :squeeze           | "Falls apart"     | "The glove stays dry"
  sponge         | :squeeze           | "Damp sponge"     | "Holds its shape, with a drop at most"
  drips          | :squeeze           | "Drips"           | "Several drops between the fingers"
  streams        | :squeeze           | "Streams"         | "Water runs down your wrist"
  uneven         | :squeeze           | "Each differs"    | "One is sodden and the next is dry"

  mixed_bits     | :texture           | "Mixed bits"      | "Coarse and fine together"
  crumbs         | :texture           | "Dark crumbs"     | "Like soil, with nothing to recognize"
  paste          | :texture           | "Dense fines"     | "Packs like putty"
  chunks         | :texture           | "Big chunks"      | "Sticks and chips, with few fines"
  green_mats     | :texture           | "Green mats"      | "Clumps of grass or manure"
  unrotted       | :texture           | "Unrotted browns" | "Leaves, straw or sawdust, as they came"

  core_cold      | :core              | "Cold"            | ""
  core_warm      | :core              | "Lukewarm"        | ""
  core_working   | :core              | "Working heat"    | ""
  core_too_hot   | :core              | "Too hot"         | ""
  core_fire      | :core              | "Fire risk"       | ""

  edge_cool      | :edge              | "Cool"            | ""
  edge_warm      | :edge              | "Warm"            | ""
  edge_hot       | :edge              | "Hot"             | ""
  edge_fire      | :edge              | "Fire risk"       | ""

  low            | :height            | "Low"             | ""
  usual_height   | :height            | "Usual"           | ""
  tall           | :height            | "Tall"            | ""

  young          | :age               | "New"             | ""
  active         | :age               | "Active"          | ""
  aged           | :age               | "Old"             | ""

  balanced       | :recipe            | "Usual blend"     | "Greens and browns in proportion"
  greens         | :recipe            | "Mostly greens"   | "Grass, manure or sludge"
  browns         | :recipe            | "Mostly browns"   | "Wood, leaves or straw"
  food           | :recipe            | "Much food"       | "Kitchen or fruit waste"
  limed          | :recipe            | "Ash or lime"     | "Including limed bedding"

  mild           | :weather           | "Mild"            | "Nothing to remark on"
  rain           | :weather           | "Heavy rain"      | "Or a thaw"
  drought        | :weather           | "Dry or windy"    | "Days of drying weather"
  frost          | :weather           | "Hard frost"      | "Freezing day and night"

  starved        | :oxygen            | "Starved"         | ""
  breathing      | :oxygen            | "Enough"          | ""
  like_air       | :oxygen            | "Like open air"   | ""

  acid           | :acidity           | "Acid"            | ""
  neutral        | :acidity           | "Near neutral"    | ""
  alkali         | :acidity           | "Alkaline"        | ""

  even_brown     | :inside            | "Even brown"      | "Moist and open right through"
  black_core     | :inside            | "Black and wet"   | "A greasy, stinking middle"
  pale_core      | :inside            | "Pale and dry"    | "Perhaps with ash-white mold"
  packed         | :inside            | "Packed solid"    | "The spade leaves a smooth wall"
  voids          | :inside            | "Open gaps"       | "The face collapses as you cut"
  layered        | :inside            | "Layers"          | "Each load is still separate"
  charred        | :inside            | "Charred"         | "Brittle black pockets, or embers"

  damp_base      | :base              | "Damp"            | "Firm, and drains freely"
  sodden_base    | :base              | "Sodden"          | "The hole fills with water"
  dry_base       | :base              | "Bone dry"        | "Dust right down to the pad"

  jar_earthy     | :jar_smell         | "Earthy"          | "Or of nothing at all"
  jar_ammonia    | :jar_smell         | "Ammonia"         | "Stings as the lid comes off"
  jar_sour       | :jar_smell         | "Sour"            | "Pickles or vomit"
  jar_putrid     | :jar_smell         | "Putrid"          | "Eggs or drains"

  all_warm       | :jar_heat          | "All three"       | "It only needed air and shelter"
  wetted_warm    | :jar_heat          | "Both wetted"     | "It needed water"
  fed_warm       | :jar_heat          | "Only the fed"    | "It needed nitrogen"
  none_warm      | :jar_heat          | "None"            | "Nothing wakes it"
}

pub fn signs_of(question: Question) -> List<Sign> {
  claim every sign: Sign { result.has(sign) == (sign.question == question) }

  Sign.all.filter(sign => sign.question == question)
}

// Turning a row that shows one of these would feed air to a fire.
pub fn Sign.warns_of_fire(self) -> Bool {
  self is :burnt | :smoke | :core_fire | :edge_fire | :charred
}

test "every question has a choice of signs, each with its own label" {
  for question in Question.all {
    labels = signs_of(question).map(sign => "{sign.label}")
    expect labels.size >= 3 and Set.of(labels).size == labels.size
  }
}
