// The observations that the key can ask for.

// How much trouble an observation is, from the least to the most.
pub table Effort | label: Str {
  glance         | "Walk past"
  hand           | "By hand"
  probe          | "Probe and tape"
  book           | "Yard book"
  meter          | "Meters"
  dig            | "Digging"
  jar            | "Overnight jars"
}

// A fragile clue is one that turning the row wipes out.
pub table Question | title: Str    | effort: Effort | is_fragile: Bool | prompt: Str {
  smell            | "Smell"       | :glance        | true             | "What does it smell of?"
  crust            | "Crust"       | :glance        | true             | "What is the surface like?"
  seepage          | "Seepage"     | :glance        | true             | "Is there liquid at the foot?"
  vapor            | "Vapor"       | :glance        | true             | "What rises from the ridge?"
  life             | "Life"        | :glance        | true             | "What is living on it?"
  squeeze          | "Squeeze"     | :hand          | true             | "How does a handful squeeze?"
  texture          | "Texture"     | :hand          | true             | "What is the handful made of?"
  core             | "Core"        | :probe         | true             | "How hot is the core?"
  edge             | "Edge"        | :probe         | true             | "How hot is the edge?"
  height           | "Height"      | :probe         | false            | "How tall is the row?"
  age              | "Age"         | :book          | false            | "How old is the row?"
  recipe           | "Recipe"      | :book          | false            | "What went into it?"
  weather          | "Weather"     | :book          | false            | "What has the weather been?"
  oxygen           | "Oxygen"      | :meter         | true             | "How much oxygen is in the core?"
  acidity          | "pH"          | :meter         | true             | "What is its pH?"
  inside           | "Inside"      | :dig           | true             | "What does a cut face show?"
  base             | "Base"        | :dig           | true             | "What is it like underneath?"
  jar_smell        | "Sealed jar"  | :jar           | true             | "What does the sealed jar smell of?"
  jar_heat         | "Reheat jars" | :jar           | true             | "Which jar warmed up overnight?"
}

pub table method(question: Question) -> Str {
  :smell     => "Stand just downwind, before you disturb anything."
  :crust     => "Look along the flank, and tap it with a boot."
  :seepage   => "Walk both sides, and look where the row meets the pad."
  :vapor     => "It shows best early in the day, against something dark."
  :life      => "Watch the flank for a minute, and pick what you see most of."
  :squeeze   => "With a glove on, reach in to the elbow and squeeze hard. Try three places."
  :texture   => "Break a handful open on your palm."
  :core      => "Push the long probe to the middle, and wait for the needle to settle."
  :edge      => "Probe one hand deep, halfway up the flank."
  :height    => "Measure from the pad to the ridge."
  :age       => "Count from the day it was built, and not from its last turn."
  :recipe    => "Go by the loads that were logged for this part of the row."
  :weather   => "Think back over the past week."
  :oxygen    => "Draw from the middle until the meter holds steady."
  :acidity   => "Stir one scoop from elbow depth into five of clean water."
  :inside    => "Cut in to the middle. Never open a row that may be burning."
  :base      => "Dig in at the foot until you reach the pad."
  :jar_smell => "Half fill a jar with damp material from the core. Seal it, and keep it warm overnight."
  :jar_heat  => "Loosely fill three insulated jars from the core: one as it is, one wetted, and one wetted and fed a pinch of urea. Leave them indoors overnight."
}

pub fn Question.needs_jar(self) -> Bool { @effort == :jar }

// Whether it takes an arm or a spade in the row. The pH is of a scoop from elbow depth.
pub fn Question.reaches_in(self) -> Bool { @effort is :hand | :dig | :jar or self == :acidity }
