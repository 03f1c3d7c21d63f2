// The shapes in a cross-section. The origin is on the pad, under the ridge of a row that's 190 wide
// and 72 tall. A subpath of no length is drawn as a dot.
import random
import ../key/questions { Question }
import ../key/signs { Sign }

pub const mound = "M-95 0C-68-10-54-72 0-72C54-72 68-10 95 0Z"
pub const core = "M-46-6C-42-28-26-48 0-48C26-48 42-28 46-6Z"

const cap = "M-74-17C-58-38-42-72 0-72C42-72 58-38 74-17"
const fumes = "M62-56q4-5 8-2t8-2t8-2M68-46q4-5 8-2t8-2t8-2M54-66q4-5 8-2t8-2t8-2"

// The grain of the heap, which is the same in every drawing.
pub const specks = scatter(150)

fn scatter(count: Int) -> Text {
  var rng = random.new(7), path = ""
  for _ in 0..count {
    x = rng.below(161) - 80
    headroom = 68 - x.abs() * 3 / 4
    path.add("M{x} {-2 - rng.below(headroom - 3)}l{rng.below(5) - 2} {rng.below(3) - 1}")
  }

  path
}

// What a sign adds to the drawing, if it's one that can be seen or smelled from outside.
pub table mark(sign: Sign) -> Str? {
  :ammonia or :rotten_eggs or :vinegar or :garbage or :burnt => fumes
  :hard_crust or :slimy_skin or :dusty_skin or :scraps_showing or :frozen_skin => cap
  :dark_seepage   => "M-110 1.5H110"
  :patchy_seepage => "M-106 1.5h16M-72 1.5h8M88 1.5h12"
  :ponded         => "M-110-7H-85L-95 0H-110Z"
  :sodden_base    => "M-80-3H80"
  :steady_steam   => "M-26-73q-5-6 0-11t0-11M-9-78q-5-6 0-11t0-11M9-78q-5-6 0-11t0-11M26-73q-5-6 0-11t0-11"
  :vent_steam     => "M-16-74l-5-22M-16-74l2-24M20-73l6-22M20-73l-1-24"
  :smoke          => "M0-76q-9-7 0-12t12-10"
  :flies          => "M-62-58h0M-70-50h0M-54-68h0M-76-62h0M-66-72h0M-82-44h0"
  :scavengers     => "M-84-66q5-6 9 0q4-6 9 0M-62-84q4-5 8 0q4-5 8 0"
  :ants           => "M-86-10h0M-81-14h0M-77-19h0M-73-24h0M-69-29h0M-66-35h0"
  :toadstools     => "M-60-38v-7m-5 0q5-7 10 0zM-72-22v-6m-4 0q4-6 8 0z"
  :worms          => "M-14-71v-9q-7 0-7-6q7 0 7 6q0-6 7-6q0 6-7 6M20-70v-7q-5 0-5-5q5 0 5 5q0-5 5-5q0 5-5 5"
  :layered        => "M-62-16H62M-52-34H52M-36-54H36"
  :voids          => "M-50-14h0M-30-46h0M34-42h0M54-12h0M6-58h0"
  :black_core or :pale_core or :packed or :charred => "M-24-11H24"
  else            => none
}

// Where in the cross-section an observation is made.
pub table spot(question: Question) -> (Int, Int)? {
  :smell                           => (82, -56)
  :crust                           => (-52, -46)
  :seepage                         => (98, -1)
  :vapor                           => (0, -88)
  :life                            => (-70, -30)
  :squeeze or :texture or :acidity => (46, -30)
  :edge                            => (-48, -40)
  :height                          => (0, -74)
  :core or :oxygen or :inside or :jar_smell or :jar_heat => (0, -41)
  :base                            => (56, -3)
  :age or :recipe or :weather      => none
}
