// The loop of the tests in which two tabs act at random, and are read back against a model.
import random

// Goes on until each of the kinds has been taken this many times. A draw is made from all the
// kinds, with `favor` more chances for each step that's still owed. `try_step` is told which of
// the two tabs acts, and returns false if the step doesn't apply just now.
pub fn take_random_steps<Step: Equal + Copy>(
  kinds: [Step],
  seed: Int,
  times: Size,
  favor: Size,
  try_step: fn(Int, Step, edit random.Rng) -> Bool,
) {
  var rng = random.new(seed)
  var owed = repeated(kinds, times)
  while not owed.is_empty() {
    choices = repeated(owed, favor) + kinds
    (acting, step) = (rng.below(2), choices[rng.below(choices.size)])
    if try_step(acting, step, edit rng) and owed.find(step) is some(index) {
      _ = owed.remove(index)
    }
  }
}

fn repeated<Step: Copy>(steps: [Step], times: Size) -> List<Step> {
  var all = List<Step>()
  for _ in 0..times { all.extend(steps) }
  all
}
