// Makes inputs for the tests out of scraps.

import random

pub fn pick<T: Copy>(edit rng: random.Rng, choices: [T]) -> T { choices[rng.below(choices.size)] }

// Joins `count` scraps, each of which is picked afresh.
pub fn jumble(edit rng: random.Rng, scraps: [Text], count: Size) -> Text {
  List.filled_by(count, _ => pick(edit rng, scraps)).join("")
}
