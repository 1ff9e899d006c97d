// Makes inputs for the tests out of scraps.

import random

pub fn pick<T: Copy>(edit rng: random.Rng, choices: [T]) -> T { choices[rng.below(choices.size)] }

// Joins `count` scraps, each of which is picked afresh.
pub fn jumble(edit rng: random.Rng, scraps: [Text], count: Size) -> Text {
  List.filled_by(count, _ => pick(edit rng, scraps)).join("")
}

// Each run of up to `size` of the scraps.
pub fn runs_of(scraps: [Text], size: Size) -> List<Text> {
  var runs: List<Text> = [""]
  for _ in 0..size {
    runs = [""] + runs.flat_map(start => scraps.map(scrap => start + scrap))
  }

  runs
}
