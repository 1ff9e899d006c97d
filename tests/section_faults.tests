// A template's sections are judged alike however often the filler goes back, and whatever it skips.

import filler { Refusal }
import ./caller { Pace, Site, run_at }

type Open = first_branch | row | separator | else_branch

// Reads the tags once, without any answers.
fn first_fault(tags: [Text]) -> Refusal? {
  var open = List<Open>(), offset = 0
  for tag in tags {
    offset += tag.size
    match (tag[2], open.last()) {
      ('?', _) => open.push(:first_branch)
      ('*', _) => open.push(:row)
      (',', some(:row)) => open[open.size - 1] = :separator
      (',', _) => return Refusal { problem: :misplaced_separator, offset }
      (_, none) => return Refusal { problem: :no_open_section, offset }
      (':', some(:else_branch)) => return Refusal { problem: :second_else, offset }
      (':', _) => open[open.size - 1] = :else_branch
      else => _ = open.pop()
    }
  }

  if open.is_empty() { none } else { Refusal { problem: :unclosed_section, offset } }
}

test "every run of up to six section tags has the same fault, whatever the answers" {
  choices: List<Text> = [`{{*a}}`, `{{?b}}`, `{{,}}`, `{{:}}`, `{{/}}`]
  site = Site { lists: [("a", each(0..=2))], truths: if each(true, false) { ["b"] } else { [] } }
  var runs: List<List<Text>> = [[]]
  for _ in 0..6 {
    longer = runs.flat_map(tags => choices.map(tag => tags + [tag]))
    for tags in longer {
      expect run_at(Pace { pieces: [64], buffers: [1] }, tags.join(""), site).refusal
        == first_fault(tags)
    }

    // Nothing after a refused tag is read.
    runs = longer.filter(tags => first_fault(tags)?.problem is none | some(:unclosed_section))
  }
}
