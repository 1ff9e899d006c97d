// A caller for the tests to share. It cuts everything into pieces, checks that each step keeps its
// promises, and records what happened.

import filler { Filler, Problem, Refusal }

// The conditions in `truths` are true, and all others are false. `lists` says how many items each
// has. A name may be followed by item numbers, as in "name 1 2", to mean it only in those items.
pub data Site {
  values: List<(Text, Text)> = [],
  truths: List<Text> = [],
  fragments: List<(Text, Text)> = [],
  lists: List<(Text, Int)> = [],
}

// The sizes of the input's pieces and of the output buffers. Each list is used in a cycle.
pub data Pace { pieces: List<Size>, buffers: List<Size> }

// Each of `asked` ends with where it was asked, if that's in a list. `stopped_in` is the fragment
// and the lists at the end, as in "rows: courses 1, dishes 2".
pub data Outcome {
  output: List<u8> = [],
  asked: List<Text> = [],
  refusal: Refusal? = none,
  stopped_in: Text = "",
}

type Caller { filler: Filler = Filler(), outcome: Outcome = Outcome {}, calls: Size = 0 }

pub fn run_at(pace: Pace, template: [u8], site: Site) -> Outcome {
  var caller = Caller {}
  caller.send(template, site, pace, is_value: false)
  caller.outcome.stopped_in = caller.located(caller.filler.fragment_name() else "")
  caller.outcome
}

// Fills a template at several paces, and expects them all to agree.
pub fn run(template: Str, site: Site = Site {}) -> Outcome {
  whole = run_at(Pace { pieces: [4096], buffers: [4096] }, template, site)
  for piece in [1, 3, 4096] {
    for buffer in [1, 9, 4096] {
      expect run_at(Pace { pieces: [piece], buffers: [buffer] }, template, site) == whole
    }
  }

  whole
}

// Returns what a template becomes, or fails with its refusal.
pub fn filled(template: Str, site: Site = Site {}) -> Text {
  outcome = run(template, site)
  if outcome.refusal is some(refusal) { fail refusal }
  outcome.output.utf8_lossy()
}

// Fills a template whose only placeholder is `x`.
pub fn with_x(template: Str, value: Str) -> Text {
  filled(template, Site { values: [("x", value)] })
}

// Fills such a template at just one pace, for the tests that try thousands.
pub fn run_once(template: Str, value: Str) -> Outcome {
  run_at(Pace { pieces: [256], buffers: [256] }, template, Site { values: [("x", value)] })
}

pub const href = `<a href="`

// What a template writes inside an href, and why it's refused, if it is. `others` has the answers
// that aren't values.
pub fn link(template: Str, values: [(Text, Text)], others: Site = Site {}) -> (Text, Problem?) {
  outcome = run(href + template, Site { ..others, values })
  (outcome.output.utf8_lossy().trim_prefix(href), outcome.refusal?.problem)
}

// A name that the site lacks stands for itself, since a damaged template may ask for any name.
pub fn look_up(pairs: [(Text, Text)], name: Str) -> Text {
  pair = pairs.first_where(each => each.0 == name) else return name
  pair.1
}

// Whether a page may end in a link that only has slashes and references so far, after any `https:`.
pub fn ends_in_first_slashes(page: [u8]) -> Bool {
  opener = page.find_last_where(byte => byte is '"' | '\'' | ' ' | ',') else return false
  link = page[opener + 1..].utf8_lossy()
  slashes = link.trim_prefix("https:")
  not slashes.is_empty() and slashes.split('/').all(part => part.is_empty() or part[0] == '&')
}

fn Caller.send(edit self, source: [u8], site: Site, pace: Pace, is_value: Bool) {
  var rest = source
  while @outcome.refusal is none {
    piece = rest.first_items(pace.pieces[@calls % pace.pieces.size])
    var buffer = List.filled(pace.buffers[@calls % pace.buffers.size], u8(0))
    @calls += 1

    is_last = piece.size == rest.size
    step = if is_value {
      @filler.feed_value(piece, edit buffer, is_last)
    } else {
      @filler.feed(piece, edit buffer, is_last)
    }

    @outcome.output.extend(buffer[..step.written])
    rest = rest[step.consumed..]
    match step.pause {
      :needs_input => expect step.consumed == piece.size and not is_last
      :needs_room => expect step.written == buffer.size
      :needs_value => {
        @record(@filler.name())
        value = first_match(site.values, @keys(@item_numbers())) else copy @filler.name()
        @send(value, site, pace, is_value: true)
      }
      :needs_condition => {
        @record("?{@filler.name()}")
        @filler.answer(@keys(@item_numbers()).any(key => site.truths.has(key)))
      }
      :needs_item => {
        @record("*{@filler.name()}")
        var numbers = @item_numbers()
        item = numbers.pop() else panic("the list that's asked about isn't open")
        @filler.answer_item(item <= (first_match(site.lists, @keys(numbers)) else 0))
      }
      :needs_rewind(offset) => {
        @record("back to {offset}")
        expect @filler.lists().last()?.row_offset == offset
        rest = source[offset..]
      }
      :needs_fragment => {
        @record(">{@filler.name()}")
        @send(look_up(site.fragments, @filler.name()), site, pace, is_value: false)
      }
      :ended => {
        expect rest.is_empty()
        return
      }
      :refused(refusal) => @outcome.refusal = refusal
    }
  }
}

fn Caller.record(edit self, question: Text) { @outcome.asked.push(@located(question)) }

fn Caller.located(self, text: Str) -> Text {
  lists = @filler.lists().map(list => "{list.name} {list.item}")
  if lists.is_empty() { text } else { "{text}: {lists.join(", ")}" }
}

fn Caller.item_numbers(self) -> List<Int> { @filler.lists().map(list => list.item) }

// What the site may call the name that's being asked for, with the more exact key first.
fn Caller.keys(self, numbers: [Int]) -> List<Text> {
  [@filler.name() + numbers.map(number => " {number}").join(""), @filler.name()]
}

fn first_match<T: Copy>(pairs: [(Text, T)], keys: [Text]) -> T? {
  for key in keys {
    if pairs.first_where(pair => pair.0 == key) is some(found) { return found.1 }
  }

  none
}
