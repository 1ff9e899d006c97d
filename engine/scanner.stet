// Reads the template's tags with a state table, so that the input may stop at any byte.

part proofs/spelling

import ./name { Name }
import ./problem { Problem }

// A boundary is where a section, a branch, a row or a fragment begins or ends. The text on its two
// sides wasn't written side by side, so link.stet doesn't let a link's first slashes join there.
pub table Tag | is_boundary: Bool {
  value       | false  // {{name}}
  lines       | false  // {{+name}}
  when        | true   // {{?name}}
  unless      | true   // {{!name}}
  list        | true   // {{*name}}
  separator   | true   // {{,}}
  otherwise   | true   // {{:}}
  end         | true   // {{/}}
  fragment    | true   // {{>name}}
  comment     | false  // {{# anything}}
  brace       | false  // {{{}}, or a lone { that turned out not to open a tag
}

pub type Token = nothing | tag(Tag) | invalid(Problem)

type State =
  | text
  | one_brace
  | opened
  | before_name
  | in_name
  | before_close
  | closing
  | in_comment
  | comment_closing

type Action = skip | begin(Tag) | begin_value | add_to_name | finish | release_brace | reject

type Class =
  | open
  | close
  | blank
  | word
  | joiner
  | plus
  | question
  | bang
  | star
  | comma
  | colon
  | slash
  | angle
  | hash
  | other

table class_of(byte: u8) -> Class {
  '{'                                        => :open
  '}'                                        => :close
  ' ' or '\t' or '\r' or '\n'                => :blank
  'a'..='z' or 'A'..='Z' or '0'..='9' or '_' => :word
  '.' or '-'                                 => :joiner
  '+'                                        => :plus
  '?'                                        => :question
  '!'                                        => :bang
  '*'                                        => :star
  ','                                        => :comma
  ':'                                        => :colon
  '/'                                        => :slash
  '>'                                        => :angle
  '#'                                        => :hash
  else                                       => :other
}

// One lookup is much faster than testing a byte against the rows above.
const classes: [Class; 256] = make_classes()

fn make_classes() -> [Class; 256] {
  var made = [Class.other; 256]
  for byte in 0..256 { made[byte] = class_of(u8(byte)) }
  made
}

table transition(state: State, class: Class) -> (State, Action) {
  :text                           | :open            => (:one_brace, :skip)
  :one_brace                      | :open            => (:opened, :skip)
  :one_brace                      | _                => (:text, :release_brace)
  :opened                         | :blank           => (:opened, :skip)
  :opened                         | :word            => (:in_name, :begin_value)
  :opened                         | :plus            => (:before_name, :begin(:lines))
  :opened                         | :question        => (:before_name, :begin(:when))
  :opened                         | :bang            => (:before_name, :begin(:unless))
  :opened                         | :star            => (:before_name, :begin(:list))
  :opened                         | :angle           => (:before_name, :begin(:fragment))
  :opened                         | :comma           => (:before_close, :begin(:separator))
  :opened                         | :colon           => (:before_close, :begin(:otherwise))
  :opened                         | :slash           => (:before_close, :begin(:end))
  :opened                         | :open            => (:before_close, :begin(:brace))
  :opened                         | :hash            => (:in_comment, :begin(:comment))
  :before_name                    | :blank           => (:before_name, :skip)
  :before_name                    | :word            => (:in_name, :add_to_name)
  :in_name                        | :word or :joiner => (:in_name, :add_to_name)
  :in_name or :before_close       | :blank           => (:before_close, :skip)
  :in_name or :before_close       | :close           => (:closing, :skip)
  :closing or :comment_closing    | :close           => (:text, :finish)
  :in_comment                     | :close           => (:comment_closing, :skip)
  :in_comment or :comment_closing | _                => (:in_comment, :skip)
  _                               | _                => (state, :reject)
}

pub type Scanner {
  state: State = :text,
  tag: Tag = :value,
  pub readonly name: Name = Name(),  // It's the name in the latest tag, or the one recalled since.
}

pub fn Scanner.new() -> Scanner { Scanner {} }

// Between tags, the caller deals with the text itself, and only scans from the next brace.
pub fn Scanner.is_between_tags(self) -> Bool { @state is :text }

// Scans to the end of a tag, a byte that's wrong or the end of the input. Returns where it stopped,
// and what it found.
pub fn Scanner.scan(edit self, input: [u8]) -> (Size, Token) {
  claim (old self).scan_by_byte(input) == Scan { scanner: self, size: result.0, token: result.1 }

  spec whole = @scan_by_byte(input)
  for at, byte in input {
    invariant whole == @scan_by_byte(input[at..]).preceded_by(at)

    (size, token) = @step(byte)
    if token is not :nothing { return (at + size, token) }
  }

  (input.size, :nothing)
}

// Returns 1 if the byte was consumed and 0 if it wasn't, and what it completed.
inline fn Scanner.step(edit self, byte: u8) -> (Size, Token) {
  (state, action) = transition(@state, classes[byte])
  @state = state
  match action {
    :skip => {}
    :begin(tag) => @begin(tag)
    :begin_value => {
      @begin(:value)
      @name.push(byte)
    }
    :add_to_name if @name.is_full() => return (0, :invalid(:name_too_long))
    :add_to_name => @name.push(byte)
    :finish => return (1, :tag(@tag))
    :release_brace => return (0, :tag(:brace))
    :reject => return (0, :invalid(:malformed_tag))
  }

  (1, :nothing)
}

// Returns what was left half read when a template or a fragment ended.
pub fn Scanner.finish(edit self) -> Token {
  match replace(edit @state, :text) {
    :text => :nothing
    :one_brace => :tag(:brace)
    else => :invalid(:unclosed_tag)
  }
}

// The tag that ends a list's row has no name of its own, so it's given the list's.
pub fn Scanner.recall(edit self, name: Name) { @name = name }

fn Scanner.begin(edit self, tag: Tag) {
  @tag = tag
  @name.clear()
}

// The rest is for claims, which can't call a function that edits its argument.
pub fn Scanner.after(self, byte: u8) -> (Scanner, Size, Token) {
  claim never panics
  claim result.1 == 1
    or result.1 == 0
      and (result.2 is :invalid(_)
        or (result.2 == :tag(:brace) and result.0.is_between_tags() and not @is_between_tags()))

  var next = self
  (size, token) = next.step(byte)
  (next, size, token)
}

pub spec data Scan { scanner: Scanner, size: Int, token: Token }

spec fn Scan.preceded_by(self, size: Int) -> Scan { Scan { ..self, size: size + @size } }

pub spec fn Scanner.scan_by_byte(self, input: [u8]) -> Scan {
  claim 0 <= result.size <= input.size

  if input.size == 0 { return Scan { scanner: self, size: 0, token: :nothing } }
  (scanner, size, token) = @after(input[0])
  if token is not :nothing { return Scan { scanner, size, token } }
  scanner.scan_by_byte(input[1..]).preceded_by(1)
}
