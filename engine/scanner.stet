// Reads the template's tags with a state table, so that the input may stop at any byte.

import ./name { Name }
import ./problem { Problem }

pub type Tag =
  | value      // {{name}}
  | when       // {{?name}}
  | unless     // {{!name}}
  | otherwise  // {{:}}
  | end        // {{/}}
  | fragment   // {{>name}}
  | comment    // {{# anything}}
  | brace      // {{{}}, or a lone { that turned out not to open a tag

pub type Token = nothing | tag(Tag) | invalid(Problem)

type State =
  | text
  | one_brace
  | opened
  | before_name
  | in_name
  | before_close
  | closing
  | in_comment
  | comment_closing

type Action = skip | begin(Tag) | begin_value | add_to_name | finish | release_brace | reject

type Class =
  | open
  | close
  | blank
  | word
  | joiner
  | question
  | bang
  | colon
  | slash
  | angle
  | hash
  | other

table class_of(byte: u8) -> Class {
  '{'                                        => :open
  '}'                                        => :close
  ' ' or '\t' or '\r' or '\n'                => :blank
  'a'..='z' or 'A'..='Z' or '0'..='9' or '_' => :word
  '.' or '-'                                 => :joiner
  '?'                                        => :question
  '!'                                        => :bang
  ':'                                        => :colon
  '/'                                        => :slash
  '>'                                        => :angle
  '#'                                        => :hash
  else                                       => :other
}

table transition(state: State, class: Class) -> (State, Action) {
  :text                           | :open            => (:one_brace, :skip)
  :one_brace                      | :open            => (:opened, :skip)
  :one_brace                      | _                => (:text, :release_brace)
  :opened                         | :blank           => (:opened, :skip)
  :opened                         | :word            => (:in_name, :begin_value)
  :opened                         | :question        => (:before_name, :begin(:when))
  :opened                         | :bang            => (:before_name, :begin(:unless))
  :opened                         | :angle           => (:before_name, :begin(:fragment))
  :opened                         | :colon           => (:before_close, :begin(:otherwise))
  :opened                         | :slash           => (:before_close, :begin(:end))
  :opened                         | :open            => (:before_close, :begin(:brace))
  :opened                         | :hash            => (:in_comment, :begin(:comment))
  :before_name                    | :blank           => (:before_name, :skip)
  :before_name                    | :word            => (:in_name, :add_to_name)
  :in_name                        | :word or :joiner => (:in_name, :add_to_name)
  :in_name or :before_close       | :blank           => (:before_close, :skip)
  :in_name or :before_close       | :close           => (:closing, :skip)
  :closing or :comment_closing    | :close           => (:text, :finish)
  :in_comment                     | :close           => (:comment_closing, :skip)
  :in_comment or :comment_closing | _                => (:in_comment, :skip)
  _                               | _                => (state, :reject)
}

pub type Scanner {
  state: State = :text,
  tag: Tag = :value,
  pub readonly name: Name = Name(),  // It's the name in the latest tag.
}

pub fn Scanner.new() -> Scanner { Scanner {} }

// Between tags, the caller deals with the text itself, and only scans from the next brace.
pub fn Scanner.is_between_tags(self) -> Bool { @state is :text }

// Scans to the end of a tag, a byte that's wrong or the end of the input. Returns where it stopped,
// and what it found.
pub fn Scanner.scan(edit self, input: [u8]) -> (Size, Token) {
  for at, byte in input {
    (state, action) = transition(@state, class_of(byte))
    @state = state
    match action {
      :skip => {}
      :begin(tag) => @begin(tag)
      :begin_value => {
        @begin(:value)
        @name.push(byte)
      }
      :add_to_name if @name.is_full() => return (at, :invalid(:name_too_long))
      :add_to_name => @name.push(byte)
      :finish => return (at + 1, :tag(@tag))
      :release_brace => return (at, :tag(:brace))
      :reject => return (at, :invalid(:malformed_tag))
    }
  }

  (input.size, :nothing)
}

// Returns what was left half read when a template or a fragment ended.
pub fn Scanner.finish(edit self) -> Token {
  match replace(edit @state, :text) {
    :text => :nothing
    :one_brace => :tag(:brace)
    else => :invalid(:unclosed_tag)
  }
}

fn Scanner.begin(edit self, tag: Tag) {
  @tag = tag
  @name.clear()
}
