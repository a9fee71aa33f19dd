// Reads the words of one line of an outline file or a palette.
import ./picture { Label }

pub data Error { line: Int, problem: Text }

pub fn Error.message(self) -> Text { "line {@line}: {@problem}" }

pub type Words { pub readonly line: Int, rest: Str }

const blank = ascii_set(" \t")

pub fn Words.new(line: Int, text: Str) -> Words { Words { line, rest: text.trim_start() } }

pub fn Words.error(self, problem: Str) -> Error { Error { line: @line, problem } }

// The words of a text that doesn't start with a blank.
pub spec fn split(text: [u8]) -> [[u8]] {
  opaque

  decreases text.size
  claim (result.size == 0) == (text.size == 0)

  if text.size == 0 { return [] }

  end = text.find_where(byte => byte is ' ' | '\t') else return [text]
  [text[..end]] + split(text[end + 1..].trim_start())
}

pub spec fn is_word(word: [u8]) -> Bool {
  word.size > 0 and every byte in word { byte > ' ' }
}

pub spec fn each_after_a_space(list: [[u8]]) -> [u8] { list.flat_map(word => " " + word) }

// Words that are written with a space between them split back into those words.
pub proof fn splits_back(first: [u8], others: [[u8]]) {
  require is_word(first), every word in others { is_word(word) }
  require (first + each_after_a_space(others)).size <= Size.max_items()
  decreases others.size

  spec text = first + each_after_a_space(others)
  claim split(text) == [first] + others

  if others.size > 0 {
    tail = others[0] + each_after_a_space(others[1..])
    prove text == first + " " + tail
    prove text[first.size + 1..] == tail and tail.trim_start() == tail
    splits_back(others[0], others[1..])
  }
}

pub spec fn Words.remaining(self) -> [[u8]] { split(@rest) }
pub spec fn Words.bytes_left(self) -> Int { @rest.size }

pub fn Words.is_empty(self) -> Bool { @rest.is_empty() }

// Returns the next word, which is empty at the end of the line.
pub fn Words.peek(self) -> Str {
  claim result == if @is_empty() { "" } else { @remaining()[0] }

  @rest[..@rest.find_in(blank) else @rest.size]
}

pub fn Words.skip(edit self) {
  claim @remaining() == (old @remaining())[min(1, old @remaining().size)..]

  @skip_to(@rest[@peek().size..])
}

fn Words.skip_to(edit self, after: Str) {
  from after

  @rest = after.trim_start()
}

// Returns the error for a next word that isn't what it should be.
pub fn Words.expected(self, wanted: Str) -> Error {
  found = if @is_empty() { "the end of the line" } else { "\"{@peek()}\"" }
  @error("expected {wanted}, but found {found}")
}

pub fn Words.skip_if(edit self, keyword: Str) -> Bool {
  if @peek() != keyword { return false }
  @skip()
  true
}

pub fn Words.keyword(edit self, keyword: Str) {
  if not @skip_if(keyword) { fail @expected("\"{keyword}\"") }
}

// Reads the next word by `parse`, which returns none if the word isn't what's `wanted`.
pub fn Words.read<T: Plain>(edit self, wanted: Str, parse: fn(Str) -> T?) -> T {
  value = parse(@peek()) else fail @expected(wanted)
  @skip()
  value
}

// A label is the one character between two quotes, so even a space or a quote needs no escape.
pub fn Words.label(edit self) -> Label {
  (label, after) = @peek_label()
  @skip_to(after)
  label
}

// Reads a label as `label` does, but refuses a word that follows it with no blank between them.
pub fn Words.label_word(edit self) -> Label {
  (label, after) = @peek_label()
  @skip_to(after)
  if after.get(0) is some(next) and not blank.has(next) {
    fail @expected("a space after the label")
  }

  label
}

// Returns the next label, and the text after its closing quote.
fn Words.peek_label(self) -> (Label, Str) {
  if cut_quoted(@rest) is some((inside, after))
      and only_character(inside) is some(label)
      and picture.is_label(label) {
    return (label, after)
  }

  culprit = code_point_to_blame(@rest) else fail @expected("one character in quotes, such as 'a'")
  fail @error(picture.not_a_label(culprit))
}

// Returns what's in the quotes that the text starts with, and what's after them. The first code
// point never closes them, since it may be a quote itself.
fn cut_quoted(text: Str) -> (Str, Str)? {
  opened = try text.strip_prefix("'")
  (_, first_size) = try opened.bytes.decode_char(0)
  (others, after) = opened[first_size..].cut('\'')
  (opened[..first_size + others.size], try after)
}

fn only_character(text: Str) -> Char? {
  (first, size) = try text.bytes.decode_char(0)
  if size == text.size { first } else { none }
}

// Several code points can look like one character, so a refusal says which of them is wrong.
fn code_point_to_blame(text: Str) -> Char? {
  if cut_quoted(text) is some((inside, _)) {
    return inside.chars.first_where(character => not picture.is_label(character))
  }

  // With no closing quote, an invisible one may just be the tab after the label.
  unclosed = try text.strip_prefix("'")
  unclosed.chars.first_where(picture.is_half)
}

test "words are split at spaces and tabs, except in a label" {
  label = each('a', ' ', '\'', '🟥')
  var words = Words(1, "  first\t'{label}'  12 ")
  words.keyword("first")
  expect words.label() == label
  expect not words.skip_if("1")
  expect words.read("a number", word => word.to_int()) == 12
  expect words.is_empty()
}

test "a label is one visible character in quotes" {
  var words = Words(7, each("a", "''", "'ab'", "'a", "'\t'", ""))
  expect words.label() fails Error { line: 7, .. }
}

// What follows the closing quote is no part of the label, so it's never blamed.
test "the first code point in a label's quotes that a grid refuses is named in a grid's words" {
  others = "a ⬛\t\u{301}\u{200d}\u{fe0f}\u{1f1eb}\u{1f3fd}".char_list()
  held = [each(others + ['\''])] + [each(others), each(others)].first_items(each(0..3))
  inside = held.map(character => "{character}").join("")
  var words = Words(1, "'{inside}'" + each("", "\tnone", " \u{301}'"))
  _ = picture.parse(inside) catch :bad_label(_, _, refused) {
    expect words.label() fails Error { problem, .. } and problem == picture.not_a_label(refused)
    return
  }

  if held.size == 1 {
    expect words.label() == held[0]
  } else {
    expect words.label() fails Error { problem, .. } and problem.starts_with("expected one char")
  }
}

test "a label with no closing quote isn't blamed on the tab after it" {
  var words = Words(1, each("'a\tnone", "''\tnone"))
  expect words.label() fails Error { problem, .. } and problem.starts_with("expected one char")
}

test "a skin tone is named even if its label has no closing quote" {
  var words = Words(1, "'👍🏽\tnone")
  expect words.label() fails Error { problem, .. } and problem.starts_with("U+1F3FD is a skin tone")
}
