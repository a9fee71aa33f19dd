// Reads the words of one line of an outline file or a palette.
import ./picture { Label }

pub data Error { line: Int, problem: Text }

pub fn Error.message(self) -> Text { "line {@line}: {@problem}" }

pub type Words { pub readonly line: Int, rest: Str }

const blank = ascii_set(" \t")

pub fn Words.new(line: Int, text: Str) -> Words { Words { line, rest: text.trim_start() } }

pub fn Words.error(self, problem: Str) -> Error { Error { line: @line, problem } }

// The words of a text that doesn't start with a blank.
pub spec fn split(text: [u8]) -> [[u8]] {
  opaque

  decreases text.size
  claim (result.size == 0) == (text.size == 0)

  if text.size == 0 { return [] }

  end = text.find_where(byte => byte is ' ' | '\t') else return [text]
  [text[..end]] + split(text[end + 1..].trim_start())
}

pub spec fn is_word(word: [u8]) -> Bool {
  word.size > 0 and every byte in word { byte > ' ' }
}

pub spec fn each_after_a_space(list: [[u8]]) -> [u8] { list.flat_map(word => " " + word) }

// Words that are written with a space between them split back into those words.
pub proof fn splits_back(first: [u8], others: [[u8]]) {
  require is_word(first), every word in others { is_word(word) }
  require (first + each_after_a_space(others)).size <= Size.max_items()
  decreases others.size

  spec text = first + each_after_a_space(others)
  claim split(text) == [first] + others

  if others.size > 0 {
    tail = others[0] + each_after_a_space(others[1..])
    prove text == first + " " + tail
    prove text[first.size + 1..] == tail and tail.trim_start() == tail
    splits_back(others[0], others[1..])
  }
}

pub spec fn Words.remaining(self) -> [[u8]] { split(@rest) }
pub spec fn Words.bytes_left(self) -> Int { @rest.size }

pub fn Words.is_empty(self) -> Bool { @rest.is_empty() }

// Returns the next word, which is empty at the end of the line.
pub fn Words.peek(self) -> Str {
  claim result == if @is_empty() { "" } else { @remaining()[0] }

  @rest[..@rest.find_in(blank) else @rest.size]
}

pub fn Words.skip(edit self) {
  claim @remaining() == (old @remaining())[min(1, old @remaining().size)..]

  @skip_bytes(@peek().size)
}

fn Words.skip_bytes(edit self, count: Size) { @rest = @rest[count..].trim_start() }

// Returns the error for a next word that isn't what it should be.
pub fn Words.expected(self, wanted: Str) -> Error {
  found = if @is_empty() { "the end of the line" } else { "\"{@peek()}\"" }
  @error("expected {wanted}, but found {found}")
}

pub fn Words.skip_if(edit self, keyword: Str) -> Bool {
  if @peek() != keyword { return false }
  @skip()
  true
}

pub fn Words.keyword(edit self, keyword: Str) {
  if not @skip_if(keyword) { fail @expected("\"{keyword}\"") }
}

// Reads the next word by `parse`, which returns none if the word isn't what's `wanted`.
pub fn Words.read<T: Plain>(edit self, wanted: Str, parse: fn(Str) -> T?) -> T {
  value = parse(@peek()) else fail @expected(wanted)
  @skip()
  value
}

// A label is the one character between two quotes, so even a space or a quote needs no escape.
pub fn Words.label(edit self) -> Label {
  if @rest.starts_with("'") and @rest.bytes.decode_char(1) is some((label, size)) {
    if @rest.get(1 + size) == '\'' {
      if not picture.is_label(label) { fail @error(picture.not_a_label(label)) }
      @skip_bytes(size + 2)
      return label
    }

    // Several code points can look like one character, so say which of them is wrong. With no
    // closing quote, an invisible one may just be the tab after the label.
    (others, after_quote) = @rest[1 + size..].cut('\'')
    culprit = ([label] + others.char_list()).first_where(character => {
      if after_quote is none { picture.is_half(character) } else { not picture.is_label(character) }
    })

    if culprit is some(character) { fail @error(picture.not_a_label(character)) }
  }

  fail @expected("one character in quotes, such as 'a'")
}

// Reads a label as `label` does, but refuses a word that follows it with no blank between them.
pub fn Words.label_word(edit self) -> Label {
  before = @rest
  label = @label()
  if before.get(label.utf8_size() + 2) is some(next) and not blank.has(next) {
    fail @expected("a space after the label")
  }

  label
}

test "words are split at spaces and tabs, except in a label" {
  label = each('a', ' ', '\'', '🟥')
  var words = Words(1, "  first\t'{label}'  12 ")
  words.keyword("first")
  expect words.label() == label
  expect not words.skip_if("1")
  expect words.read("a number", word => word.to_int()) == 12
  expect words.is_empty()
}

test "a label is one visible character in quotes" {
  var words = Words(7, each("a", "''", "'ab'", "'a", "'\t'", ""))
  expect words.label() fails Error { line: 7, .. }
}

// What follows the closing quote is no part of the label, so it's never blamed.
test "the first code point in a label's quotes that a grid refuses is named in a grid's words" {
  others = "a ⬛\t\u{301}\u{200d}\u{fe0f}\u{1f1eb}\u{1f3fd}".char_list()
  held = [each(others + ['\''])] + [each(others), each(others)].first_items(each(0..3))
  inside = held.map(character => "{character}").join("")
  var words = Words(1, "'{inside}'" + each("", "\tnone", " \u{301}'"))
  _ = picture.parse(inside) catch :bad_label(_, _, refused) {
    expect words.label() fails Error { problem, .. } and problem == picture.not_a_label(refused)
    return
  }

  if held.size == 1 {
    expect words.label() == held[0]
  } else {
    expect words.label() fails Error { problem, .. } and problem.starts_with("expected one char")
  }
}

test "a label with no closing quote isn't blamed on the tab after it" {
  var words = Words(1, each("'a\tnone", "''\tnone"))
  expect words.label() fails Error { problem, .. } and problem.starts_with("expected one char")
}

test "a skin tone is named even if its label has no closing quote" {
  var words = Words(1, "'👍🏽\tnone")
  expect words.label() fails Error { problem, .. } and problem.starts_with("U+1F3FD is a skin tone")
}
