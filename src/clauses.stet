// Splits lines into clauses of whole words. No phrase or negation reaches from one clause into the
// next.
import unicode
import ./lines { Line }

part proofs/clauses

// The word is at start..end in its text or subject, in bytes. `key` is its spelling for
// comparisons.
pub data Word { start: Size, end: Size, key: Text }

pub data Clause { words: List<Word> }

pub fn key_of(spelling: Str) -> Text {
  var key = ""
  for char in spelling.chars {
    key.push_char(if is_apostrophe(char) { '\'' } else { small(char) })
  }

  key
}

// "İ" and the Kelvin sign are left alone, or they'd spell built-in phrases with an "i" or a "k".
fn small(char: Char) -> Char {
  if Int(char) < 128 { return char.lower_ascii() }
  lower = unicode.lower_char(char)
  if Int(lower) < 128 { char } else { lower }
}

pub spec fn keys_of(words: [Word]) -> [Text] { words.map(word => word.key) }

pub spec fn Word.is_on(self, line: Line) -> Bool {
  line.start <= @start < @end <= line.start + line.text.size
    and line.text.slice(@start - line.start, @end - line.start) is some(spelling)
    and key_of(spelling) == @key
    and not follows_word_char(line.text, @start - line.start)
    and not has_word_char(line.text, @end - line.start)
}

// "Down" isn't a word of "countdown", since a letter ends just where it starts.
spec fn follows_word_char(text: [u8], at: Int) -> Bool {
  any size in 1..=4 {
    text.decode_char(at - size) is some((char, width)) and width == size and is_word_char(char)
  }
}

pub spec fn all_on(words: [Word], own: [Line]) -> Bool {
  every word in words {
    any line in own { word.is_on(line) }
  }
}

pub fn split(own: [Line]) -> List<Clause> {
  claim every clause in result { all_on(clause.words, own) }

  // No word is lost or added, and it makes no difference where in the ticket a line is.
  claim result.map(clause => keys_of(clause.words)) == clauses_of(lines.texts(own))

  var clauses = List<Clause>(), words = List<Word>()
  spec texts = lines.texts(own)
  for number, line in own {
    invariant finished(clauses, words, tokens_of(texts[number..])) == clauses_of(texts)

    spec below = tokens_of(texts[number + 1..])
    prove tokens_of(texts[number..]) == line_start(line.text) + (tokens_from(line.text, 0) + below)
    if not is_wrapped(line.text) { end_clause(edit clauses, edit words) }

    var at = 0
    while line.text.bytes.decode_char(at) is some((char, size)) {
      invariant all_on(words, own) and every clause in clauses { all_on(clause.words, own) }
      invariant not (follows_word_char(line.text, at) and has_word_char(line.text, at))
      invariant finished(clauses, words, tokens_from(line.text, at) + below) == clauses_of(texts)

      if has_word_char(line.text, at) {
        end = word_end(line.text, at + size)
        key = key_of(line.text[at..end])
        words.push(Word { start: line.start + at, end: line.start + end, key })
        at = end + joining_hyphen_size(line.text, end)
      } else {
        prove not is_word_char('\u{20e3}')  // So no word begins straight after a keycap's digit.
        if not is_spacing(char) { end_clause(edit clauses, edit words) }
        at += size
      }
    }
  }

  end_clause(edit clauses, edit words)
  clauses
}

fn end_clause(edit clauses: List<Clause>, edit words: List<Word>) {
  if not words.is_empty() { clauses.push(Clause { words: replace(edit words, []) }) }
}

// Mail programs break long sentences anywhere, while people often end one with just a new line.
// A small letter at the start is the best sign of which this is.
fn is_wrapped(line: Str) -> Bool {
  for char in line.chars {
    if not (char.is_space() or unicode.is_default_ignorable(char)) { return unicode.is_lower(char) }
  }

  false
}

// Returns the end of the word that has been read as far as `from`.
fn word_end(text: [u8], from: Int) -> Int {
  claim result == end_of_word(text, from) and not has_word_char(text, result)

  var end = from
  while text.decode_char(end) is some((char, size)) {
    is_inside = has_word_char(text, end) or (is_joiner(char) and has_word_char(text, end + size))
    if not is_inside { break }
    end += size
  }

  end
}

// The size of a hyphen that joins a word to the next, or 0 if there's none.
fn joining_hyphen_size(text: [u8], word_end: Int) -> Int {
  (char, size) = text.decode_char(word_end) else return 0
  if is_hyphen(char) and has_word_char(text, word_end + size) { size } else { 0 }
}

fn has_word_char(text: [u8], at: Int) -> Bool {
  (char, size) = text.decode_char(at) else return false
  is_word_char(char) and not (char.is_digit() and has_keycap(text, at + size))
}

fn is_word_char(char: Char) -> Bool {
  // Unicode counts one apostrophe and one emoji as letters, and a selector as an accent.
  if is_apostrophe(char) or char == 'ℹ' or is_selector(char) { return false }
  unicode.is_letter(char) or unicode.is_digit(char) or unicode.category(char) is :nonspacing_mark
}

// These invisible marks say whether the emoji before them is drawn as text or as a picture.
fn is_selector(char: Char) -> Bool { char is '\u{fe0e}' | '\u{fe0f}' }

// A keycap makes an emoji of the digit before it, as in "1️⃣".
fn has_keycap(text: [u8], at: Int) -> Bool {
  (char, size) = text.decode_char(at) else return false
  text.decode_char(if is_selector(char) { at + size } else { at }) is some(('\u{20e3}', _))
}

pub fn is_hyphen(char: Char) -> Bool { char is '-' | '\u{2010}' | '\u{2011}' }

// Keyboards and word processors give any of these for "'".
fn is_apostrophe(char: Char) -> Bool { char is '\'' | '’' | '‘' | 'ʼ' | '´' | '`' }

// These belong to a word only in its middle, as in "isn't", "error_log" or with a soft hyphen.
fn is_joiner(char: Char) -> Bool {
  is_apostrophe(char) or is_selector(char) or char is '_' | '\u{ad}'
}

// These separate words without ending the clause, as in `not "urgent"` and `not urgent/critical`.
fn is_spacing(char: Char) -> Bool {
  char.is_space()
    or is_apostrophe(char)
    or char is '"' | '“' | '”' | '*' | '_' | '/' | '%'
    or unicode.is_default_ignorable(char)
}

// The clauses of some lines, each as the keys of its words.
pub spec fn clauses_of(texts: [Str]) -> [[Text]] { grouped([], tokens_of(texts)) }

spec type Token = word(Text) | stop

spec fn tokens_of(texts: [Str]) -> [Token] {
  text = texts.first() else return []
  line_start(text) + tokens_from(text, 0) + tokens_of(texts[1..])
}

spec fn line_start(text: Str) -> [Token] {
  if is_wrapped(text) { [] } else { [Token.stop] }
}

spec fn tokens_from(text: Str, at: Int) -> [Token] {
  decreases text.size - at

  if not (0 <= at < text.size) { return [] }
  (char, size) = text.bytes.decode_char(at) else return []
  if not has_word_char(text, at) {
    rest = tokens_from(text, at + size)
    return if is_spacing(char) { rest } else { [Token.stop] + rest }
  }

  end = end_of_word(text, at + size)
  spelling = text.slice(at, end) else return []
  [Token.word(key_of(spelling))] + tokens_from(text, end + joining_hyphen_size(text, end))
}

spec fn end_of_word(text: [u8], from: Int) -> Int {
  claim result >= from and (result <= text.size or result == from)
  decreases text.size - from

  if not (0 <= from < text.size) { return from }
  (char, size) = text.decode_char(from) else return from
  is_inside = has_word_char(text, from) or (is_joiner(char) and has_word_char(text, from + size))
  if is_inside { end_of_word(text, from + size) } else { from }
}

// `open` is the start of the first clause.
spec fn grouped(open: [Text], tokens: [Token]) -> [[Text]] {
  decreases tokens.size

  token = tokens.first() else return closed(open)
  match token {
    :word(key) => grouped(open + [key], tokens[1..])
    :stop => closed(open) + grouped([], tokens[1..])
  }
}

spec fn closed(keys: [Text]) -> [[Text]] {
  if keys.size == 0 { [] } else { [keys] }
}
