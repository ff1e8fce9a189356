// Knows an attribution, the "On … wrote:" or "Ann wrote:" that a mail program puts above a quote.
// It may be wrapped, so each line is named for the part that it could be, and `line_count` says
// which parts go together.
import ./headers { fits_between_headers }
import ./lines { undecorated }

pub type Part =
  | whole  // On 4 Jan 2027, Ann Lee wrote:
  | opening(Opening)
  | middle(Middle)
  | closing(Closing)

// It begins with "On", and doesn't end with "wrote:".
pub type Opening =
  | unclosed  // On 4 Jan 2027, Ann Lee <ann@example.com
  | timed     // On 4 Jan 2027 at 09:30, Ann
  | dated     // On 4 Jan 2027, Ann Lee
  | undated   // On Monday, Ann Lee

pub type Middle =
  | address  // <ann@example.com>
  | link     // <mailto:ann@example.com>>

// It ends with "wrote:". Each is named for what comes before that, or else for how it's spelled.
pub type Closing =
  | name            // Lee <ann@example.com> wrote:
  | address         // <ann@example.com> wrote:, or just wrote:
  | link            // <mailto:ann@example.com>> wrote:
  | link_and_words  // <mailto:ann@example.com>> on behalf of Bo wrote:
  | capitals        // WROTE:

// How many of these lines, one straight below another, are an attribution that begins at the first.
pub fn line_count(first: Part?, second: Part?, third: Part?) -> Size {
  part = first else return 0
  if part is :opening(opening) and wrapped_count(opening, second, third) is some(count) {
    return count
  }

  if stands_alone(part) { 1 } else { 0 }
}

// The more that the lines below could be the author's, the more the opening has to show.
table wrapped_count(opening: Opening, second: Part?, third: Part?) -> Size? {
  // It's wrapped before its "<mailto:".
  _                | some(:closing(:link | :link_and_words)) | _                                => 2
  _                | some(:middle(:link))                    | some(:closing(:address | :link | :capitals)) => 3

  // It's wrapped around its address.
  :timed or :dated | some(:closing(:address))                | _                                => 2
  :timed or :dated | some(:middle(:address))                 | some(:closing(:address | :link)) => 3

  // It's wrapped inside its name.
  :timed           | some(:closing(:name))                   | _                                => 2

  _                | _                                       | _                                => none
}

// The line is an attribution with no other. Any other part is the author's unless it makes one.
pub fn stands_alone(part: Part) -> Bool {
  // The rest of an unclosed one begins with its address's ">", and so passes for a marked line.
  part is :whole | :opening(:unclosed) | :closing(:name | :address | :link)
}

// `shown` is the line as a reader sees it.
pub fn part_of(line: Str, shown: Str) -> Part? {
  text = undecorated(shown)
  says_wrote = text.ends_with_no_case_ascii("wrote:")
  if begins_attribution(text) {
    return if says_wrote { :whole } else { :opening(opening_of(shown)) }
  }

  if says_wrote and closing_of(line, text) is some(closing) { return :closing(closing) }
  if is_link(text) { return :middle(:link) }
  if is_address_end(shown) { :middle(:address) } else { none }
}

// With no date, a small "on" is more likely to be the middle of a wrapped sentence.
fn begins_attribution(text: Str) -> Bool {
  text.starts_with_no_case_ascii("on ") and (text.starts_with("O") or has_digit(text))
}

fn opening_of(text: Str) -> Opening {
  if not has_digit(text) { return :undated }

  last_word = text.cut_last(' ').1 else text
  if last_word.has('<') and last_word.has('@') and not last_word.has('>') { return :unclosed }
  if has_time_of_day(text) and not ends_sentence(last_word) { :timed } else { :dated }
}

fn closing_of(line: Str, text: Str) -> Closing? {
  if text.strip_suffix("wrote:") is some(author) {
    if is_link(text) and is_name_or_address(author) { return :link }
    if author.is_empty() or is_address_end(author.trim()) { return :address }
    if is_name_or_address(author) { return :name }
  }

  // The other two don't stand alone, so they can't be told from a part of a wrapped header.
  if fits_between_headers(line) { return none }
  if is_link(text) { return :link_and_words }
  if text.equals_no_case_ascii("wrote:") { :capitals } else { none }
}

fn is_link(text: Str) -> Bool { text.starts_with_no_case_ascii("<mailto:") }

// Its "<" may be on the line above. The ">" and a "wrote:" vouch for it, so it may have any form,
// unlike one that `is_lone_address` finds between headers.
fn is_address_end(text: Str) -> Bool { text.has('@') and text.ends_with(">") and not text.has(' ') }

const punctuation = ascii_set(".,:;!?")

// This keeps a sentence such as "The server is down, as Ann wrote:" for its author.
fn is_name_or_address(text: Str) -> Bool {
  if text.words().all(word => word.has('@') or word[0] is not 'a'..='z') { return true }

  // An address in brackets shows that words in small letters are a name too.
  (name, some(address)) = text.trim().cut_last('<') else return false
  address.has('@') and address.ends_with(">") and name.find_in(punctuation) is none
}

fn has_digit(text: [u8]) -> Bool { text.any(byte => byte.is_digit()) }

fn has_time_of_day(text: [u8]) -> Bool {
  for at in 1..text.size - 1 {
    if text[at - 1].is_digit() and text[at] == ':' and text[at + 1].is_digit() { return true }
  }

  false
}

// A full stop after a capital is more likely to be a name's, as in "Ann B." or "Acme Inc.".
fn ends_sentence(word: Str) -> Bool {
  word.ends_with("!") or word.ends_with("?") or (word.ends_with(".") and word[0] is not 'A'..='Z')
}
