// Knows the lines of an earlier message's header block, each by itself.
import unicode
import ./clauses
import ./lines { as_shown, undecorated }

const bold_or_space = ascii_set("* ")
const not_in_user = ascii_set(" <>()[],:;")

const not_in_domain =
  ascii_set_where(byte => not (byte.is_letter() or byte.is_digit() or byte == '-'))

// A "From:" makes a block with any of these.
const block_headers: List<Text> = ["sent:", "date:", "to:", "reply-to:", "cc:", "subject:"]

const other_headers: List<Text> = [
  "bcc", "importance", "attachments", "received", "references", "sender",
]

// `bare` is a line in small letters, with no decoration.
pub fn makes_block_with_sender(bare: Str) -> Bool {
  block_headers.any(header => bare.starts_with(header))
}

// What follows "From:" names a sender, unless it's an author saying when a problem began.
pub fn is_sender(value: Str) -> Bool { not starts_with_time(value.trim_chars(bold_or_space)) }

fn starts_with_time(text: [u8]) -> Bool {
  (hour, some(rest)) = text.cut(':') else return false
  minute = rest.slice(0, 2) else return false
  1 <= hour.size <= 2 and hour.all(byte => byte.is_digit()) and minute.all(byte => byte.is_digit())
}

// Such a line doesn't split a header block, though it isn't one of the headers that make one.
pub fn fits_between_headers(line: Str) -> Bool {
  text = as_shown(line)
  not text.is_empty() and (is_indented(line) or is_lone_address(text) or is_other_header(text))
}

fn is_indented(line: Str) -> Bool {
  for char in line.chars {
    if unicode.is_default_ignorable(char) { continue }
    return char == '\t' or unicode.category(char) == :space_separator
  }

  false
}

// Either of its brackets may have been wrapped onto another line. With no bracket to go by, only a
// strict form keeps an author's "Contact:ann@example.com" out of a block. An attribution's address
// has its ">", so `is_address_end` can ask less of it.
fn is_lone_address(text: Str) -> Bool {
  (user, some(domain)) = text.trim_prefix("<").trim_suffix(">").cut('@') else return false
  not user.is_empty()
    and user.find_in(not_in_user) is none
    and domain.split('.')
      .all(label => not label.is_empty() and label.find_in(not_in_domain) is none)
}

fn is_other_header(text: Str) -> Bool {
  (name, some(_)) = undecorated(text).cut(':') else return false
  other_headers.has(name.lower_ascii()) or is_hyphenated(name)
}

// Two or more runs of letters and digits, with one hyphen between each and the next.
fn is_hyphenated(name: Str) -> Bool {
  var has_hyphen = false, is_in_run = false
  for char in name.chars {
    if is_in_run and clauses.is_hyphen(char) {
      has_hyphen = true
      is_in_run = false
    } else if unicode.is_letter(char) or unicode.is_digit(char) {
      is_in_run = true
    } else {
      return false
    }
  }

  has_hyphen and is_in_run
}
