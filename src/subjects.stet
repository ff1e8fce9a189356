// Tells the part of a subject that its author wrote from an earlier message's subject.
import ./clauses
import ./lines { as_shown }

const mark_names: List<Text> = ["re", "fw", "fwd", "was", "automatic reply", "undeliverable"]

// A mark such as "Re:" begins the earlier message's subject, which a mail program copied. Straight
// after a word, as in "Question re: the outage", it's a part of the author's sentence.
pub fn own_subject(subject: Str) -> Str {
  // Offsets into it are offsets into the subject, and it doesn't stop inside a word.
  claim subject.starts_with(result)
  claim result.size == subject.size or starts_word(subject, result.size)

  starts = run_starts(subject)
  for at, start in starts {
    // A mark is at most two runs, its name and its count, so a long subject is read just twice.
    end = starts.get(at + 2) else subject.size
    if starts_with_mark(subject[start..end]) { return subject[..start] }
  }

  subject
}

spec fn starts_word(text: Str, at: Int) -> Bool {
  any clause in clauses.split(lines.split(text)) {
    any word in clause.words { word.start == at }
  }
}

// Where each run of words begins that has only spaces between them.
fn run_starts(text: Str) -> List<Size> {
  claim every start in result { starts_word(text, start) }

  var starts = List<Size>()
  for clause in clauses.split(lines.split(text)) {
    for at, word in clause.words {
      if at > 0 and as_shown(text[clause.words[at - 1].end..word.start]).is_empty() { continue }
      starts.push(word.start)
    }
  }

  starts
}

fn starts_with_mark(text: Str) -> Bool {
  shown = as_shown(text).lower_ascii()
  (label, some(_)) = shown.cut(':') else return false
  mark_names.any(
    name => label.trim_end().strip_prefix(name) is some(rest) and (rest == "" or is_count(rest))
  )
}

// It's a number in brackets, such as "[2]" or "(2)".
fn is_count(text: Str) -> Bool {
  number = text.strip_prefix("[")?.strip_suffix("]") else text.strip_prefix("(")?.strip_suffix(")")
  number is some(written) and written != "" and written.bytes.all(byte => byte.is_digit())
}
