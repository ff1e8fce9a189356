// What the tests' generated tickets are made of.
import ../phrases { BuiltIn }

// Generated text seldom has a phrase in it, so tickets are built from these.
pub table Filler | text: Str {
  server         | "server"
  copula         | "is"
  down           | "Down"
  download       | "download"
  accented       | "café"
  working        | "working"
  negation       | "not"
  contracted     | "isn’t"
  turn           | "but"
  due            | "due"
  to             | "to"
  due_to         | "due to"
  during         | "during"
  scroll         | "scroll"
  upkeep         | "for maintenance"
  comma          | ","
  stop           | "."
  line_end       | "\n"
  paragraph      | "\r\n\r\n"
  mark           | "\n>"
}

pub type Piece = phrase(BuiltIn) | filler(Filler)

pub fn text_of(pieces: [Piece]) -> Text {
  texts = pieces.map(piece => match piece {
    :phrase(phrase) => phrase.text
    :filler(filler) => filler.text
  })

  texts.join(" ")
}

// Lines of mail that a drawn ticket may have of its own, each with a phrase to score.
pub table MailLine | text: Str {
  sender           | "From: Emergency Desk"
  subject          | "Subject: outage"
  small_header     | "to: whoever fixes a virus"
  folded           | " about the crash"
  other_header     | "X-Priority: urgent"
  blank            | ""
  marked           | "> data loss"
  divider          | "-- On Monday the breach desk wrote --"
  attribution      | "On 4 Jan 2027, the phishing desk wrote:"
  dateline         | "on 4 Jan 2027 at 09:30, Ransomware Desk <"
  byline           | "deadline@example.com> wrote:"
}

pub type DrawnLine = mail(MailLine) | phrase(BuiltIn) | filler(Filler)

pub fn lines_of(rows: [DrawnLine]) -> List<Str> {
  rows.map(row => match row {
    :mail(line) => line.text
    :phrase(phrase) => phrase.text
    :filler(filler) => filler.text.trim()
  })
}
