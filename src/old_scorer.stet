// The help desk's Python module, legacy/ticket_scorer.py. old_scorer.py answers the port.
import ./priority { Priority }

pub type Count = Int where it >= 0

pub port OldScorer {
  score_text(text: Str) readonly -> Count

  combine(score: Count, people_affected: Count) readonly -> Priority
    guarded claim result == expected_priority(score, people_affected)

  keywords() readonly -> Map<Text, Int>
}

// What the Python's table has always said. Nothing can be proved of Python, so each of its answers
// is checked against this, and the proofs are about this.
pub table expected_priority(score: Count, people_affected: Count) -> Priority {
  0..=2 | 0..=9  => :low
  0..=2 | _      => :normal
  3..=5 | 0..=9  => :normal
  3..=5 | _      => :high
  6..=9 | 0..=49 => :high
  6..=9 | _      => :critical
  _     | 0..=1  => :high
  _     | _      => :critical
}
