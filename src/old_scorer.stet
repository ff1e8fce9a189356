// The help desk's Python module, legacy/ticket_scorer.py. old_scorer.py answers the port.
import ./priority { Priority }

pub type Count = Int where it >= 0

pub port OldScorer {
  score_text(text: Str) readonly -> Count
  combine(score: Count, people_affected: Count) readonly -> Priority
  keywords() readonly -> Map<Text, Int>
}
