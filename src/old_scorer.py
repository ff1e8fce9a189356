"""The Python side of old_scorer.stet."""
import ticket_scorer
from stet import Priority


def score_text(text):
    return ticket_scorer.score_text(text)


def combine(score, people_affected):
    return Priority[ticket_scorer.combine(score, people_affected)]


def keywords():
    return ticket_scorer.KEYWORDS
