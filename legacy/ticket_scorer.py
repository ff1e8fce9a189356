"""The help desk's older scorer: keywords in a ticket, and people affected, give a priority.

It looks for keywords anywhere in the text, so "download" scores as "down" and "not urgent" as
"urgent". Leave that as it is: the new scorer is measured against it. `combine` is still in use.
"""

KEYWORDS = {
    "down": 3,
    "server down": 6,
    "server is down": 6,
    "network is down": 6,
    "outage": 6,
    "offline": 3,
    "urgent": 3,
    "asap": 2,
    "critical": 3,
    "emergency": 4,
    "deadline": 2,
    "error": 1,
    "broken": 2,
    "crash": 3,
    "not working": 3,
    "slow": 1,
    "locked out": 3,
    "can't log in": 3,
    "cannot log in": 3,
    "can't work": 4,
    "cannot work": 4,
    "data loss": 6,
    "deleted": 3,
    "virus": 4,
    "phishing": 4,
    "breach": 6,
    "ransomware": 10,
}

# The least number of people in each column of the table.
PEOPLE_COLUMNS = (0, 2, 10, 50)

# Each row has the least score that reaches it, and a priority for each column.
PRIORITY_TABLE = (
    (0, ("low", "low", "normal", "normal")),
    (3, ("normal", "normal", "high", "high")),
    (6, ("high", "high", "high", "critical")),
    (10, ("high", "critical", "critical", "critical")),
)


def score_text(text):
    """Adds a keyword's points for each time that its letters appear."""
    lowered = text.lower()
    return sum(points * lowered.count(keyword) for keyword, points in KEYWORDS.items())


def combine(score, people_affected):
    """Looks up the priority for a score and a number of people."""
    row = [priorities for least, priorities in PRIORITY_TABLE if score >= least][-1]
    return [priority for least, priority in zip(PEOPLE_COLUMNS, row) if people_affected >= least][-1]
