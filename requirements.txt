# files: legacy/ticket_scorer.py
