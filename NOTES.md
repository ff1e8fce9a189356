# Notes

## Open questions
- **Is "urgent" after "not urgent" a repeat?** It's taken as a new statement, so "Mail isn't down, but
  the VPN is down" scores for the VPN. The same goes for "down" after "scroll down". Reading these as
  repeats would hide real outages. Saying "not urgent" or "scroll down" again adds nothing.
- **Is forwarded mail a quote?** It's taken as one, so a ticket that only forwards an alert scores 0.
- **Which correction gets the credit when two would each have changed a priority?** They're applied
  in a fixed order, and the credit goes to the one at which the priority moves.

## Rules that must always hold
1. Repeating a phrase never raises my ticket's new priority.
2. Quoting an earlier message never raises my ticket's new priority.
3. Every point is tied to an exact span of the ticket, and that span says the phrase.
4. A priority that someone set by hand is always preserved.
5. "Download" isn't "down", and "not urgent" isn't "urgent".
6. A score and a number of people give the same priority as they always did.
7. When a ticket's priority changes, I'm told which correction changed it.
