id,people_affected,manual_priority,staff_priority,text
T01,1,,low,Where do I download the new expenses template?
T02,1,,low,"Not urgent, but could I have a second monitor?"
T03,80,,critical,The file server is down. Nobody on floor 2 can open anything.
T04,1,,low,"All working again, thanks!

On Mon, 4 Jan 2027 at 09:12, Priya Shah wrote:
> URGENT: the server is down and I can't work."
T05,1,,normal,URGENT URGENT URGENT my mouse is sticky and I need a new one ASAP
T06,3,,low,Please add Leeds to the drop down list of offices.
T07,1,,normal,I'm locked out of my account after the holidays.
T08,12,,high,The VPN is down for the whole sales team.
T09,1,,low,I need to change my emergency contact in the HR system.
T10,4,,critical,"There's a ransomware note on the shared drive, and files are being deleted."
T11,1,,normal,Excel crashes whenever I open the budget.
T12,6,,low,"The download page has a typo. It isn't critical."
T13,25,,high,"Since this morning we can’t log
in to the booking system."
T14,1,,low,"You can close this one.

-----Original Message-----
From: Tom Reyes
Sent: Tuesday, 5 January 2027 14:03
Subject: Possible virus

I think I have a virus, and there may be data loss."
T15,40,,normal,"Reminder: the wiki will be down for maintenance on Sunday."
T16,2,,normal,"The printer is broken again. Broken, broken, broken. Same error as last week."
T17,1,,low,"No outage here, I'm only asking how to book a meeting room."
T18,15,,high,Mail is not down but the phones are down.
T19,1,,low,How do I sign up for the phishing training?
T20,1,,high,I clicked a phishing link and typed in my password.
T21,30,,high,"Still happening, please see below.

> The warehouse scanners are offline and we cannot work."
T22,60,,critical,There is no end in sight to the outage at the Bristol depot.
T23,20,,high,We have had two hours of downtime on the tills.
T24,14,,high,The payroll machine shut down by itself and won't start.
T25,1,,low,"My laptop is not slow, broken or offline. I would just like a lighter one."
T26,1,,low,I deleted an old shortcut. How do I make a new one?
T27,1,,low,"Scroll down on the intranet, and the countdown to the party shows last year's date."
T28,5,,normal,The scanner is not working.
T29,9,,high,"Our deadline is at five, and the design tool crashed. We can't work."
T30,1,,low,A non-urgent request: please rename my folder.
T31,3,,high,"We may have a breach, as a laptop with customer files was stolen."
T32,1,,low,The critical path view in the planner is great. Can my colleague have it too?
T33,1,,normal,"Yes, I restarted it.

> Is the server down for others too? Is it an emergency?

No. It's only my Outlook that keeps crashing."
T34,120,,critical,Smoke is coming out of the rack in the basement.
T35,1,critical,critical,"Not urgent, says the director, whose board meeting starts in ten minutes."
T36,200,low,low,"Drill: server down, outage, ransomware. This is only an exercise."
T37,2,,,The label printer is offline.
