phrase,topic,points,note
hacked,security,6,a new phrase
downtime,outage,6,another new phrase
doesn't work,fault,3,never denied
Pay-Day,payroll,3,a topic of our own
calm down,harmless,0,keeps its down from scoring
critical,urgency,1,replaces the built-in phrase
deleted,,off,removes the built-in phrase
