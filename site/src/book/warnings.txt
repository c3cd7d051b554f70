# What will happen if they don't.

[Offenders|Culprits|Violators|Rule breakers|Those at fault|Dissenters] [will|may|can|are going to]
[lose|give up|relinquish|hand in|no longer enjoy] [parking|casual day|lunch|keys|inkwells|all erasers].

[Otherwise|If not|Failing that|Or else|Until then], [cake|leave|heating|gum|daylight|idle chat]
[is|gets|will be|remains] [banned|axed|canceled|off limits|rationed|unavailable].

[Checks|Audits|Inspections|Raids|Unplanned visits|Drills] [begin|start|commence|kick off|get going|open]
[soon|at dawn|in an hour|on Monday|next week|eventually].

[I|We|Cameras|Guards|Unseen eyes|Legal] [will be|shall be|may well be|could be]
[watching|counting|listening|observing|keeping notes|nearby] [always|daily|intently|regardless|evenings].

[This|It|Any lapse|Each slip|Laxity|Noncompliance] [goes|will go|ends up|is kept|gets noted]
[on|in|deep in|right in] your [file|record|review|dossier|history|evaluation].

[Further|More|Additional|Longer|Sterner|Ever more] [memos|notes|circulars|updates|reminders|dispatches]
[will|may|are due to|could|inevitably] [follow|ensue|arrive|go out|happen|land].

[No|Zero|Hardly any|Absolutely no|Under the rules, no] [excuses|alibis|appeals|gifts|remarks|IOUs]
[are|will be|can be|get] [taken|accepted|heard|entertained|logged|noted].

[Bonuses|Raises|Holidays|Upgrades|Your jobs|New chairs] [depend|hinge|rest|rely|are riding]
(entirely|largely|in part|ultimately|greatly) [on it|upon this|on compliance].
