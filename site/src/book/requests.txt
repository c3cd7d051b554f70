# What the staff must do about it.

[Please|Kindly|Do|You must|All staff should|Remember to] [read|review|consult|absorb|go over|use]
[the|your|our|an up-to-date] [manual|handbook|guide|rules|leaflet|instructions]
[now|today|at once|urgently|each day|in full].

[Send|Direct|Hand|Route|Give|Convey] [all|any|your|each of your|urgent]
[queries|ideas|complaints|notes|excuses|observations] to [me|us|Linda|Karen|Reception|head office].

[Fill in|Complete|Use|Get|Xerox|Ask for] [form 12|a yellow slip|a request|our new docket|an IOU]
[first|in advance|up front|each time|henceforth|no later than noon].

[Staff|You|Employees|Users|All hands|Colleagues] [must|are to|need to|ought to|had better|will kindly]
[stay|keep|remain|go on being|look] [calm|upbeat|alert|inert|neutral|dignified].

[Do not|Never|Kindly do not|On no account|Under no terms] [touch|approach|upset|lean on|greet|engage]
it [alone|unaided|in haste|casually|on a dare|near clients].

[Attend|Join|Come to|Report to|Enjoy|Go to] [each|the|our|next week's|Greg's]
(short|long|unpaid|compulsory|intensive) [course|talk|seminar|induction|lecture|refresher].

[Keep|Hold|Limit|Restrict|Confine] [visits|trips|usage|each go|outings|all contact] to
[a minute|one a day|daylight|emergencies|no more than two|lunch hour].

[Sign|Initial|Autograph|Update|Endorse|Note it in] the [log|register|chart|ledger|docket|yellow pad]
[in ink|neatly|hourly|as you go|on exit|unprompted].

[Report|Log|Note|Declare|Upload|Itemize] [any|all|each day's|your|known] (odd|unusual|new|eerie|gray)
[smells|noises|incidents|crumbs|happenings|rattles].

[Let us|We can|I urge you to|Go and|Now|Everyone,] [act|operate|perform|behave|carry on|get along]
[better|right|nicely|like adults|in unison|gracefully].

[Return|Go back|Get back|Hurry back|Proceed|Kindly go] to your [desk|unit|cubicle|zone|nook|ledgers]
[now|at once|quietly|in silence|directly|until five].

[Wash|Rinse|Clean|Dry|Inspect|Use a towel on] [your|both|all|any|ungloved] [hands|fingers|knuckles|digits]
[first|in advance|each time|on arrival|regularly|and then again].
