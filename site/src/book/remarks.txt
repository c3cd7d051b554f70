# What management makes of it.

[This|That|It|All this|Such conduct] [is|remains|looks|has become|counts as]
(quite|utterly|highly|rather|deeply) [odd|unwise|irregular|grave|naughty|embarrassing].

[Management|Head office|Upstairs|Legal|Our director|Corporate] [is|remains|grows|appears|keeps getting]
(very|rather|a little|no less|increasingly) [upset|cross|uneasy|concerned|livid|ill at ease].

[Costs|Expenses|Outlays|Repair bills|Upkeep fees|Invoices] [have|are said to have|now have]
[risen|doubled|gone up|climbed|increased|leapt] [again|yearly|a lot|no end|of late|unduly].

[We|I|Auditors|Key people|Detectives|Upper ranks] [know|recall|noted|can guess|have logged|understand]
(exactly|just|all too well|roughly|in detail) [who did it|the culprit|your names|every fact].

[A committee|A group|An inquiry|One intern|Our task force|Legal] [is|has been|will be|keeps]
[looking into|reviewing|examining|unpacking|going over|discussing] [it|this|the case|each angle|options].

[Nobody|No one|Hardly anyone|Only Gary|Just one of us] [finds|considers|deems|judges|is calling]
[this|it|any of it|the episode|us] [funny|amusing|droll|humorous|uplifting|entertaining].

[Output|Yield|Efficiency|Synergy|Growth|Diligence] [is|has gone|remains|keeps going|now trends]
[down|lower|under par|south|off course|nowhere] [a bit|rapidly|in all zones|each quarter|globally].

[We are|This is|You have joined|I run|Let us be] [a family|a team|one unit|a tight ship|an enterprise],
[not|hardly|never|rather than|in no sense] [a zoo|a circus|a resort|kindergarten|an arcade|day care].

[Similar|Identical|Related|Comparable|Uglier|Other] [events|issues|upsets|cases|dramas|goings-on]
[hit|ruined|closed|undid|nearly ended|disrupted] [Ohio|Utah|our annex|Kansas|Exports|last year].

[Rules|Guidelines|Norms|Directives|House codes|Edicts] [exist|apply|are here|got written|remain]
[for a reason|on purpose|in your interest|to be kept|until revoked|company-wide].

[Clients|Guests|Visitors|Investors|Our rivals|Neighbors] have (already|now|regrettably|even|also)
[noticed|asked|complained|giggled|remarked|used the door] [twice|openly|in writing|at length|enough].

[I am|We are|Everyone is|Upstairs is|HR is] not [angry|cross|irate|upset|resentful|enraged],
[just|only|merely|but rather|simply] [let down|sad|unamused|disappointed|glum|hurt].
