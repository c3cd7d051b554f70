# The last words.

[Thanks|Thank you|Regards|Cheers|XOXO|Gratefully|Kind regards].

[Carry on|Onward|As you were|Dismissed|Enough said|No replies|Up and at it].

[Have|Enjoy|Do have|Now have|Go have] [a nice|a good|an orderly|a useful|a lean|a robust]
[day|week|hour|quarter|year|evening].

[That|This|The above] [is|will be|remains|had better be] [all|it|final|enough|understood|law].

[My|Our|The|Legal's|HR's] [door|inbox|office|hatch|ear] [is|remains|stays|is kept]
[open|shut|ajar|closed|unmanned|near].

[Keep|Go on|Continue|Resume|Never stop] [smiling|typing|achieving|grinning|excelling|innovating].

[Thanks|Thank you|I am grateful|Kudos|Much obliged] [in advance|as ever|no end|to each of you|up front].

[Signed|Yours|Regards|Cordially|Ever yours|In haste], [Mr. Grimsby|Grimsby|Management|Upstairs|the Director].
