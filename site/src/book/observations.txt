# What has gone wrong. Every memo has one of these, straight after its opener.

the * [has been|was|got|keeps being|is routinely]
[misused|abused|upset|neglected|knocked about|handled roughly]
[again|lately|of late|after hours|yet again|during the night].

the * is (now|once again|sadly|evidently|utterly)
[unwell|kaput|out of order|defunct|not itself|in poor shape].

[someone|a colleague|one of you|an unknown hand|a rogue employee] [has|enjoys|is having|keeps having|indulges in]
[lunch|naps|games|quiet chats|debates|unlogged rests] [by|near|at|around|right beside|under] the *.

[our|the|your|each floor's|head office's] * [emits|makes|gives off|utters|lets out|is causing]
[a hum|an odd noise|a groan|eerie tones|a rude sound|daily creaks].

[use|enjoyment|handling|operation|daily use] of the * [is|remains|has gone|keeps running|now stands]
[over|above|past|in excess of|unusually far over] [budget|quota|target|the norm|estimates|yearly limits].

[I|we|auditors|the cleaners|key managers|Legal] [found|saw|noted|uncovered|discovered|came across]
[crumbs|glitter|jam|yogurt|icing|hair gel] [on|near|under|all over|right behind] the *.

[lines|queues|crowds|gatherings|idle groups|huddles] [at|near|around|in front of|by] the *
[are|have got|keep getting|remain|now look] [long|unruly|rowdy|excessive|out of hand|disorderly].

the * [is not|is hardly|was never|cannot be|is in no way]
[a toy|a chair|gym gear|your diary|an ashtray|office decor].

[a new|an updated|a revised|the latest|our annual|a draft] [policy|rule|edict|guideline|code|ukase]
(now|hereby|also|duly|in theory) [covers|governs|applies to|includes|regulates|extends to] the *.

[nobody|no one|not a soul|hardly anyone|just one of you] has (really|actually|even|knowingly|duly)
[cleaned|dusted|inspected|greeted|respected|looked after] the *
[today|this year|in ages|of late|until now|since Easter].

the * [will be|is to be|gets|is due to be|shall be] (duly|gently|urgently|now|kindly)
[moved|audited|relabeled|upgraded|examined|inventoried]
[soon|at noon|in due course|on Thursday|next quarter|eventually].

[rumors|legends|unkind remarks|jokes|allegations|new tales] [about|on|regarding|concerning|involving]
the * [must|need to|have to|ought to|are to] [end|stop|halt|desist|go no further|let up].

[access|admission|the route|your path|entry] to the * [is|remains|has been|keeps being|got]
[blocked|limited|cut off|unsafe|hindered|restricted] [by|due to|under|owing to|amid]
[boxes|coats|umbrellas|golf clubs|interns|knitting].

[morale|enthusiasm|good cheer|the mood|levity|idle joy] [near|around|at|in sight of|close to] the *
[is|looks|remains|has grown|keeps getting] [too high|unusual|excessive|alarming|noticeable|off policy].
