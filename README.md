# The Margin of the Fax

This is a word puzzle that's played in a web page. You reword a dull office memo until the first
letters of its lines spell a secret, such as LUNCH, and then fax it past the boss.

It's written in Stet, whose pages are experimental, and it has only been tried in Chromium. Run
these commands from this folder:

    stet run --watch    # Serves the game at http://127.0.0.1:8080.
    stet test           # Runs the tests, which need Node 22.15 or later, and Chromium.
    stet prove          # Proves the claims.
    stet release        # Writes the site to site/dist.

## Your first memo

In a new browser, the game opens at Monday, 9:10. The secret is TEA, and the fax goes to Priya, whose
machine is 32 characters wide. The paper shows the draft, and its margin reads FAI:

    For the record, rumors about the
    AV equipment must desist. This
    is a family, not a circus.

The blue screen shows the same memo as a row of *places*. Each place holds one phrase, and the phrase
book lists the others that can go there. The first place is already chosen, so type `team` and press
Enter. That phrase is shorter, which pulls later words up, and the margin now reads TEF:

    Team, rumors about the AV
    equipment must desist. This is a
    family, not a circus.

Click "a family," on the blue screen, type `an enterprise`, and press Enter. Now it reads TEA:

    Team, rumors about the AV
    equipment must desist. This is
    an enterprise, not a circus.

Click **Send fax**, and Priya replies, "Kettle's on. Best memo I have had in years." You earn all
three stars, since you delivered the secret, used no hint, and made the fewest changes that can do it.

You can also click a phrase in the book, and the paper shows each one as you try it. Pink shows where
to look for the letter that you need next, and an amber letter is a dead end. From Wednesday, each
memo goes to two machines of different widths, with a secret for each.

## The rules that must always hold

The first three come from the brief, SPEC.md. The last three use words that are explained under
[The proofreader](#the-proofreader).

1. Lines wrap by exact character count, and each takes as many whole words as fit.
2. Only a phrase that's listed for a place can go there.
3. Every assignment is drawn from a wording that works at all of its widths.
4. A memo that's addressed to a colleague goes to that colleague's machine, and never to another
   instead.
5. A link with a colleague's name gives a friend the same memo as yours.
6. With the proofreader on, the memo can be finished without touching a green line's lead-in, and
   never while keeping an amber one's. With Par at work, that means finishing at par.
7. With the proofreader on, every pink place can really begin the line that it's marked for.
8. The proofreader never changes a wording, the stars, or whether a memo has had a hint.

## The other rules

### Rewording and sending

- The whole margin has to be the secret, with no line left over. Capitals don't matter.
- Punctuation takes up room, and so does the one space between two words. Typing ignores both, so
  a curly apostrophe is as good as a straight one.
- Trying a phrase never moves the book under the pointer, whatever the window's size or scrolling.
  So the arrow keys scroll to their phrase only when the pointer is off the book. A click takes the
  phrase under the pointer, and the paper shows that one by the time the button is down.
- Undo lasts until a reload or a visit to another memo.
- The colleagues get exactly the lines that were on the paper when the fax was sent. A phrase that's
  being tried is first accepted, as Enter would accept it, even if it spoils the margin. Typed text
  that matches no phrase changes nothing, and the fax still goes.
- Send fax and the machines' lamps light up by what the paper shows.

### Stars and hints

- A delivery earns one star, using no hints earns another, and par earns the third. *Par* is the
  fewest places that have to differ from the draft, so trying a phrase and changing back is free.
- A replay never loses a star.
- A hint counts against its memo for good, in every tab.
- A hint is in view when it's given, in any window that's over 300 px high. The page scrolls only if
  the hint's row in the book isn't wholly in view already. Toasts and notices keep clear of the
  book, so in a narrow window they're at the top.

### The proofreader

A line can have the right letter when the memo can't be finished from there. The **Proofreader**
warns of that. Its settings are Off, Dead ends and Par.

A *goal* is any wording that delivers on all of the memo's machines. With Par, it must also be at
par. A line's *lead-in* is the phrase at every place, optional ones included, from the first place
through the one that holds the line's first word. The *settled part* is the longest lead-in of a safe
line on either paper.

- A line with the right letter is *safe*, with a green circle, if some goal has the same lead-in.
  Otherwise it's a *dead end*, with an amber diamond, and the paper's description for a screen reader
  names it.
- For each machine, pink is for the first letter of its secret whose line isn't safe. It marks
  exactly the places, near or far, that hold that line's first word in some goal that keeps the
  settled part.
- The advice is about each machine's first line that isn't safe, and says so if that's a dead end.
  With Par, a memo whose lines are all safe, with none missing or spare, can still be over par. The
  advice then adds, once, "Over par. Look at the last line."
- Off makes every right letter green. Pink then marks the nearby places that have a word with the
  next letter, whether or not it can reach the margin.
- Par has to be earned. Until a memo has a star, it acts as Dead ends there, and the page says so.
- The paper's marks and pink follow a phrase that's being tried. The blue screen and the phrase book
  follow the accepted wording. At a pink place the book picks out every word with the letter, so it
  never says which phrase to take.
- There's one setting for all memos and tabs. It's saved apart from the progress, and is Dead ends
  if it's missing or can't be read, with no notice. Changing it leaves the focus on the control,
  isn't a step of Undo, and doesn't put away the notice of a damaged save.
- The proofreader is free, and isn't a hint. Hints take the shortest way, even through the settled
  part. The lamps, Send fax, the replies and the stars go by the margins alone.

### The weeks

- A week has ten memos, or *rounds*, which can be played in any order from the time card at the top.
- There are 52 weeks, with the same secrets in different memos.
- Choosing a week leaves the focus on the Week list. The time card's buttons move it to the phrase
  field, except on a touch screen.

### Your own secret

**Your own secret** opens a form that looks for a memo which can hide a word, or a pair of words. The
memo is composed from a number, its *seed*. The form's list, **Send to**, has Anyone, Otis, Priya,
Dale and Marge.

- The list starts as Anyone, and keeps your choice while the form is closed. Changing it puts away
  the form's message, as typing does.
- With Anyone, one word goes to the first of Priya, Dale and Otis whose machine can hide it.
- With Anyone, two words go to a pair of machines. They're tried on three of the twelve pairs, and
  refused if none of those can hide them. Trying all twelve rescued only one of 49 everyday pairs.
- Two secrets in one memo begin with the same letter, since both machines print the same first word.
- With a name, the memo is drafted in the same way, for that colleague's machine alone. If the secret
  can't be hidden there, the form stays open and says so. Long words suit narrow machines: Dale's
  seldom hides eight letters, and Marge's often fails at seven.
- Two words with a name are refused.
- Each click of Draft a memo tries one new seed, with a name or without. So when a secret couldn't be
  hidden, by the form or by a link, the refusal says that another try may work.

### Links

A memo for your own secret has a link that gives a friend the same memo. A link for Anyone looks like
`?secret=HELP&seed=4821`, and one with a name looks like `?secret=HELP&seed=4821&to=Marge`.

- A link, or a round of a week, always gives the same memo. Links and saves have no edition number,
  so a later change to the phrase book or the composer has to add one. A link or save without one
  always means today's memo.
- A link opens the memo that it names, or the form says why it can't.
- A link is damaged if its secret or its seed is missing, if the seed isn't a whole number from 0 to
  4294967295, or if it has a `to` that isn't one of the four names, even an empty one.
- If several things are wrong, a secret that isn't allowed is reported first, then a damaged link,
  and then two words with a name.
- Capitals don't matter in the name. Once the memo opens, the address has the name as the list does.
- Opening a link sets the form's list to its name, or else to Anyone, even if it's then refused.
- Some damage goes unnoticed. A seed that has only lost some digits can't be told from a good one,
  and opens another memo. A link that has lost its `to`, or has it cut short or misspelled, as in
  `&t` or `&To=Marge`, opens Anyone's memo with no warning.

### Back, Forward and reloading

- The browser's Back and Forward return to the memo that this tab was showing when it left that
  step, in its own week, whatever other tabs have opened.
- Drafting a secret of your own adds a step, and so does leaving a link for the time card. Going
  straight from one of the weeks' memos to another adds none.
- The form for your own secret stays open through Back and Forward, with any message that it had,
  until a link opens a memo.
- A reload opens the address's link, or else the round that any tab opened last, as a new tab does.

### Saving, and sharing a memo's progress

- Wordings, stars and hints are saved in the browser.
- Memos are the same if they have the same draft, and the same secret for each colleague. They share
  one wording, one set of stars and any hint, also on the time card, whichever link or round leads
  to them. For example, naming the colleague whom Anyone would pick gives the same memo, for the same
  secret and seed, while each other colleague's memo is saved by itself.
- Only memos with one seed are matched, and a round's seed is ten times its week plus its number. If
  two seeds gave one memo by chance, it would be saved twice.
- If a save has two records for one memo, the one with more stars is kept, with a hint from either.
  If their stars are equal, one that has a wording comes first.
- Tabs that have the same memo open share one wording, and only the tab that changed it last can
  undo. A tab that was frozen and missed a change sends the paper that it was showing, and then takes
  up the shared wording.

### Damaged saves

- If a save is still a JSON object, a record that can't be read costs only its own memo, which starts
  afresh, and a week or round that can't be read becomes 1. A key that's damaged into another memo's
  counts as a second record for that memo, so it can pass on its hint.
- If a save isn't a JSON object, everything starts afresh. One stray character in any record is
  enough for that.
- After any such damage, the page says "Some saved progress couldn't be read." until the next
  change is saved, and the old text is put aside under "progress.unread".
- Damage that leaves the save readable gets no notice. A wording that doesn't fit its memo goes back
  to the draft. What's under a misspelled name is lost, which for `records` is all progress. The old
  text of a save with a misspelled field is kept under "progress.replaced".

## Known limits

- A phone on its side leaves little room for the paper. At 844 × 340, the phrase book always covers
  about 180 px, the first screen has none of the memo, and scrolling can't show one whole machine.
- A screen reader isn't told what's pink. It gets the dead ends and the next letter, but a pink
  place's name is the same as any other's.
- A seventh phrase is hard to tap on a phone. At a width of 320 px, its row in the book is 17 px
  high, where the other six get 40.
- A click on Undo or Start over doesn't return the focus to the phrase field, as Hint does. So typing
  and Ctrl+Z do nothing until a place or the field is clicked.
- Ctrl+Z doesn't undo if the key comes as a capital Z, as it can with Caps Lock.

## What's proved

The proofs are about the functions that hold the rules, and have three gaps in common:

- None says what the page draws, or that a call never panics.
- That the page hands those functions the right memo, link and choices is only tested.
- Stars and hints are proved for all the names that a memo is saved under. That each link or round
  finds just those names is only tested.

Within those limits, these hold for every input:

- **Wrapping.** Every word is printed once, whole and in order. No line is wider than the machine,
  and no line could have taken the next word. The margin is each line's first character, in
  capitals.
- **The paper.** Each word is placed on the line that it wraps to, one space after the word before
  it. Each machine's paper has the width, the secret and the margin that the fax is judged by. The
  colors beside the margin come from the proofreader, below.
- **Substitutions.** A memo's words are always one listed phrase from each place, whatever is typed,
  undone or loaded. A substitution is accepted exactly when it's listed, and changes no other place.
  An earlier or a saved wording is taken exactly when all of its phrases are listed.
- **Typing.** What's typed matches a phrase exactly when the two have the same letters, accents and
  digits, in the same order and in any capitals. Part of a phrase offers just the phrases that begin
  that way, and a whole match comes first.
- **The search.** From any wording, it finds a solution if there is one, with the fewest changes.
- **Assignments and par.** Every memo can be reworded to spell all of its secrets, each at its
  machine's width, and its draft doesn't already do so. Par can be made, and can't be beaten. All
  that is checked with the proved search, each time a memo is drafted. The *composer*, which
  proposes the memos, is only tested.
- **Sending to a colleague.** A secret that's drafted for a colleague goes to that colleague alone,
  and is judged at that machine's width. Two words with a name are always refused. One word is
  refused only if the composer finds no memo for that machine with that seed. That doesn't mean that
  the word can't be hidden there: each click of Draft a memo tries a new seed, and may succeed.
- **Links.** A link that has a name is read as that colleague's, in any capitals, or is refused. A
  link with no name is read as Anyone's, or is refused. With an allowed secret, every seed and
  colleague's name is read back as it was written. Putting them in the address is only tested.
- **Hints.** A hint is given exactly when the memo isn't solved. It's a listed phrase, and taking it
  leaves exactly one change fewer to make.
- **The proofreader.** With it on, a line with the right letter is safe if the memo can be finished
  without touching that line's lead-in, and is otherwise a dead end. No other line gets either mark.
  The memo can be finished while keeping all the safe lines' lead-ins at once, on both papers. Pink
  is exactly the places that its rule gives, and a machine always has some while a letter of its
  secret isn't safe. With Par at work, finishing means finishing at par. The Proofreader list never
  moves the focus, and never calls the functions that save a wording, a star or a hint.
- **Stars.** A sent memo earns nothing unless every machine's margin is its secret. Then it earns
  one star, another exactly when no solution has fewer changes, and another exactly when it has had
  no hint, either in this tab or in any of its saved records.
- **The saved progress.** A hint is recorded as it's given, and still counts when the memo is opened
  again. A memo has the most stars of any of its records, and a hint if any has one. It opens with
  the wording that was last recorded for it. Recording a wording, a hint or a fax never lowers a
  memo's stars, forgets a hint, or gives a third star after a hint. Recording a hint or a fax never
  changes a saved wording. The page can only ask for a hint, or for a fax's stars, through the
  progress. But no proof stops it from working out its own, showing the solution, or replacing the
  whole progress.

## What's only tested

- All 520 memos of the year can be composed, each at its round's par, and so can everyday secrets.
- A seed keeps its memo. That's pinned for the whole year, for 144 links with no name and for 48 with
  one, as is the phrase book. A change to the composer could still alter some other link alone.
- The phrase book, a typed secret and a link's damaged seed are read correctly, and the right one of
  several faults is reported. Machines for Anyone are tried in the right order, and a memo's two
  machines have different widths.
- Naming the colleague whom Anyone would pick gives the same memo. The links and the round with one
  seed share their progress exactly when they open the same memo.
- A phrase's words are joined correctly into the text that typing is compared with.
- The week's total of stars is right, and so is the memo that comes next.
- The page hands the rules the right memo and saved record, and saves what they give back. That's
  read back as it was saved. If it's cleared or unreadable, stars and hints start again.
- A damaged save is salvaged, its text is put aside, and the notice is shown.
- The fax that's sent is the one on the paper.
- The proofreader's setting is saved and shared, Par works once it's earned, and Off has its own
  marks and pink.
- The advice, the replies and the carets are right, and a word on the paper opens its own place.
- The book stays put, and a hint is in view, in several sizes of window.
- All else that the page shows and does is only tested too. That includes drawing each word at its
  line and column, showing a phrase that's being tried, the figures, the keys, Undo, touch, links,
  Back, two tabs and narrow screens.

Nothing checks that a wording is good English, or how the noises sound.

## The code

It's all in site/src. A view's styles are in the .css file of the same name.

| Files | What they have |
|-|-|
| wrap, memo, order, assignment, attempt, report | The rules of wrapping, rewording, hints and stars |
| book/, notation, phrase_book | The phrase book |
| search, composer | Solving a memo, and writing one for given secrets |
| office, week, job | The colleagues, the weeks' rounds, and a round together with its memo |
| overtime, routing, link, problem | A secret of your own: its job, its machines, its link and its refusals |
| save_keys, progress | The names that a memo is saved under, and what's saved |
| printout | What goes where on the paper |
| goals, proofreader, pink | Which lead-ins can be finished, the marks, pink and advice that follow, and the pink of Off |
| proofs/ | The lemmas for wrap, search, goals and proofreader |
| game, typing, sound | The page's state |
| navigation, history | Every way between memos, and what each step of the browser's history was showing |
| app, masthead, desk, clutter | The views of the page, its top bar, its layout and its scenery |
| terminal, book, controls, fax, machine | The views of the blue screen, the phrase book, the buttons, a paper and its machine |
| replies, finale, help, own_secret | The dialogs |

A .tests file beside a module tests that module, and samples.tests has small memos for those tests.
pinned.tests checks the fingerprints in pinned/. app.tests plays the example above, and tries the help,
the sound and random moves. The other tests that open the page are in page_tests/, where they share
helpers.tests.

| Subject | Files in page_tests/ |
|-|-|
| Rewording and sending | typing, pointing, paper, undo, sending |
| Stars and hints | stars, hints |
| The proofreader | proofreader |
| The weeks | weeks |
| Your own secret | own_secret, send_to |
| Links | links, composing, and send_to for those with a name |
| Back, Forward and reloading | back_and_forward |
| Saving, and sharing a memo's progress | saving, same_memo, tabs |
| Damaged saves | damaged_saves |
| Phones and narrow windows | small_screens |

The page uses Stet's look, dialogs, toasts, icons, extra/undo and the combobox's keys. It leaves out
the combobox's own list, which either floats or starts with its first option active, and here that
would print a phrase that nobody had chosen. It leaves out widgets/tabs for the time card, because
the arrow keys would open each memo that they passed, and no round is selected during overtime. The
notice of a damaged save is the look's alert, since on a phone a toast would cover the phrase book.
The Proofreader and Send to are plain selects, like the Week list, since their few options need no
markup or searching.

## Changing the phrase book or the composer

A memo is composed afresh from its seed, so such a change can alter the memos behind old links and
saved wordings. pinned.tests then fails. It has a fingerprint of the phrase book, of each memo of the
year, and of 192 links.

So the change has to add an edition number to links and saves. Leave the present book and composer
as they are for those without one, and keep their fingerprints. For the new edition's,
`stet eval site/src/pinned.tests 'week_line(1)' 'link_line("TEA", 5)' 'named_links_line("TEA", 5)'`
prints lines for pinned/.
