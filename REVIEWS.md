# Reviews

## 2027-01-09, of 45c57dc

I read the rules and the views, and played the built page in Chromium.

- I played 80 memos from eight weeks and 26 links at random, with Dead ends and with Par, beside a
  separate model. In about 5,800 states they agreed on each word's line and column, the marks, the
  pink, par, the hints and the stars.
- I tried 29 odd or damaged links, 14 odd or damaged saves, full storage, two tabs, a frozen tab,
  Back and Forward, Undo, the end of week 52, touch, dark mode, and windows from 320 to 1920 px.
- The longest secrets that I tried opened or were refused in under a second.

I found no fault in the brief's three rules, or in the last ticket's two. The bugs are all small.

### Bugs, worst first

Each starts in a new browser.

1. **One memo can have two saved records, so its hints are forgotten.**
   - Open `?secret=PIZZA%20PARTY&seed=5`, solve it by hints, and send it, for two stars. Open
     `?secret=PARTY%20PIZZA&seed=5`, which has the same draft and par, with PIZZA for Otis and PARTY
     for Priya again. Enter the same six phrases, and send it.
   - It should have kept the wording and the hint, and earn two stars. README.md says that a hint
     counts against that memo for good, and that links to the same memo share a record.
   - It opened at the draft, and then gave three stars, with "No hints".
   - The same happens between `?secret=AUDIT&seed=14&to=Marge` and week 1's Tuesday, 4:40, where the
     third star goes on the time card.
2. **Some damage to a save loses a wording or stars with no notice.**
   - Save this under "progress", which opens at TEA with three stars:
     `{"week":1,"round":1,"records":{"week 1 memo 1":{"picks":[3,0,0,0,5,0,3,1,4,0,1],"has_had_hint":false,"stars":3}}}`.
     Make one of the changes below, load the page, and click Monday, 12:25.
   - README.md says that after damage the page says "Some saved progress couldn't be read.", and
     puts the old text aside under "progress.unread".
   - It did neither in any of these cases:
     - With the first pick as 9, or with a pick missing, the paper was back at the draft, FAI.
     - With `stars` as `stbrs`, the three stars were gone.
     - With `records` as `recorxs`, all progress was gone. In these last two cases the old text was
       kept under "progress.replaced", which nothing mentions.
3. **Back doesn't return to a week's memo that was left.**
   - At Monday, 9:10, draft "help". Click Friday, 9:00, and press Back twice.
   - It should show HELP and then Monday's memo. README.md says "The browser's Back returns to a
     memo that you've left."
   - It showed HELP and then Friday's memo. It also shows Friday's after one Back from HELP, if
     another tab has opened Friday meanwhile. No work is lost.
   - Going straight from Monday to Tuesday, Back leaves the page. A test's comment calls that
     deliberate, so there it may be README.md that's wrong.
4. **A good address is called a damaged link.**
   - Open `?secret=HELP&seed=x`, click Cancel and then Tuesday, 10:05, and press Back and Forward.
   - It should show Tuesday's memo as it was left, since the address now has no link.
   - The form stayed open over the memo, saying "This link is damaged."

### For the owner to decide

- **A refusal often depends on luck, and doesn't say so.** "meeting" for Marge gets "The phrase book
  couldn't hide that on Marge's machine. Try another colleague, or Anyone." Yet clicking Draft a memo
  once or twice more gave her a memo, in each of four new browsers. Of seeds 0 to 11, eight refuse
  it, and six refuse BIRTHDAY for Priya. Should the form try more seeds, or suggest trying again?
- **One stray character in a record can cost every memo its stars.** With `"picks":[1,,2]` in another
  memo's record, or the save's last brace missing, everything starts afresh, with the notice.
  README.md allows that, but also says that damage to one record never costs another memo anything.
- **A link that's cut short can go to the wrong colleague, with no warning.** Marge's link, cut to
  `?secret=HELP&seed=4821&t` or retyped with `&To=Marge`, opens Priya's memo, and the address is then
  tidied. README.md names the gap for a `to` that's wholly lost, but these two could be noticed.
- **A reload takes a tab to the round that any tab opened last.** With Monday in one tab and Friday
  opened in another, reloading the first shows Friday.
- **Ctrl+Z doesn't undo when the key comes as a capital Z** without Shift, as it can with Caps Lock.

## 2027-01-09, second review, of 60ba9f6

The code hasn't changed, so the bugs above are still open. I looked where that review didn't, with
real mouse, key and touch events on the released page in Chromium.

- I pointed at phrases in short and scrolled windows, and tried a phone on its side, double clicks,
  a held Enter, an input method, high contrast, and what a screen reader is given.
- I tried blocked storage, a save with 5,000 records, Back to a cached page after another tab had
  played, Back under an open dialog, and when tones are played. I found no fault there.
- In 3,600 random moves there was no panic, and the screen, the papers and Send fax always agreed.
- I opened 129 links, with rare letters, doubled words and the lowest and highest seeds. 15 were
  refused. Hints solved the other 114 at par, and a separate wrapping gave each its secrets.

I found no fault in the puzzle's rules. Both bugs show in a small laptop's window.

### Bugs, worst first

Each starts in a new browser. The sizes are of the window's inside.

1. **A click on one phrase can put in another.**
   - At 1366 × 650, open `?secret=BIRTHDAY&seed=1&to=Otis`, and choose "naps" on the blue screen.
     Scroll to the bottom, to see the whole paper. Point at "debates" in the book, and click.
   - It should take "debates", which was pointed at, is outlined in the book and is on the paper.
   - It took "games", and saved that. As the paper gained a line, the book jumped down a row under
     the pointer. Moving the mouse sideways there makes the book jump up and down at every pixel.
   - That memo does it for 11 of the 44 phrases that I tried. The weeks' memos do it less often. In
     week 2's Monday, 12:25, at "past", a click on "unusually far over" took "in excess of". The
     book also jumps at 1280 × 600 and 1024 × 700, but didn't at 1536 × 730 or 1920 × 950.
2. **A hint can cost its star and show nothing.**
   - At 1280 × 600, click Friday, 4:55, and then Hint.
   - The hint should be in view, since it counts against the memo for good.
   - The hint was saved, but the page looked just as before, as if the button were broken. "try
     this" was beside "Distressingly,", below the window's edge, and the page didn't scroll to it.
     At that size, six of week 1's ten memos have a hint that's out of sight.

### For the owner to decide

- **A phone on its side leaves little room for the paper.** At 844 × 340, the phrase book always
  covers 191 px, and the first screen has none of the memo. Scrolling can't show one whole machine.
- **A screen reader isn't told what's pink.** It gets the dead ends and the next letter, but a pink
  place's name is the same as any other's. README.md promises only the dead ends.
- **A seventh phrase is hard to tap on a phone.** At 320 px, "Up and at it." gets a row that's 17 px
  high, where the other six get 40.
- **Typing does nothing after a click on Undo or Start over,** and nor does Ctrl+Z, until a place or
  the field is clicked. Hint does return the focus to the field.

## Since these reviews

The first review's bugs 1 and 3 are fixed, as are the second's two, and a refusal now suggests another
try. The rest stands, and README.md gives the limits that it shows.
