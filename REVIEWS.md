# Reviews

## 2027-01-09, of 45c57dc

I read the rules and the views, and played the built page in Chromium.

- I played 80 memos from eight weeks and 26 links at random, with Dead ends and with Par, beside a
  separate model. In about 5,800 states they agreed on each word's line and column, the marks, the
  pink, par, the hints and the stars.
- I tried 29 odd or damaged links, 14 odd or damaged saves, full storage, two tabs, a frozen tab,
  Back and Forward, Undo, the end of week 52, touch, dark mode, and windows from 320 to 1920 px.
- The longest secrets that I tried opened or were refused in under a second.

I found no fault in the brief's three rules, or in the last ticket's two. The bugs are all small.

### Bugs, worst first

Each starts in a new browser.

1. **One memo can have two saved records, so its hints are forgotten.**
   - Open `?secret=PIZZA%20PARTY&seed=5`, solve it by hints, and send it, for two stars. Open
     `?secret=PARTY%20PIZZA&seed=5`, which has the same draft and par, with PIZZA for Otis and PARTY
     for Priya again. Enter the same six phrases, and send it.
   - It should have kept the wording and the hint, and earn two stars. README.md says that a hint
     counts against that memo for good, and that links to the same memo share a record.
   - It opened at the draft, and then gave three stars, with "No hints".
   - The same happens between `?secret=AUDIT&seed=14&to=Marge` and week 1's Tuesday, 4:40, where the
     third star goes on the time card.
2. **Some damage to a save loses a wording or stars with no notice.**
   - Save this under "progress", which opens at TEA with three stars:
     `{"week":1,"round":1,"records":{"week 1 memo 1":{"picks":[3,0,0,0,5,0,3,1,4,0,1],"has_had_hint":false,"stars":3}}}`.
     Make one of the changes below, load the page, and click Monday, 12:25.
   - README.md says that after damage the page says "Some saved progress couldn't be read.", and
     puts the old text aside under "progress.unread".
   - It did neither in any of these cases:
     - With the first pick as 9, or with a pick missing, the paper was back at the draft, FAI.
     - With `stars` as `stbrs`, the three stars were gone.
     - With `records` as `recorxs`, all progress was gone. In these last two cases the old text was
       kept under "progress.replaced", which nothing mentions.
3. **Back doesn't return to a week's memo that was left.**
   - At Monday, 9:10, draft "help". Click Friday, 9:00, and press Back twice.
   - It should show HELP and then Monday's memo. README.md says "The browser's Back returns to a
     memo that you've left."
   - It showed HELP and then Friday's memo. It also shows Friday's after one Back from HELP, if
     another tab has opened Friday meanwhile. No work is lost.
   - Going straight from Monday to Tuesday, Back leaves the page. A test's comment calls that
     deliberate, so there it may be README.md that's wrong.
4. **A good address is called a damaged link.**
   - Open `?secret=HELP&seed=x`, click Cancel and then Tuesday, 10:05, and press Back and Forward.
   - It should show Tuesday's memo as it was left, since the address now has no link.
   - The form stayed open over the memo, saying "This link is damaged."

### For the owner to decide

- **A refusal often depends on luck, and doesn't say so.** "meeting" for Marge gets "The phrase book
  couldn't hide that on Marge's machine. Try another colleague, or Anyone." Yet clicking Draft a memo
  once or twice more gave her a memo, in each of four new browsers. Of seeds 0 to 11, eight refuse
  it, and six refuse BIRTHDAY for Priya. Should the form try more seeds, or suggest trying again?
- **One stray character in a record can cost every memo its stars.** With `"picks":[1,,2]` in another
  memo's record, or the save's last brace missing, everything starts afresh, with the notice.
  README.md allows that, but also says that damage to one record never costs another memo anything.
- **A link that's cut short can go to the wrong colleague, with no warning.** Marge's link, cut to
  `?secret=HELP&seed=4821&t` or retyped with `&To=Marge`, opens Priya's memo, and the address is then
  tidied. README.md names the gap for a `to` that's wholly lost, but these two could be noticed.
- **A reload takes a tab to the round that any tab opened last.** With Monday in one tab and Friday
  opened in another, reloading the first shows Friday.
- **Ctrl+Z doesn't undo when the key comes as a capital Z** without Shift, as it can with Caps Lock.
