# The Margin of the Fax

A word puzzle. Reword a dull office memo until the first letters of its lines spell a secret, such
as LUNCH, and fax it past the boss.

    stet run --watch    # serves it at http://127.0.0.1:8080
    stet test           # needs Node 22.15 or later, and Chromium
    stet prove
    stet release        # writes the site to site/dist

It's written in Stet, whose pages are experimental. It has only been tried in Chromium.

## How to play

Choose a place in the memo, and type one of the phrases that the book lists for it, or click one.
The paper shows each phrase as you try it. Pink marks the nearby places that have a word with the
letter you need next. When the margin is right, send the fax.

A week has ten memos, which can be played in any order. From Wednesday, each goes to two machines
of different widths, with a secret for each. There are 52 weeks, with the same secrets in different
memos. **Your own secret** drafts a memo for any word or pair of words that the phrase book can
hide, with a link that gives a friend the same memo.

## The rules that it keeps

From the brief:

1. Lines wrap by exact character count, and each takes as many whole words as fit.
2. Only a phrase that's listed for a place can go there.
3. Every assignment is drawn from a wording that works at all of its widths.

Where the brief was silent:

- The whole margin has to be the secret, with no line left over. Capitals don't matter.
- Punctuation takes up room, and so does the one space between two words. Typing ignores both.
- Two secrets in one memo begin with the same letter, since both machines print the same first word.
- A delivery earns one star, using no hints earns another, and par earns the third. Par is the
  fewest places that have to differ from the draft, so trying a phrase and changing back is free.
- A hint counts against that memo for good, and a replay never loses a star.
- A link, or a round of a week, always gives the same memo.
- Wordings and stars are saved in the browser. If two tabs edit one memo, the later wording is kept.

## What's proved

- **Wrapping.** Every word is printed once, whole and in order. No line is wider than the machine,
  and no line could have taken the next word. The margin is each line's first character, in capitals.
- **Substitutions.** A memo's words are always one listed phrase from each place, whatever is typed,
  undone or loaded. A substitution is accepted exactly when it's listed, and changes no other place.
- **Assignments.** Each holds a wording of its draft that spells every secret at its width, and its
  draft doesn't already do so. That holds because it's checked each time an assignment is made. The
  search that proposes them is only tested.
- **Stars.** A sent memo earns a star exactly when every machine's margin is its secret. Saving a
  result never lowers the stars of any memo.

## What's only tested

- All 520 memos of the year can be composed, and their solutions print their secrets.
- The search finds the nearest solution, which is what makes par and hints right. It's compared with
  trying every wording of small memos, and hints are followed from random wordings.
- Reading the phrase book, and which differences in typing are forgiven.
- All that the page shows and does: where words are drawn, the figures, the keys, touch, saving,
  links and narrow screens.

Nothing checks that a wording is good English, or how the noises sound.

## The code

It's all in site/src, with each file's tests and styles beside it.

| Files | What they have |
|-|-|
| wrap, memo, order, assignment, attempt, report | The rules |
| book/, notation, phrase_book | The phrase book |
| search, composer | Solving a memo, and writing one for given secrets |
| office, week, overtime, job, progress | The rounds, and what's saved |
| printout, clues | What goes on the paper |
| game, typing, sound | The page's state |
| The rest | The views |

The page uses Stet's look, dialogs, toasts, icons, extra/undo and the combobox's keys. It leaves out
the combobox's own list, which either floats or starts with its first option active, and here that
would print a phrase that nobody had chosen. It leaves out widgets/tabs for the time card, because
the arrow keys would open each memo that they passed, and no round is selected during overtime.

## Changing the phrase book or the composer

A memo is composed afresh from its seed, so such a change can alter the memos behind old links and
saved wordings. job.tests then fails. It has a fingerprint of the phrase book, of each memo of the
year, and of 144 links.

To keep old links and saves working, leave the present book and composer as they are for them, and
give the new ones their own links and saved keys. Only replace the fingerprints if you mean to break
them. `stet eval site/src/job.stet 'week_line(1)' 'link_line("TEA", 5)'` prints new lines for
pinned/.
