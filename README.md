# Who Added That Postscript

Silas sends Posy a love letter across the courtyard, and a neighbor adds a postscript on the way.
The page writes all five postscripts with its own pen-stroke alphabet, and you find the one that's
in another hand.

It's a web page of HTML and SVG, written in Stet. Stet's pages are experimental, and this one has
been tried only in Chromium.

    stet run --watch    # serves it at http://127.0.0.1:8080, and needs Node 22.15 or later
    stet test           # runs the tests, many of them in Chromium
    stet prove          # proves the claims
    stet release        # writes the site to site/dist

## How to play

1. **Study** Silas's six habits: slant, loops, joins, tails, crossbars and dots. Pick a habit's card
   to light it up all through the letter.
2. **Accuse** a postscript. Its letters, and Silas's matching ones, are lifted onto a light table,
   stacked and measured.
3. **Say what gave it away.** The forger practices that habit overnight, and copies it from then on,
   so each letter has one clue fewer than the last. It pays to save the obvious habits for the end.

Expose all six habits to win. Three wrong accusations lose. New game generates new hands, and offers
three neighbors whose habits are ever closer to Silas's. The game is saved in the browser at each
move. It can be played by keyboard, and its words can be read aloud, but the puzzle needs sight.

## What the brief left open

- A wrong accusation costs a heart and shows the real forgery. Nothing gave the forger away, so they
  learn nothing from it.
- A neighbor starts out different in all six habits, so any habit that isn't copied yet is a true
  answer to "What gave it away?". One that's already copied can't be named again.
- A forger who had learned every habit would leave nothing to find, so the sixth lesson ends the game.

## The rules, and how they're checked

Each written character has a level from 0 to 100 for each habit. A writer's normal range is six
levels either side of their usual one.

**Proved, for every letter of every game** (letter.stet and game.stet):

- There are five postscripts. The note and four of them are wholly within Silas's normal range, and
  exactly one isn't.
- The forgery has letters that show each habit that its writer hasn't learned, and all of them are at
  least eight levels outside that range. There's always at least one such habit.
- Every character in the forgery also appears in the genuine note.
- The words are the ones that were dealt, whichever postscript is forged.
- Naming a habit after a true accusation adds that habit alone to what the forger has learned, and
  later forgeries keep it within Silas's range.
- A second accusation of the same letter changes nothing.

It's also proved that a stack holds just one letter of the alphabet, that nothing from the forgery
is stacked as Silas's, and that a forged letter always has a genuine one to go with it
(evidence.stet).

**Only tested:**

- That the forged line is picked independently of the wording. The two come from separate streams of
  random numbers, and a test counts how often each wording and each place is forged in 8,000 games.
- That the pen draws each habit at the size that its level says. A test measures the curves.
- That a stack is complete, and that the page draws the right strokes, figures and remarks.
- Hearts, winning and losing, saving, a second tab, the keyboard and a phone's screen.

Whether a difference can be seen by eye was judged from pictures, and isn't checked.

## The code

It's all in site/src, with each file's tests and styles beside it.

| Part | Files |
|-|-|
| The rules | habit, hand, rivals, wording, letter, game, evidence, drill, farewell |
| From marks to curves | alphabet, pen, curve, script, pile |
| The state | play |
| The views | app, courtyard, score, notebook, sheet, ink, verdict, light_table, gauge, report, practice, ending, new_game |

The page uses Stet's look, tabs, dialog and icons. It leaves extra/zoomable, because the handwriting
wraps to the screen as text does, and a drag or a double click on it would fight with marking a line.
