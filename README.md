# Who Added That Postscript

Silas sends Posy a love letter across the courtyard, and a neighbor adds a postscript on the way.
The page writes all five postscripts with its own pen-stroke alphabet, and you find the one that's
in another hand.

It's a web page of HTML and SVG, written in Stet. Stet's pages are experimental, and this one has
been tried only in Chromium.

    stet run --watch     # serves it at http://127.0.0.1:8080, and needs Node 22.15 or later
    stet test            # runs the tests, many of them in Chromium
    stet test --scripts  # also runs test/, which needs Python 3.10 and Chromium 140 or later
    stet prove           # proves the claims
    stet release         # writes the site to site/dist

## How to play

1. **Study** Silas's six habits: slant, loops, joins, tails, crossbars and dots. Pick a habit's card
   to light it up all through the letter, or take up the magnifying glass.
2. **Accuse** a postscript. Its letters, and Silas's matching ones, are lifted onto a light table,
   stacked and measured. It opens on the habit that you were studying, unless that's been copied.
3. **Say what gave it away.** The forger practices that habit overnight, and copies it from then on,
   so each letter has one clue fewer than the last. It pays to save the obvious habits for the end.

Expose all six habits to win. Three wrong accusations lose. New game generates new hands, and offers
three neighbors whose habits are ever closer to Silas's. The game is saved in the browser as it
starts and at each move. It can be played by keyboard, and its words can be read aloud, but the
puzzle needs sight.

## The magnifying glass

The glass is free, and is offered only before an accusation. It has six panes, which share one scale:
Silas's note, and then the five postscripts. It shows no figure, gauge or remark.

- It looks at the habit being studied, or else the first that isn't copied. Choosing a habit in it
  picks that card, and selects the habit's first character. Copied habits are marked, and can be chosen.
- It offers each character that shows the habit and occurs in a postscript. Those in the most
  postscripts come first, with ties in alphabetical order.
- A pane has the first two uses of the character in its passage, or the only one, stroke for stroke
  as they are on the paper, with the habit's part lit. A pane with none says so.
- Picking a postscript's pane marks that line. Accusing closes the glass, and Escape or Close keeps
  the mark. Whether the glass is open isn't saved.
- A small character is at least 24 pixels high in a 390×700 window, and 36 in 1366×768. In both,
  the whole glass fits without scrolling. In a much shorter window, it scrolls.
- With a 24-pixel default font at 390×700, the row of characters for Joins runs off both sides.

## Tracing paper

A game has two sheets, and no sheet comes back. The ending says how many were used.

- Trace spends one on the glass's habit. Until this letter's accusation, all the note's uses of a
  character then lie under each one in the postscripts' panes, for every character of that habit.
  Both sheets may go on one letter.
- A habit can't be traced if it's already traced, if it's already copied, or if no sheets are left.
  The button gives the first of those reasons that applies.
- Tracing is a move, and is saved at once. It never changes a letter, the hearts or what the forger
  learns. A game that was saved before there was tracing paper has both sheets.

## Rain

It rains on letters 3, 5 and 7. The courtyard shows the rain for as long as that letter is on the
table, and it's announced as "Letter 3 has crossed the courtyard in the rain." The other letters, the
cards, the practice sheet and the endings stay dry.

- Two drops land, and each smudges one word of four letters or more, with any punctuation that follows
  it. One is in the note, between the greeting and the signature, and the other is in a postscript.
- A smudged word is a pale blur. It keeps its place and its width, and hides no other word. It's still
  read aloud, and its line is marked and accused as any other is.
- It's no longer evidence. It's never lit, magnified, traced or stacked, and it doesn't count toward
  the order in which the glass or the light table offers characters.
- A drop never takes the last of the evidence. It spares a postscript's word if the rest of that line
  wouldn't show all six habits, and a note's word if the rest of the note would lack a character that
  postscripts use. So a line may be left with just one letter that shows a habit, but never with none.
- Which words are smudged follows from the seed and the letter's number alone, so they never move. The
  forgery is as likely to be hit as any other line. A game that was saved before there was rain opens
  where it was, and has rain if its letter is a rainy one.
- Rain changes no wording, no stroke outside the two words, and not which line is forged.
- The rain falls for eight seconds, and then stands still, so that the computer can rest. It's still
  from the start for anyone who has asked for reduced motion. In a wide, short window, such as
  1366×768, the courtyard makes way for the light table after an accusation, in any weather.

## Double clicks

For one second after a click or tap brings up a new screen, the verdict or a dialog, another within
10 pixels of it makes no move. A move is an accusation, a tracing, naming a habit, going on or starting
a game. A click elsewhere, a later click and the keyboard work as usual, and so does whatever isn't a
move.

Closing a dialog counts as bringing up the screen behind it. So does the first mark on the paper,
which brings up the Accuse bar, since on a phone that comes up under the finger.

## The browser's color settings

- With automatic dark mode, the page looks as it does without it. Chromium lets a page opt out only
  if the device prefers dark. Otherwise site/color_settings.css paints the same colors in other ways, and
  a few hairline borders differ in shade.
- With forced colors, as in Windows' contrast themes, whatever has ink on it keeps its own colors: the
  paper, the cards, the panes and the light table. The rest follows the theme, and the glass hides
  what's behind it. Faded ink is darker than usual, and the marked line, pane or card has a ring.

## What the brief left open

- A wrong accusation costs a heart and shows the real forgery. Nothing gave the forger away, so they
  learn nothing from it.
- A neighbor starts out different in all six habits, so any habit that isn't copied yet is a true
  answer to "What gave it away?". One that's already copied can't be named again.
- A forger who had learned every habit would leave nothing to find, so the sixth lesson ends the game.
- A line may wrap because of its joins, even if only the forgery does, since that's handwriting too.
- The writing on the paper keeps its size. On a phone, the glass is the way to see a small difference.
- A save that can't be read, or that play couldn't have reached, gives way to a new game, which
  replaces it at the first move. Any 64-bit whole number will do as a seed.
- If a tab has missed another tab's moves, its next move is dropped, and it shows the newer game.
  Starting a new game counts as a move. Catching up with another tab's move, even a tracing, closes
  the glass, and drops the mark and the card.

## The rules, and how they're checked

Each written character has a level from 0 to 100 for each habit. A writer's normal range is six
levels either side of their usual one.

The proofs are about those levels, the words and the moves. That the page draws them faithfully, and
that it saves and restores a game, is only tested. All through these lists, a character in a smudged
word doesn't count as a use, a match or a sign of a habit.

**Proved of every letter of every game** (letter.stet and game.stet):

- There are five postscripts. The note and four of them are wholly within Silas's normal range, and
  exactly one isn't.
- For each habit that the forger hasn't learned, the forgery is in the neighbor's own range, and all
  of it is at least eight levels to one side of Silas's. There's always at least one such habit.
- Every postscript has at least one character that shows each habit, and all its characters have a
  match in the note. Which characters show a habit is a list in habit.stet, and that the pen really
  shows it in them is only tested.
- The words, and which postscript is forged, follow from the game's seed and the letter's number alone.
  The neighbor has no say in them, and nor does how the earlier letters went. That the pick is fair,
  and that neither the words nor the smudges hint at it, is only tested.

**Proved of the rain** (rain.stet, letter.stet and game.stet):

- Letters 3, 5 and 7 each have just two smudges, and the others have none. Each smudge is one whole
  word of four letters or more. One is in a postscript, and one is in the note, between the greeting
  and the signature.
- Apart from which words are smudged, a rainy letter is the same as it would be dry.
- The smudges follow from the seed and the letter's number alone, so neither a tracing nor the
  accusation moves them.
- No pane, tracing or stack is given anything from a smudged word. That it's never lit is only tested.
- The practice sheet and the endings have no smudges (drill.stet and farewell.stet).

**Proved of every move within a game** (game.stet):

- Silas's hand and the neighbor's own stay the same all through a game.
- An accusation leaves the letter as it was. It costs one of three hearts if it's wrong, and nothing
  if it's right. A second accusation of the same letter changes nothing.
- After a true accusation there's always a habit to name. Naming it adds that habit alone to what
  the forger has learned, and later forgeries keep it within Silas's range.
- No letter or lesson can be skipped, no heart comes back, and no lesson is forgotten.
- A game has at most eight letters. It ends won with all six habits exposed, or lost with no hearts
  left, and never both. No move changes it after that.
- A game starts with two sheets, each tracing takes one, and none comes back, so there are never more
  than two tracings. Trace works if a letter is being read, a sheet is left, and the habit is neither
  traced nor copied. Otherwise it does nothing. A tracing lasts until that letter's accusation.
- Tracing changes no letter, then or later, and neither the hearts nor what the forger has learned.

**Proved of what's chosen for the glass, for any letter and any habit** (lens.stet):

- The characters offered are just those that show the habit and occur in a postscript, each once, with
  those in the most postscripts first and ties in alphabetical order.
- A pane has its own passage's first two uses of the character, or as many as there are. Each
  postscript appears under at least one of the characters offered.
- A tracing has each of the note's uses of the character and nothing else, and is never blank for a
  character that's offered. Drawing these as they are on the paper is only tested.

**Proved of the light table's stacks, for any line and any habit** (evidence.stet):

- There's a stack for each character of the line that shows the habit, and none for any other.
  The commonest comes first, and there's always at least one.
- A stack has each use of its character in that line, and each of Silas's uses elsewhere, just once.
  Neither side is ever empty, and nothing from the forgery is stacked as Silas's.
- A stack is found to be below, within or above Silas's range, and that's true of its whole line. So
  his own lines are always found within it. The remark and figures that report this are only tested.

**Proved of the practice sheet and the endings** (drill.stet and farewell.stet):

- The forger's first attempt has the habit in their own range, and the last is in the hand of the next
  forgery. Nothing is proved of the hand in the two between.
- Either ending's note is within Silas's range. Its postscript is in the neighbor's own hand after a
  win, and in the hand that they forge in after a loss.

**Proved of the page** (app.stet): every way to `make_move`, which saves each move, first asks whether
the click is a stray second one, and goes on only if it isn't. Telling which clicks are stray is only
tested.

**Where the proofs stop.** Nothing else covers the pen, the views, or play.stet, which hands the game to
the views and saves it. Nor do they rule out every crash. Making the hands, writing a letter from its words
and stacking it are proved not to crash, but choosing the words and where the rain lands are only
tested for that. The rain would crash on a note or postscript with no word that it may smudge, so a
test checks that each has one.

**Checked as it runs:** a save is tested against the claims on `Game` each time that it's read.

**Only tested:**

- That the forged line is a fair pick. It's counted in 5,000 games for each neighbor and each mix of
  lessons and misses. For each of the eight letters, 10,000 games show no hint of it in the words,
  the smudges, the earlier picks or Silas's hand. A bias of a few points in a hundred could pass, or
  of more if it goes with just one line.
- That only the handwriting sets the forgery apart before an accusation. In five scenes, of which
  one has the glass open and another has it traced in the rain, pages that are forged at each of the
  five places are compared, element by element. That covers a fixed list of attributes
  (disguise.tests), so add any new one to it. It doesn't cover layout.
- That a forgery varies as naturally as the other lines, that each new game has a new seed, and
  that the harder neighbors' habits are closer to Silas's.
- That the saves which are accepted are just those that play can reach. For one seed and neighbor,
  the test tries every order of lessons with every stage and count of misses, and for one of those
  orders, every tracing and count of sheets.
- That the pen draws each habit at the size that its level says. A test measures the curves.
- That the page draws the right strokes, stamps, hearts, figures and remarks.
- That the glass draws the paper's own strokes, with a tracing under the traced habit alone, and that
  it fits the two windows above at the promised size. Its scale follows from the character and the
  habit, and not from either hand, and no ink leaves a pane even in the most extreme hands.
- That the smudges vary from game to game, and that the page marks just those two words as smudged,
  keeps their width, lights no part of them and reads them aloud. So too the courtyard's rain and the
  line that announces it.
- That a reload or a second tab shows the same game, and that no button in a tab that has fallen
  behind changes the save.
- The keyboard and a phone's screen, and that no stamp covers a word.
- That a second click makes no move, wherever a button comes up under the first in two windows, and
  that the pause ends at 10 pixels and one second. So too with a fingertip, and on a pinched page.

**Tested by the scripts in test/,** which drive the built site in Chromium with emulated settings. They
share a list of ten screens (screens.py), so add any new one to it.

- With automatic dark mode, each screen matches its usual picture, at a grain of four pixels.
- With forced colors, in either theme, ink and type stand out by 3 to 1, smudges are blurs, dialogs
  hide what's behind them, and whatever is marked or chosen looks it.
- No animation makes the page wider than a phone, and none lasts over ten seconds. After that, a rainy
  letter takes under 5% of a core.

Whether a difference can be seen by eye was judged from pictures, and isn't checked. The same goes
for the blur: that it hides its own word's strokes, and no other word.

## The code

It's all in site/src, with each file's tests and styles beside it. Give any new pale surface the class
`stationery` (site/color_settings.css), so that it keeps its colors under the browser's color settings.

| Part | Files |
|-|-|
| The rules | habit, hand, rivals, wording, rain, letter, game, lens, evidence, drill, farewell |
| From marks to curves | alphabet, pen, curve, script, pile |
| The state | play, double_click |
| The views | app, courtyard, score, notebook, paper, ink, glass, pane, verdict, light_table, gauge, report, practice, ending, new_game |

The page uses Stet's look, tabs, dialog and icons. It leaves extra/zoomable, because the handwriting
wraps to the screen as text does, and a drag or a double click on it would fight with marking a line.
The glass leaves it too, since its six panes have to keep one scale, and leaves extra/panes, since
they have to keep one size. Its habits are buttons, because a tab that's already selected doesn't
report a press, and that press has to pick the card.
