# Who Added That Postscript

This is a game about reading handwriting. Silas sends Posy a love letter across the courtyard, and a
neighbor adds a postscript on the way. The page writes all five postscripts with its own pen-stroke
alphabet, and you find the one that's in another hand.

It's a web page of HTML and SVG, written in Stet, whose pages are experimental.

    stet run --watch     # serves it at http://127.0.0.1:8080, and needs Node 22.15 or later
    stet test            # runs the tests, many of them in Chromium
    stet test --scripts  # also runs test/, which needs Python 3.10 and Chromium 140 or later
    stet prove           # proves the claims
    stet release         # writes the site to site/dist

## Play a first letter

Every new game has new handwriting. To get the letter that's described here, serve the page, open it,
and paste this into the browser's console. It replaces any game that you've saved.

    localStorage.game = '{"seed":11,"neighbor":"pruitt"}'; location.reload()

1. **Study** Silas's six habits, which are slant, loops, joins, tails, crossbars and dots. Press the
   Loops card to light up the loops all through the letter. Those in no. 2 are fatter than the rest,
   and "Magnifying glass" shows them side by side.
2. **Accuse** no. 2, by marking its line and pressing "Accuse no. 2". Its characters and Silas's are
   lifted onto a light table, stacked and measured: "No. 2 has fatter loops than Silas ever makes."
3. **Say what gave it away,** by pressing "It was the loops!" Mrs. Pruitt practices all night, and
   copies Silas's loops from then on. Press "Next letter".

Each catch leaves one clue fewer, so it pays to save the obvious habits for the end. Expose all six to
win. Three wrong accusations lose.

## The rules, and what's proved

A rule under **Proved** holds for every game, by a claim in the files that are named. A rule under
**Tested** has only been tried on examples. The proofs are about the words, the moves and the levels
of each habit. That the page draws these faithfully, with the right stamps, hearts, figures and
remarks, is only tested.

Making the hands, writing a letter from its words and stacking it are proved not to crash. Choosing
the words and placing the rain are only tested for that, as is the rest of the page.

### The letter

A letter has a note and five postscripts, which are its passages. Each written character has a level
from 0 to 100 for each habit, and a writer's normal range is six levels either side of their usual one.

**Proved** (letter.stet and game/):

- The note and four postscripts are wholly within Silas's range, and exactly one postscript isn't.
- For each habit that the forger hasn't learned, the forgery is in the neighbor's own range, and all
  of it is at least eight levels to one side of Silas's. There's always at least one such habit. A
  habit that's been learned is within Silas's range.
- Every postscript has a character that shows each habit, and all its characters have a match in the
  note. Which characters show a habit is a list in habit.stet.
- The words, the forged line and any smudges follow from the game's seed and the letter's number
  alone. Silas's hand and the neighbor's own stay the same all through a game.

**Tested:**

- The pen draws each habit at the size that its level says, in each character on that list, and a
  forgery varies as naturally as the other lines.
- The forged line is a fair pick, counted in 5,000 games for each neighbor and each mix of lessons
  and misses. For each letter, 10,000 games show no hint of it in the words, the smudges, the earlier
  picks or Silas's hand. A bias of a few points in a hundred could pass, or more if it goes with just
  one line.
- Only the handwriting sets the forgery apart before an accusation. Pages that are forged at different
  places are compared element by element, in five scenes, and in the glass on every habit, traced or
  not. That doesn't cover layout, and a line may wrap because of its joins, even if only the forgery
  does.

### The moves

A move is an accusation, a tracing, naming a habit, going on or starting a game.

**Proved** (game.stet and game/):

- A letter allows one accusation, which changes nothing in it. A wrong one costs one of three hearts
  and teaches the forger nothing, and a right one costs nothing.
- After a right one, you name any habit that isn't copied yet, and there always is one. The forger
  learns that habit alone.
- No letter or lesson can be skipped, no heart comes back, and no lesson is forgotten.
- A game has at most eight letters. It ends won with all six habits exposed, or lost with no hearts
  left, and never both. No move changes it after that.

**Tested:** A wrong accusation shows the real forgery. New game takes a new seed, and offers three
neighbors whose habits are ever closer to Silas's.

### The magnifying glass

The glass is free, and is offered only before an accusation. It has a pane for Silas's note and then
one for each postscript, and shows no figure, gauge or remark.

**Proved** (lens.stet):

- It offers each character that shows the habit and occurs in a postscript, once. Those in the most
  postscripts come first, with ties in alphabetical order. Every postscript appears under at least one.
- A pane has its passage's first two uses of the character, or as many as there are.

**Tested:**

- It opens on the habit being studied, or else the first that isn't copied. Choosing a habit in it
  picks that card, and selects the habit's first character. Copied habits are labeled, and can be chosen.
- A pane has the paper's own strokes with the habit's part lit, or says that it has none. The panes
  share one scale, which depends on neither hand, and no ink leaves its pane.
- Picking a postscript's pane marks that line. Accusing closes the glass, and Escape or Close keeps
  the mark.
- The whole glass fits a 390×700 window, where a small character is at least 24 pixels high, and a
  1366×768 one, where it's at least 36.

### Tracing paper

**Proved** (game/ and lens.stet):

- A game has two sheets, and none comes back. Both may go on one letter.
- Trace spends a sheet on one habit, until that letter's accusation. It's refused if the habit is
  already traced, if it's already copied, or if no sheets are left, and the first of those reasons is
  the one given.
- A tracing has all of the note's uses of a character and nothing else, and is never blank for a
  character that the glass offers.
- It changes no letter, then or later, and neither the hearts nor what the forger has learned.

**Tested:** Trace acts on the glass's habit. The tracing then lies under each character in the
postscripts' panes, for that habit alone. The ending says how many sheets were used.

### The light table

**Proved** (evidence.stet):

- There's a stack for each character of the line that shows the habit, and none for any other. The
  commonest comes first, and there's always at least one.
- A stack has each use of its character in that line, and each of Silas's uses elsewhere, just once.
  Neither side is ever empty, and nothing from the forgery is stacked as Silas's.
- A stack is found to be below, within or above Silas's range, and that's true of its whole line. So
  his own lines are always found within it.

**Tested:** It opens on the habit that you were studying, unless that's been copied.

### Rain

**Proved** (rain.stet, letter.stet, game/, lens.stet and evidence.stet):

- Letters 3, 5 and 7 each have two smudges, and the others have none. A smudge covers one whole word
  of four characters or more, and any punctuation that follows it. One is in a postscript, and one is
  in the note, between the greeting and the signature. Rain changes nothing else in a letter.
- A smudged word is no evidence. It's never magnified, traced or stacked, and every rule above leaves
  its characters out.
- A drop spares a postscript's word if the rest of that line wouldn't show all six habits, and a note's
  word if the rest of the note would lack a character that postscripts use. So a line may be left with
  just one character that shows a habit, but never with none.

**Tested:**

- Every note and postscript has a word to spare, without which the rain would crash. The smudges vary
  from game to game.
- A smudged word is a pale blur that keeps its place and its width, and is never lit. It's still read
  aloud, and its line can be marked and accused.
- The letter is announced as "Letter 3 has crossed the courtyard in the rain." The courtyard shows
  rain for as long as that letter is on the table. It falls for eight seconds and then stands still,
  or is still from the start with reduced motion.

### The practice sheet and the endings

**Proved** (drill.stet and farewell.stet):

- The forger's first attempt has the habit in their own range, and the last is in the hand of the next
  forgery. Nothing is proved of the hand in the two between.
- Either ending's note is within Silas's range. Its postscript is in the neighbor's own hand after a
  win, and in the hand that they forge in after a loss.
- None of this writing is ever smudged, and it's tested that the cards aren't either.

### Saving

**Checked each time that a save is read:** It has to meet the claims on `Game`. Any 64-bit whole
number will do as a seed.

**Tested:**

- The game is saved in the browser as it starts and at each move, so a reload or a second tab shows
  the same game. Whether the glass is open isn't saved.
- The saves that are accepted are just those that play can reach, which is tried for one seed and
  neighbor. One that says nothing of tracing paper has both sheets. A save that's refused gives way to
  a new game, which replaces it at the first move.
- If a tab has missed another tab's moves, its next move is dropped, and it shows the newer game.
  Catching up with any move closes the glass, and drops the mark and the card.

### Double clicks

**Proved** (app.stet): Every move first asks whether its click is a stray one, and goes on only if
it isn't.

**Tested:** A click or tap is stray if it comes within one second and 10 pixels of one that brought
something up. That means a new screen, the verdict, a dialog, or the screen behind a dialog as it
closes. It also means the first mark on the paper, since on a phone that brings up the Accuse bar
under the finger. A key is never stray, and a stray click can still do whatever isn't a move.

### Screens and settings

**Tested,** partly by the scripts in test/, which drive the built site with emulated settings:

- The game can be played by keyboard and on a phone, and its words can be read aloud.
- No stamp covers a word, no animation makes the page wider than a phone, and none lasts over ten
  seconds. After that, a rainy letter takes under 5% of a core.
- With automatic dark mode, each screen looks as it does without it, at a grain of four pixels.
- With forced colors, as in Windows' contrast themes, the paper, the cards, the panes and the light
  table keep their own colors, and the rest follows the theme. Ink and type stand out by 3 to 1,
  smudges are blurs, dialogs hide what's behind them, and whatever is chosen looks it. A marked line,
  pane or card has a ring.

**Neither proved nor tested:**

- A difference in a habit can be seen by eye, and a blur hides its own word's strokes and no other
  word. These were judged from pictures.
- Faded ink is darker than usual with forced colors.
- The glass scrolls in a very short window. In a wide, short one, such as 1366×768, the courtyard makes
  way for the light table after an accusation.

## Known limits

- The page has been tried only in Chromium.
- The puzzle needs sight. On a phone, it takes the glass to see a small difference.
- With a 24-pixel default font at 390×700, the glass's row of characters for Joins runs off both sides.
- With automatic dark mode on a device that prefers light, a few hairline borders differ in shade.

## The code

It's all in site/src, with each file's tests and styles beside it, and the tests' helpers in helpers/.
In its names, a *letter* is the love letter, and a *character* is one of the alphabet's. The *paper* is
what the letter is written on, a *sheet* is tracing paper, and the *glass* is the magnifying glass.

| Part | Files |
|-|-|
| The rules | habit, hand, rivals, wording, rain, letter, game and game/, lens, evidence, drill, farewell |
| From marks to curves | alphabet, pen, curve, script, pile |
| The state | play, double_click |
| The views | app, courtyard, score, notebook, paper, glass, pane, verdict, light_table, gauge, report, practice, ending, new_game |
| What several views share | ink, lifted, habit_button, suspect, accuse_bar |

- Before you add a pale surface, read site/color_settings.css, which says what one has to declare, and
  handles both color settings.
- Add any new screen to test/screens.py, and any new kind of attribute to disguise.tests, since the
  tests try only those that are listed.
- A view makes a move by `try_move` in double_click.stet. Add anything new that a click can bring up to
  the task there.

The page uses Stet's look, tabs, dialog and icons. It leaves extra/zoomable, because the handwriting
wraps to the screen as text does, and a drag or a double click on it would fight with marking a line.
The glass leaves it too, since its six panes have to keep one scale, and leaves extra/panes, since
they have to keep one size. Its habits are buttons, because a tab that's already selected doesn't
report a press, and that press has to pick the card.
