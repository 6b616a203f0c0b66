# Reviews

## 2027-01-08, after the rain (6d56a97)

I found one bug, which is cosmetic. I saw no wrong verdict, no lost game and no proved rule broken.

### What I tried

I played the built site in headless Chromium, by mouse, keyboard and emulated touch. I didn't try
another browser, a real phone or a screen reader.

- 120 letters, 65 of them rainy, with mixed neighbors, lessons and misses, and the extreme 64-bit
  seeds. For every habit and character, I compared the lit strokes, panes, stacks and their order with
  the unsmudged words on the paper, as I did each tracing that I made. All agreed, and so did the
  figures and remarks.
- An eight-letter win with two misses, and a loss, with a reload at each letter.
- Double clicks, a held Enter, two tabs that trace at once for the last sheet, and a new game started
  while another tab accuses.
- A save cut short, seven impossible saves, and storage that refuses to write, which gives a notice.
- The fit of the letter, the glass and the verdict in windows from 320×568 to 1920×1080.

Below, "the save" is `{"seed":77,"neighbor":"vesper","learned":[],"misses":2,"stage":"reading"}`.

### Bugs

1. **On a phone, the verdict slides sideways.**
   - Input: open the save on an emulated 390×700 phone, without reduced motion. Accuse no. 3, wait
     three seconds, and swipe left.
   - Right answer: nothing moves. The page is laid out to the phone's width, and is 390 pixels wide
     both before the accusation and on the next screen.
   - What it did: the page became 434 pixels wide, and stayed so after the animations. The swipe moved
     it by 44 pixels, which bared a black strip on the right, and cut the headline to "ght! No. 3 is
     Madame Vesper's."

### For the owner to decide

README.md gives the first four as deliberate.

1. **The rain leaves before its letter does.** Open the save at 1366×768, and accuse any line. The
   courtyard goes, and the rain with it, though the ticket asks for rain "for as long as that letter
   is on the table". It's the same at 1536×730. At 1366×769 the courtyard stays, and the verdict's
   button is still in sight.
2. **A save that can't be read is replaced without a word.** With a save cut short, the page opens a
   new game against Mrs. Pruitt, gives no notice, and overwrites the save at the first accusation.
3. **A line that wraps can give the forgery away.** I took letter 7 against Mrs. Pruitt, with only the
   joins left, at 1366×768. In 8 of seeds 1 to 200 just one postscript wrapped, and it was the forgery
   each time, as no. 4 is with seed 100.
4. **Rain can leave one character as the only clue.** In letter 7 of 13 of seeds 1 to 200, some habit
   shows in just one character of the forgery. With seed 33, Madame Vesper and only the loops left,
   it's one h, with nothing to confirm it. In the glass, that h's loop is visibly fatter.
5. **The rain keeps the processor busy.** Left alone, the save's letter took about 40% of a core, even
   with the glass open, where a dry letter took under 1%. That was without a GPU, so a real device may
   differ. `stet build` warns of this animation too.
6. **A slow second click can make a move that can't be undone.** With the save and reduced motion,
   click twice in one spot, 0.7 seconds apart. On "Magnifying glass" at 1366×730, the second click
   lands on Trace, and spends a sheet. On "Accuse no. 3" at 390×700, it names the slant. A quick double
   click did no harm.

## 2027-01-08, a second look (46078a9)

I found two bugs. In each, a browser's color setting makes the handwriting hard or impossible to read.
I saw no wrong verdict, no lost game and no proved rule broken.

### What I tried

I played the built site in headless Chromium, and looked where the review above didn't. Phones and
color settings were emulated. I didn't try another browser, a real device or a screen reader.

- Whether the hardest letters can be solved from the ink alone. I took letter 7 against Madame Vesper,
  with seeds 1001 to 1060 and each habit as the last one left. A script measured the lit strokes on
  the paper, and accused the line least like the note. It was right in all 360. In those letters, at
  360 pixels wide, no ink left the paper's sides, and no lit stroke left the light table.
- Forced colors in a dark and a light theme, automatic dark mode, a 24-pixel default font, a phone on
  its side, and turning it upright with the glass open.
- Going Back to a cached page, and waking a frozen tab, after moves in another tab. Both caught up.
- A save cleared during play, one replaced and then put back, and storage that can't even be read.
  With the last, the game plays on and gives a notice.
- The accessibility tree of a rainy letter, the glass, a verdict and a loss. The glass's tab order,
  Enter with and without a mark, and where the focus goes as each dialog closes.
- Where the lifted letters take off, in four windows. They start on their own ink, except after an
  accusation from the glass at 1366×768, when they start up to 13 pixels off.
- 3,000 random clicks with no reload, which made 250 moves. There was no error, no heart or sheet
  came back, and the heap stayed at about 11 MB.

"The save" is the same as above.

### Bugs

1. **With forced colors (Windows' contrast themes), the glass is see-through, and smudges vanish.**
   - Input: emulate `forced-colors: active` and `prefers-color-scheme: dark`, at 1366×768. Open the
     save, press "Magnifying glass", and pick postscript 3's pane.
   - Right answer: six panes whose characters can be compared, and on the paper, two pale blurs, as
     README.md says. The glass is the help for a player who can't see a small difference.
   - What it did: neither the glass nor its panes had a background. The characters were faint navy on
     black, and lay over the courtyard, the cards and the letter's own writing, which was brighter than
     they were. The picked pane looked like the others. On the paper, "have" and "getting" were blank
     gaps. In the light theme the smudges showed, but the glass was still see-through.
2. **With Chromium's automatic dark mode, much of the letter can't be read.**
   - Input: turn on automatic dark mode, which darkens every site, and open the save at 390×700. I
     used DevTools' `Emulation.setAutoDarkModeOverride`. A plain preference for dark does no harm.
   - Right answer: "every word that isn't smudged can be read", as the ticket's case F says.
   - What it did: the paper turned dark brown. Short words turned white, but longer ones, such as
     "courtyard", "slightly" and "kitchen.", stayed navy and all but disappeared. In the same game's
     letter 1 at 1366×768, most words did, and the forgery read "P.S. … the cat." The cards and the
     glass were still clear.

The earlier review's bug is still there, and it also hides the way on. With the save changed to
`"learned":["slant"],"misses":1`, accuse no. 3 on the 390×700 phone. "It was the loops!" starts 21
pixels below the screen, and takes a swipe to reach. With reduced motion, it's in sight at once.

### For the owner to decide

1. **Large text cuts off the glass's characters on a phone.** With a 24-pixel default font at 390×700,
   open the glass on Joins in seed 77's letter 3. The row of seven characters is wider than the screen,
   and the buttons for a and m are about half cut off.
