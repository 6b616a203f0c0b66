# Reviews

## 2027-01-08, after the rain (6d56a97)

I found one bug, which is cosmetic. I saw no wrong verdict, no lost game and no proved rule broken.

### What I tried

I played the built site in headless Chromium, by mouse, keyboard and emulated touch. I didn't try
another browser, a real phone or a screen reader.

- 120 letters, 65 of them rainy, with mixed neighbors, lessons and misses, and the extreme 64-bit
  seeds. For every habit and character, I compared the lit strokes, panes, stacks and their order with
  the unsmudged words on the paper, as I did each tracing that I made. All agreed, and so did the
  figures and remarks.
- An eight-letter win with two misses, and a loss, with a reload at each letter.
- Double clicks, a held Enter, two tabs that trace at once for the last sheet, and a new game started
  while another tab accuses.
- A save cut short, seven impossible saves, and storage that refuses to write, which gives a notice.
- The fit of the letter, the glass and the verdict in windows from 320×568 to 1920×1080.

Below, "the save" is `{"seed":77,"neighbor":"vesper","learned":[],"misses":2,"stage":"reading"}`.

### Bugs

1. **On a phone, the verdict slides sideways.**
   - Input: open the save on an emulated 390×700 phone, without reduced motion. Accuse no. 3, wait
     three seconds, and swipe left.
   - Right answer: nothing moves. The page is laid out to the phone's width, and is 390 pixels wide
     both before the accusation and on the next screen.
   - What it did: the page became 434 pixels wide, and stayed so after the animations. The swipe moved
     it by 44 pixels, which bared a black strip on the right, and cut the headline to "ght! No. 3 is
     Madame Vesper's."

### For the owner to decide

README.md gives the first four as deliberate.

1. **The rain leaves before its letter does.** Open the save at 1366×768, and accuse any line. The
   courtyard goes, and the rain with it, though the ticket asks for rain "for as long as that letter
   is on the table". It's the same at 1536×730. At 1366×769 the courtyard stays, and the verdict's
   button is still in sight.
2. **A save that can't be read is replaced without a word.** With a save cut short, the page opens a
   new game against Mrs. Pruitt, gives no notice, and overwrites the save at the first accusation.
3. **A line that wraps can give the forgery away.** I took letter 7 against Mrs. Pruitt, with only the
   joins left, at 1366×768. In 8 of seeds 1 to 200 just one postscript wrapped, and it was the forgery
   each time, as no. 4 is with seed 100.
4. **Rain can leave one character as the only clue.** In letter 7 of 13 of seeds 1 to 200, some habit
   shows in just one character of the forgery. With seed 33, Madame Vesper and only the loops left,
   it's one h, with nothing to confirm it. In the glass, that h's loop is visibly fatter.
5. **The rain keeps the processor busy.** Left alone, the save's letter took about 40% of a core, even
   with the glass open, where a dry letter took under 1%. That was without a GPU, so a real device may
   differ. `stet build` warns of this animation too.
6. **A slow second click can make a move that can't be undone.** With the save and reduced motion,
   click twice in one spot, 0.7 seconds apart. On "Magnifying glass" at 1366×730, the second click
   lands on Trace, and spends a sheet. On "Accuse no. 3" at 390×700, it names the slant. A quick double
   click did no harm.
