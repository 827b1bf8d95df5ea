# Reviews

## 2027-01-08, of 6edbaed

**No bug was found.**

### What was tried

All of it was on the released page in Chromium, unless it says otherwise. The model was written for this review, and shares no code with the page.

- **All 240 sheets,** read off the page and judged by the model. Of their 3,932 lines, just the slips have counterexamples. The last hint catches each, with the fewest repeats.
- **200 random games,** with about 700 challenges and 2,700 steps, erased marks, hints and reloads. Every verdict and score agreed with the model. So did the fewest repeats, in the 499 answers that were small enough to count out.
- **The wait for red numbers.** A copy of the search tried every step that has the right number and five clues, at least three of them rows or columns, from where you take over on Marnie's, Otto's and Vera's sheets. The longest search took 91 ms on the page, on a busy machine. It's Otto 11's D5 = 1, from columns C, D and E, the C5–D5 dot and the D5–E5 sign.
- **Saved work:** two tabs on one sheet, a frozen tab, practice after a gold star, Back, storage that's full or blocked, and mark books that were cut short, emptied or edited by hand. No score was lost without a message.
- **Input:** double clicks and taps, a held Enter, Enter after a click on the margin, and keys while a dialog is open.
- **Layout:** all 167 long lines on a phone 390 by 800, at each sentence and with each hint, and a few screens from 320 to 1,600 wide, some in dark mode. No real phone, other browser or screen reader was tried.

### For the owner to decide

1. **Marking the very number that Vera left out doesn't always catch her.** On Vera 10, line 4 says "Column C leaves 2, 3 or 4 for C1", and it also leaves 5. A 5 in C1 gets "With those marks, B1 could still be 1. Rule that out." It's the same on Vera 1, 9, 39, 41, 44, 45, 54, 57 and 58, so on 10 of her 24 missed cases and false pairs. README.md gives this as a rule, and it costs nothing. But "How to mark" says to mark a possibility that the line missed, and that "any that obeys the cited clues will do, and one number is enough". A member who has found the slip may withdraw, and lose marks elsewhere.
2. **Repeats that can't be helped aren't explained.** With the last hint's mark, 95 sheets still show one to three. The note says "No other clue counts", but not that no other numbers would do. After a step of yours it says neither, and the Otto 11 step above gets four.
3. **Space after a click on Hint buys another hint.** On Pip 1, click Hint and press Space, as if to scroll, and the score is 8/10. That's how a browser treats a button, and only Enter was ruled on.
4. **A mistyped address opens another sheet without a word.** `?pupil=Vera&sheet=5` and `?pupil=vera&sheet=5.` both open the sheet that was last worked on. Only the name and number above the grid, and the changed address, show that it isn't the club's sheet.

README.md warns that a hint can push the buttons out of view under Vera's longest lines. With a phone's scroll bar they stayed in view. With a desktop's, 3 pixels of them were cut off.

## 2027-01-08, a second review, of 4e42f2f

**No bug was found.** The code is the same as in the review above, and this one looks where that didn't.

### What was tried

All of it was on the released page in Chromium, with checks that share no code with the page. Phones were emulated, and no other browser or screen reader was tried.

- **The words.** Each of the 11,293 sentences in the short lines was read off the page and checked against the board. Each short slip has exactly one that's wrong, and no other line has any. Every "Cites" list agrees with the highlights, and so do the pencil and the highlights at all 727 sentences of the long lines.
- **The endings.** All 240 puzzles have just one solution, and the verdict's "happens to be right" or "wrong, too" agrees with it. Each was played to the end by hints.
- **Every single mark on every slip,** 5,951 in all. Each verdict was right, each clue that was blamed was broken, and all 946 catches showed a counterexample with the number that the note names. The longest wait was 131 ms, on a busy machine.
- **Upgrades.** Mark books were made on builds of 2dffb5b, b95489c and ba99305, and opened on today's with the same scores and grids. A tab that was left open on an old build didn't overwrite newer work.
- **A full mark book,** of 240 finished sheets with practice on each, about 600 KB. A move took about 20 ms, or 120 ms with the processor slowed six times. It all survived a restart of the browser. A second unreadable book didn't replace the first one's kept text.
- **Addresses and keys:** the site in a subfolder, extra and malformed parameters, Back to a cached page after another tab had played on, a game by keyboard alone, Caps Lock, the number pad, and Shift for digits.
- **Screens:** nine sizes from 320 to 2,560 wide, at each stage of three sheets, with text at 16 and 24 pixels. With the larger text, the note can spill off the book at 821 to 1,024 wide, and at 320 a tap on the middle of a sign can miss it.

### For the owner to decide

These go with the four above, which are still open.

1. **On a phone held sideways, thinking a line through can hide the sentence.** At 844 by 390, open Vera 2. "Think it through" is out of sight until you scroll inside the ruled page. Tap it, and the page says "1 of 4" and pencils D3, but that sentence is now off the top. With the step buttons in view, some sentence is hidden on 40 of the 167 long lines, and on 21 at 932 by 430. Vera's ticket asked that it fit a phone, but README.md promises only 390 by 800. None was hidden at 1,024 by 690, 1,280 by 585 or 1,366 by 625.
2. **Tab to a blank and type, and the number goes in another blank.** On Pip 1, challenge line 5 with C, and press Tab, which puts the focus on B3. Type 3, and it's written in B2. Enter then hands that in, for 9/10. A blank that you've moved to with Tab has to be pressed first, and "How to mark" doesn't say so.
3. **A hint while finishing throws away the step that you're on.** On Pip 1, after the catch, pick B2, choose 2, and press Hint. You pay a mark for a hint about A1, and the step on B2 is gone. If you're on A1 already, its number is rubbed out. Nothing on the page warns of it, and README.md's list of what drops pencil work doesn't name hints.
4. **Some wordings give the slip away.** All 41 short lines that say "only if", or begin an "if" with the number, as in "If it's 3, it's greater than…", are slips. No sound line is put either way, so a member can catch those without looking at the grid. And of the 104 sentences like "B2 is greater than A2, so it can't be 1", 52 are in a slip, though just 1 line in 16 is one. Mending this would change the sheets.
5. **In high-contrast mode the red numbers aren't red.** With forced colors, catch Vera 5's line 3 with a 3 in C2. The pupil's numbers and the counterexample's are all one color, though the note speaks of "the red numbers". Only a dashed border sets them apart.
