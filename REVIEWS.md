# Reviews

## 2027-01-08, of 6edbaed

**No bug was found.**

### What was tried

All of it was on the released page in Chromium, unless it says otherwise. The model was written for this review, and shares no code with the page.

- **All 240 sheets,** read off the page and judged by the model. Of their 3,932 lines, just the slips have counterexamples. The last hint catches each, with the fewest repeats.
- **200 random games,** with about 700 challenges and 2,700 steps, erased marks, hints and reloads. Every verdict and score agreed with the model. So did the fewest repeats, in the 499 answers that were small enough to count out.
- **The wait for red numbers.** A copy of the search tried every step that has the right number and five clues, at least three of them rows or columns, from where you take over on Marnie's, Otto's and Vera's sheets. The longest search took 91 ms on the page, on a busy machine. It's Otto 11's D5 = 1, from columns C, D and E, the C5–D5 dot and the D5–E5 sign.
- **Saved work:** two tabs on one sheet, a frozen tab, practice after a gold star, Back, storage that's full or blocked, and mark books that were cut short, emptied or edited by hand. No score was lost without a message.
- **Input:** double clicks and taps, a held Enter, Enter after a click on the margin, and keys while a dialog is open.
- **Layout:** all 167 long lines on a phone 390 by 800, at each sentence and with each hint, and a few screens from 320 to 1,600 wide, some in dark mode. No real phone, other browser or screen reader was tried.

### For the owner to decide

1. **Marking the very number that Vera left out doesn't always catch her.** On Vera 10, line 4 says "Column C leaves 2, 3 or 4 for C1", and it also leaves 5. A 5 in C1 gets "With those marks, B1 could still be 1. Rule that out." It's the same on Vera 1, 9, 39, 41, 44, 45, 54, 57 and 58, so on 10 of her 24 missed cases and false pairs. README.md gives this as a rule, and it costs nothing. But "How to mark" says to mark a possibility that the line missed, and that "any that obeys the cited clues will do, and one number is enough". A member who has found the slip may withdraw, and lose marks elsewhere.
2. **Repeats that can't be helped aren't explained.** With the last hint's mark, 95 sheets still show one to three. The note says "No other clue counts", but not that no other numbers would do. After a step of yours it says neither, and the Otto 11 step above gets four.
3. **Space after a click on Hint buys another hint.** On Pip 1, click Hint and press Space, as if to scroll, and the score is 8/10. That's how a browser treats a button, and only Enter was ruled on.
4. **A mistyped address opens another sheet without a word.** `?pupil=Vera&sheet=5` and `?pupil=vera&sheet=5.` both open the sheet that was last worked on. Only the name and number above the grid, and the changed address, show that it isn't the club's sheet.

README.md warns that a hint can push the buttons out of view under Vera's longest lines. With a phone's scroll bar they stayed in view. With a desktop's, 3 pixels of them were cut off.
