# Mark the Solver's Homework

This web page lets puzzle club members practice rigor. A pupil has solved a number grid, and written a reason for every number. One reason, the **slip**, doesn't follow, though its answer is often right. You read the lines, challenge the slip by marking a possibility that it missed, and then finish the grid, citing clues of your own.

Each row and column has every number once, a sign points at the smaller number, and a dot joins numbers that are one apart. Pip (4×4), Marnie (5×5) and Otto (6×6) have 60 sheets each, with five kinds of slip. Vera (5×5) has 60 more, with longer arguments and three more kinds.

## Try it

The page is written in Stet, whose pages are experimental. With Node 22.15 or later, this serves it:

    stet run --watch

1. Open the address that it prints. A first visit shows Pip's sheet 1, which is always at `?pupil=pip&sheet=1`.
2. Press **It follows** four times. Line 5 says that B2 is 2, since it's greater than A2, but the sign says that it's less.
3. Press **Challenge it**, the keypad's **1**, and **Make my case**. The note says "Caught: a misread sign", and red numbers show how B2 could be 1.
4. Press **Finish the grid**, the blank **A1**, the keypad's **1**, and **Ink it in**. Its row and column were already cited, so the step follows. The note says "Finish the grid: 6 to go", and your score is still 10/10.

`stet test` runs the tests, `stet prove` proves the claims, and `stet release` writes the site to site/dist.

## The rules

### What follows

A **counterexample** to a step keeps the numbers already on the grid, fills the cells that the cited clues touch, obeys those clues, and has another number in the step's cell. A step **follows** if it has no counterexample. Rows and columns are clues too, so one that isn't cited doesn't count. A step can cite at most five clues, or citing everything would justify any right answer.

Every line but the slip follows. The lines after it take its number as given, so if that's wrong, the pupil ends up stuck.

### Challenging and finishing

- You read each line with its clues highlighted, and tick it if it follows. Ticks are never judged.
- A challenge is judged by the line's answer. Your marks catch the slip if they rule that out and can be completed to a counterexample, and the page fills in the rest.
- Marks that leave the answer possible cost nothing and catch nothing. The note says that they obey the cited clues and are free, and to add or change a mark, in the same words on every line. That can happen even with the number that one of Vera's sentences left out, so the last hint then gives a mark in the line's own cell.
- A step of yours that doesn't follow is refused, and its counterexample is shown. The note says that your clues "also" allow the red number in its cell if they allow yours too, and otherwise that they rule yours out. It adds that no other clue counts, which is all that's said of a repeat.

### The red numbers

- The page shows a counterexample by filling just the step's cell and the blanks that the cited clues touch. It never changes a mark or a number on the grid, and uncited signs and dots have no say. The note names only a number that the board shows.
- It picks a counterexample with the fewest **repeats**, though some can't do without one. A repeat is a number of the page's choosing that shows twice in a row or column, cited or not, counting everything on the board. Two red numbers that match are two repeats, and a mark of yours is never one.
- The same marks, or the same step, always get the same red numbers, in whatever order the marks are made or the clues cited.

### Scores

- You start with 10 marks. A failed challenge, an unsound step or a hint costs one, down to 0. Repeating one is free, in whatever order its marks are made or its clues cited.
- The first score stands. The pile, its gold stars and its tally show only each sheet's first finish, and no later try in any tab changes that. If the working that earned a score now gives another, it's corrected when the sheet is opened.
- Every later try is practice, which starts from 10 and is judged, saved and resumed like the first. The page says so, gives the score that stands, and awards no gold star. In a mark book from before there was practice, the saved score counts as the first.

### Vera's long lines

Besides the others' reasons, Vera writes long lines. One has at most six sentences, and cites just the clues that they name. Each form has a slip that's worded just like it.

| Form | The argument | Its slip |
|-|-|-|
| Supposing | A blank is one of two numbers. Supposing one of them forces a number into another blank, where it clashes. | In an unforced step, the other blank could be something else. |
| Cases | A blank is one of two or three numbers, and each gives the same number for another blank. | In a missed case, the first blank could be a number that isn't listed. |
| A pair | Two blanks in a row or column can only be the same two numbers, which settles a third blank there. | In a false pair, one of the two could be a third number. |

- A sentence is **true** if it follows from the clues that it names, the grid, and the sentences before it. What's supposed holds only within its own case.
- A long slip has a counterexample and exactly one false sentence, which the verdict names, explains and underlines. No other long line has a false sentence.
- You can think a long line through a sentence at a time, with its buttons or the up and down arrows. The board highlights just that sentence's clues, takes the line's answer off, and shows **jottings** of what's been supposed or derived. A case's jottings go when it ends, and two or three in one square are set apart.
- Thinking is free, and the same on the slip as on any long line. Jottings are never judged or saved, and challenging, ticking or leaving the line clears them.
- On a phone 390 by 800, the grid, a long line, its step buttons, "It follows" and "Challenge it" are in view together, with the note's advice below its buttons.

Her sheets have signs, dots and at least 18 blanks, and open within a second. From where you take over, none can be finished by citing only each blank's own row and column. Each long slip is on 12 sheets, where it's sometimes right and sometimes wrong, and each other kind is on at least four. The slip is on line 5 or earlier on at least 10 sheets, and on line 10 or later on at least 15. A sound long line always comes before it, and counting up to and including the slips, at most a third of each form's lines are slips.

### Keys

"How to mark", on the page, lists the keys. They also keep these rules:

- Enter and Space press a control that you've moved to with Tab, Hint included. Holding Enter presses just once.
- After a click on a blank, a number, a clue or Hint, or while no control has the focus, Enter hands in your challenge or step, and does nothing if that isn't ready.
- After a click on Hint, Enter never buys a hint, and Space does nothing. After a click on a number or a clue, Space presses it again.
- A typed number or Backspace goes to the blank that has the focus, if one has, and picks it first as a click would. Tab alone picks nothing, and a number that's too big for the grid does nothing.

### Addresses and saving

- A sheet is the same for everyone, never changes, and has its own address, so a club can compare scores. Capitals are forgiven in the pupil's name, and no other guess is made.
- An address that names no real sheet opens the one that you last worked on. If it gave a pupil or a sheet, even an empty one, a message says so until you dismiss it, reload or open another sheet.
- Your marking is saved in the browser, in a **mark book**. One that can't be read is kept under "mark-book.unread", and a message says that a new one has been started, until you dismiss it or leave. Both messages can show at once.
- Pencil work, meaning marks or a step that you haven't handed in, isn't saved. It's dropped by a reload, by opening another sheet, or by a move on the same sheet in another tab. A step is also dropped by picking another cell or taking a hint.

## Limits

- A hint while finishing replaces the step that you're on.
- Some wordings come only, or mostly, in slips.
- After a step is inked with Enter, Tab may go to Hint, while the arrows go to the blanks.
- On a phone held sideways, a long line may need scrolling. On one held upright, a hint under the longest lines can push the buttons out of view.
- With large text the note can spill off the book, or on a very narrow screen a tap can miss a sign.
- In high-contrast mode, only a dashed border marks the red numbers.
- The page has been tried only in Chromium, and with no screen reader.

## What's proved

- Every line but the slip follows from the clues that it cites, which are the puzzle's own. The slip has a counterexample. A long slip has exactly one false sentence, and no other long line has any. All this is checked on every homework as it's made, by searches that are proved to miss nothing and invent nothing.
- On a line that you've reached, your marks catch the slip exactly when they're a counterexample, or a part of one that rules the answer out. A line that follows can't be caught.
- After the catch, a step on a blank that cites up to five of the puzzle's clues is written exactly when it follows. No number of yours disagrees with a solution, and a finished grid solves the puzzle.
- What you hand in is judged unchanged, and nothing else catches the slip or writes a number.
- You can reach any line, mark any counterexample on the blanks that its clues touch, and ink any step that would be written. While you're finishing, in whatever order, a hint always sets up a step that needs only the right number.
- The red numbers are a counterexample that keeps your marks and the grid, and fills only the cited blanks and the step's cell. No other that keeps those has fewer repeats.
- The note on a refused step begins with "also allow" if its clues can all be obeyed with your number, and with "rule out" if they can't.
- The score is as the rules give it. Only handing in or taking a hint costs a mark, never more than one, and a mistake that costs one always gets a verdict. No mark comes back unless you begin a finished sheet again.
- Thinking a line through changes only which sentence is current. Changing lines or challenging clears it, and a jotting never becomes a mark or a number on the grid.
- The board is given the right number for each cell, the right clues to highlight, just the blanks that you may pick, and every clue to cite until a step has five.
- The mark book records a sheet's latest moves and its first score. Recording a try never changes a saved score, the working that earned it, or another sheet, and a try is practice exactly when its sheet already had a score. A corrected score is what the first try's moves earn, and stays as it was if they aren't a finished game.

The proofs begin at `Desk.act`, and end at `scene_of`, `guidance`, `MarkBook.record` and `MarkBook.correct`. They're about calls that return, so they don't rule out a crash or a slow search. They rest on short definitions, such as those of a grid, `obeys`, `keeps`, `is_counterexample`, `is_exception` and `is_repeat`. In case one is wrong, the search and the red numbers are also tested against brute-force models, and the score against a plain tally of random games.

## What's only tested

- **The sheets** are all tested to get made, to have every row and column among clues that can be drawn, to leave a wrong pupil stuck, and to be caught by the last hint. Each is compared with its line in rules/published-sheets.txt. What's promised of Vera's is checked on all 60.
- **The pupil's words** are tested on every sheet. A sound short line rules out only impossible numbers and leaves just its answer, though its sentences are tested by examples. Every long line is read back from its words, judged afresh, and stepped through. Neither the chatter nor the note gives the slip away, and on one sheet nor does the drawing.
- **The note's words** are tested by examples, as are hints, jottings and the clue that a failed challenge breaks. What's said of a refused step, or of marks that leave the answer possible, is also compared with a brute-force model, and taking that advice catches each of Vera's long slips. On every sheet, the number that the verdict names is in every counterexample.
- **The red numbers** are tested to ignore the order of your clues on random steps, and of your marks on one sheet, and to come back when you repeat a step.
- **The page itself** is only tested. That covers drawing, clicks, keys, addresses, messages, saving, resuming, two tabs at once, the pile, practice, and the text for screen readers. It also covers "Finish the grid", "Withdraw" and "Erase", so it's only partly proved that you can't get stuck. One sheet of each pupil's is played to the end, and random games replay the same from their saved moves. The phone's layout is tested on Vera 1's first line and her three longest, and the numerals are tested only to differ.
- **Speed** was measured by hand. One of Vera's sheets opens in about 0.2 s. Of 40,000 steps with five clues on Otto's sheets, the slowest took about 30 ms to get its red numbers, though a review on a busy machine saw waits of up to 131 ms.

## The code

It's all in site/src.

- rules/ has the logic, with no vars or views. Start at step.stet, challenge.stet and homework.stet, and for long lines at sentence.stet and long.stet. Judging says only yes or no, and repeats.stet picks the red numbers. author.stet and vera.stet write the sheets by way of proposal.stet, so a change to those can change what saved games and links refer to.
- desk/ has what the player is in the middle of, and what the page should show and say, as plain values.
- views/ has the HTML and SVG, each with its styles.
- session.stet keeps the open sheet, the mark book and the messages, and keys.stet decides what every key does.
- The page's tests are filed by subject, and share player.tests. The others share rules/samples.tests and rules/notation.tests.

The page uses Stet's look, icons, dialog, tabs and shortcuts. It leaves out extra/data_table, since the board has signs between its cells and isn't rows of records, and extra/undo, since only sound steps are ever written. It leaves out toasts and tooltips, since a verdict has to stay in view, and a message mustn't cover the board or the buttons. It leaves out the shortcuts' help sheet, which gives each key a row where the help groups them.
