# Mark the Solver's Homework

A pupil has solved a number grid, and written a reason for every number. One reason doesn't follow, though its answer is often right. You have the red pen.

1. **Read** each line, with the clues that it cites highlighted, and tick it if it follows.
2. **Challenge** the slip, and mark the possibility that it missed.
3. **Finish** the grid from there, citing clues of your own. If a step of yours doesn't follow, you're shown the counterexample.

Each row and column has every number once, a sign points at the smaller number, and a dot joins numbers that are one apart. Pip (4×4), Marnie (5×5) and Otto (6×6) have 60 sheets each, with five kinds of slip. Vera (5×5) has 60 more, with longer arguments and three more kinds. A sheet is the same for everyone and has its own address, so a club can compare scores. Your marking is saved in the browser. "How to mark", on the page, lists the keys.

It's written in Stet, whose pages are experimental. It has been tried only in Chromium, and with no screen reader.

    stet run --watch    # serves the page, and needs Node 22.15 or later
    stet test
    stet prove
    stet release        # writes the site to site/dist

## The rules

A **counterexample** to a step keeps the numbers already on the grid, fills the cells that the cited clues touch, obeys those clues, and has another number in the step's cell. A step **follows** if it has no counterexample. Rows and columns are clues too, so one that isn't cited doesn't count.

The brief leaves these open, and this is how they're settled:

- You needn't mark a whole counterexample. If your marks rule the pupil's answer out and can be completed, the page fills in the rest.
- If your marks leave the answer possible, the note says that they obey the cited clues and cost nothing, and to add or change a mark. It's worded alike on every line, sound or not.
- **The red numbers don't repeat, if that can be helped.** A repeat is a number of the page's choosing that shows twice in a row or column, cited or not, counting everything on the board. Some counterexamples can't do without one, and then the page picks one with the fewest. Two red numbers that match are two repeats, and a mark of yours is never one.
- The page fills just the blanks that the cited clues touch, and the step's own cell. It never changes a mark or a number that's on the grid, and uncited signs and dots have no say. The same marks, or the same step, always get the same red numbers, in whatever order the marks are made or the clues cited. The note names only a number that the board shows.
- **The note on a refused step** names the red number in its cell. It says that your clues "also" allow that only if they allow your number too, and otherwise that they rule yours out. Either way it adds that no other clue counts, which is all that's said of a repeat.
- The lines after the slip follow too, taking its number as given. If that number is wrong, the pupil ends up stuck.
- A step can cite at most five clues, or citing everything would justify any right answer.
- You start with 10 marks. A failed challenge, an unsound step or a hint costs one, down to 0. Repeating the same one costs nothing more, in whatever order its marks are made or its clues cited. Ticks are never judged, and marks that leave the answer possible cost nothing.
- **The first score stands.** The pile, its gold stars and its tally show only each sheet's first finish, and nothing on a later try changes that, in any tab. If it isn't what the working that earned it now gives, it's corrected when the sheet is opened.
- Every later try is practice, which starts from 10 and is judged, saved and resumed like the first. The page says so, gives the score that stands, and awards no gold star. In a mark book from before there was practice, the score that's there counts as the first.
- **Enter hands in** a challenge or a step after a click on a blank, a number, a clue or Hint, or while no control has the focus, and does nothing if it isn't ready. After a click on Hint it never buys a hint. It presses a control that you've moved to with Tab.
- **Space does nothing after a click on Hint,** so it neither buys a hint nor hands anything in. It presses a control that you've moved to with Tab, Hint included.
- **A typed number goes in the blank that has the focus,** if one has. Typing it, or Backspace, picks that blank first, as a click would. Tab alone picks nothing, and a number that's too big for the grid does nothing.
- **Pencil work isn't saved.** Marks or a step that haven't been handed in are dropped by a reload, by opening another sheet, by a move on the same sheet in another tab, or, for a step, by picking another cell or taking a hint.
- **An address** may have capitals in the pupil's name, and no other guess is made. If it gives a pupil or a sheet, even an empty one, but names no real sheet, the page opens the one that you last worked on, and says so. That stays until you dismiss it, reload or open another sheet, beside any message about the mark book. An address that gives neither gets no message.
- **A mark book that can't be read** is never replaced without a word. The page says that it has started a new one, until you dismiss that or leave. The old text stays in the browser, under "mark-book.unread".

### Vera

Besides the others' reasons, she writes **long lines**. One has at most six sentences, and cites just the clues that they name, five at most. Each form has a slip that's worded just like it.

| Form | The argument | Its slip |
|-|-|-|
| Supposing | A blank is one of two numbers. Supposing one of them forces a number into another blank, where it clashes. | An unforced step: the other blank could be something else. |
| Cases | A blank is one of two or three numbers, and each gives the same number for another blank. | A missed case: the first blank could be a number that isn't listed. |
| A pair | Two blanks in a row or column can only be the same two numbers, which settles a third blank there. | A false pair: one of the two could be a third number. |

- A sentence is **true** if it follows from the clues that it names, the grid, and the sentences before it. What's supposed holds only within its own case.
- In a long line that follows, every sentence is true. In a long slip exactly one is false, and the line has a counterexample. The verdict says which sentence, and why, and underlines it. A line with a false sentence and no counterexample is on no sheet.
- A challenge is still judged by the line's answer. Marking the number that a sentence left out may leave that answer possible, which costs nothing and catches nothing. The last hint then gives a mark in the line's own cell.
- **Her sheets** have signs, dots and at least 18 blanks, open within a second, and don't change. Each new slip is on 12, and is sometimes right and sometimes wrong. The other five kinds have at least four each.
- A sound long line comes before every slip. Counting up to and including the slips, at most a third of each form's lines are slips. The slip is on line 5 or earlier on at least 10 sheets, and on line 10 or later on at least 15.
- From where you take over, no grid of hers can be finished by citing only each blank's own row and column.
- **Thinking it through.** You can step through a long line's sentences, with its buttons or the up and down arrows. The board then highlights just the clues that the sentence names, takes the line's answer off, and pencils in what's been supposed or derived. A case's pencil is rubbed out when the case ends.
- That's free and unsaved, and the same on the slip as on any long line. Challenging, ticking or leaving the line clears it. Its pencil is never judged, as a mark or as a number on the grid.
- Two or three numbers that are penciled in one square are set apart. On a phone 390 by 800, the grid, a long line, its step buttons, "It follows" and "Challenge it" are all in view together, with the note's advice below its buttons.

## Limits

- A hint while finishing replaces the step that you're on.
- Some wordings come only, or mostly, in slips.
- On a phone held sideways, a long line may need scrolling.
- In high-contrast mode, only a dashed border marks the red numbers.
- After a step is inked with Enter, Tab may go to Hint, while the arrows go to the blanks.
- With large text the note can spill off the book, or on a very narrow screen a tap can miss a sign.

## What's proved

- **The homework.** Every line but the slip follows from the clues that it cites, and those are the puzzle's own. The slip has a counterexample. This is checked on every homework as it's made, by a search that's proved to miss no counterexample and to invent none.
- **Long lines.** Every sentence of a long line that follows is true, and a long slip has exactly one that's false. This too is checked on every homework, by a proved search.
- **Thinking it through** changes only which sentence is current, so it's free and leaves nothing to save. Changing lines or challenging clears it, and its pencil never becomes a mark or a number on the grid.
- **Challenging.** On a line that you've reached, your marks catch the slip exactly when they're a counterexample, or a part of one that rules the answer out. A line that follows can't be caught.
- **Finishing.** Once the slip is caught, a step on a blank that cites up to five of the puzzle's clues is written exactly when it follows. No number of yours disagrees with a solution of the printed puzzle, and a finished grid solves it.
- **The red numbers** are a counterexample to the slip, or to your step. They keep every mark and every number on the grid, and fill only the cited blanks and the step's cell. No other counterexample that keeps those has fewer repeats.
- **The note on a refused step** begins by saying that your clues "also allow" a number if they can all be obeyed with yours in its cell, and that they "rule out" one if they can't. Which numbers it then names is only tested.
- **You can really make those moves.** While reading, you can reach any line, and mark any counterexample on the blanks that its clues touch. While finishing, you can ink any step that would be written.
- **What you hand in is what's judged.** Your marks or your step are passed on unchanged, and nothing else catches the slip or writes a number.
- **A hint always leads on.** While you're finishing the grid, a hint sets up a step that needs only the right number, in whatever order you've worked.
- **The score** is as the rules above give it. Only handing something in or taking a hint costs a mark, and never more than one. None comes back unless you begin a finished sheet again. A mistake that costs a mark always gets a verdict.
- **The board is given** the right number for each cell, the cited clues to highlight (or the current sentence's), and just the blanks that you may pick. Until a step has five clues, it's given every clue to cite.
- **The mark book** records a sheet's latest moves, and the score of its first finish. Recording a try never changes a score that's there, or the working that earned it, and leaves the other sheets alone. A try is recorded as practice exactly when its sheet already had a score.
- **A corrected score** is what the first try's saved moves earn. If they aren't a finished game, the score stays.

Where the proofs stop:

- **They don't cover the page itself:** clicks and keys, drawing, saving in the browser, and picking a game up again after a reload. In the code, they begin at `Desk.act`, and end at `scene_of`, `guidance`, `MarkBook.record` and `MarkBook.correct`.
- **That you can't get stuck is only partly proved.** No claim says that "Finish the grid" takes you on from a caught slip, or that "Withdraw" and "Erase" work. Those are only tested.
- **They don't cover words or pencil,** except for how the note on a refused step begins. The pupil's wording, what a verdict or a hint says, which clue a failed challenge is said to break, and what the pencil shows are only tested.
- **They don't rule out a crash or a slow search,** since they're about calls that return.
- **They rest on short definitions,** such as those of a grid, a row and a column, and the `spec fn`s `obeys`, `keeps`, `is_counterexample`, `is_exception` and `is_repeat`. In case one of those is wrong, the search for counterexamples and the red numbers are also tested against brute-force models with their own definitions, and the score against a plain tally of random games.

## What's only tested

- The generator, on all 240 sheets: that a homework gets made at all, that its clues include every row and column and can be drawn, that a wrong number leaves the pupil stuck, and that the last hint catches the slip.
- All that's promised of Vera's sheets, on all 60: the blanks, the share of each slip and where it falls, the long line before it, and that rows and columns alone can't finish. That they open within a second was measured by hand, at about 0.2 s.
- That sheets don't change. Each is compared with its line in rules/published-sheets.txt, which covers its numbers, its clues, the pupil's steps and the steps that hints give.
- The pupil's words. On all 240 sheets, each number that a sound short line rules out really is impossible, and together they leave just its answer. Those sentences are tested by examples. Every long line is read back from its words and judged afresh, and its length and clues are checked.
- That the slip isn't given away: by the pupil's chatter or the note on all 240 sheets, and by how the lines are drawn on one.
- The pencil of each long form, by examples, and that every long line can be stepped through and back. The verdict's words, on one sheet for each long slip.
- What's said of marks that leave the answer possible, on random lines against a brute-force model, and that taking its advice catches each of Vera's long slips.
- That the note agrees with the red numbers. On all 240 sheets, the number that the verdict names is in every counterexample to the slip. What it says of a step of yours is tested on random steps, against a brute-force model.
- That the order of your clues doesn't change the red numbers, on random steps, and the order of your marks, on one sheet. The wait for them was measured by hand: of 40,000 steps with five clues on Otto's sheets, the slowest took about 30 ms as JavaScript.
- The layout at 390 by 800, on Vera 1's first line and her three longest. Under the longest, a hint can push the buttons down out of view.
- That replaying the saved moves gives the same marking, on random games, and that a stale score is corrected when its sheet is opened.
- That a step that doesn't follow gets its red numbers again when you repeat it for free.
- Everything on the page: that the board draws what it's given, in the right ink, that clicks and keys reach the desk, which blank a typed number goes in, what Enter and Space do after a click or Tab, that holding Enter presses just once, saving, the pile's scores, what's said of practice and of an unreadable mark book, addresses and what's said of a mistyped one, two tabs at once, and stepping through a long line, with the text that's offered to a screen reader. One sheet of each pupil's is played to the end. The handwritten numerals are tested to differ, but not to look like their numbers.

## The code

| In site/src | |
|-|-|
| rules/ | The logic, with no vars or views. Start at step.stet, challenge.stet and homework.stet, and for long lines at sentence.stet and long.stet. repeats.stet picks the red numbers. author.stet writes the sheets, with vera.stet for hers, and changing how they do so changes what saved games and links refer to. |
| desk/ | What the player is in the middle of, and what the page should show and say, as plain values. playable.stet proves that the moves can be made. |
| views/ | The HTML and SVG, each with its styles |
| session.stet | The open sheet and the saved mark book |

It uses Stet's look, icons, dialog, tabs and shortcuts. It leaves out these parts:

- extra/data_table, since the board has signs between its cells and isn't rows of records.
- Toasts and tooltips, since a verdict has to stay in view while you study it, on a phone too. A toast about an unreadable mark book or a mistyped address would cover the board or the note's buttons until it was dismissed.
- extra/undo, since only sound steps are ever written.
- The shortcuts' help sheet, which gives each key a row of its own. The help groups them instead.
