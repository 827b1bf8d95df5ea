# Mark the Solver's Homework

A pupil has solved a number grid, and written a reason for every number. One reason doesn't follow, though its answer is often right. You have the red pen.

1. **Read** each line, with the clues that it cites highlighted, and tick it if it follows.
2. **Challenge** the slip, and mark the possibility that it missed.
3. **Finish** the grid from there, citing clues of your own. If a step of yours doesn't follow, you're shown the counterexample.

Each row and column has every number once, a sign points at the smaller number, and a dot joins numbers that are one apart. Pip (4×4), Marnie (5×5) and Otto (6×6) have 60 sheets each, with five kinds of slip. A sheet is the same for everyone and has its own address, so a club can compare scores. Your marking is saved in the browser. "How to mark", on the page, lists the keys.

It's written in Stet, whose pages are experimental. It has been tried only in Chromium.

    stet run --watch    # serves the page, and needs Node 22.15 or later
    stet test
    stet prove
    stet release        # writes the site to site/dist

## The rules

A **counterexample** to a step keeps the numbers already on the grid, fills the cells that the cited clues touch, obeys those clues, and has another number in the step's cell. A step **follows** if it has no counterexample. Rows and columns are clues too, so one that isn't cited doesn't count.

The brief leaves these open, and this is how they're settled:

- You needn't mark a whole counterexample. If your marks rule the pupil's answer out and can be completed, the page fills in the rest.
- The lines after the slip follow too, taking its number as given. If that number is wrong, the pupil ends up stuck.
- A step can cite at most five clues, or citing everything would justify any right answer.
- You start with 10 marks. A failed challenge, an unsound step or a hint costs one, and repeating the same one costs nothing more. Ticks are never judged, and marks that leave the answer possible cost nothing.

## What's proved

- Every line of a homework but the slip follows from the clues that it cites, and those are the puzzle's own. The slip has a counterexample. This is checked on every homework as it's made, by a search that's proved to miss no counterexample and to invent none.
- Any counterexample is accepted, and so is any part of one that rules the answer out. It costs no mark. A line that follows can't be caught.
- In finishing, a step on a blank that cites up to five of the puzzle's clues is written exactly when it follows, and is otherwise refused with a real counterexample. No number is written that a solution disagrees with.
- You can't get stuck. Until the grid is full there's a step that would be accepted, in whatever order you've worked.

The proofs are about calls that return, and rest on the short definitions of a grid, a row and a column, and on `obeys`, `keeps` and `is_counterexample`. The search is also tested against a brute-force model with its own version of the puzzle's rules.

## What's only tested

- That a homework gets made at all, and that its last hint catches its slip. All 180 sheets are tried.
- The pupil's words. On all 180 sheets, each number that a sound line rules out really is impossible. The sentences are tested by examples.
- Everything on the page: that the board draws the right numbers, signs and highlights, that clicks and keys reach the rules, the score, saving, addresses, and two tabs at once.

## The code

| In site/src | |
|-|-|
| rules/ | The logic, with no vars or views. Start at step.stet, challenge.stet and homework.stet. author.stet writes the sheets, and changing how it does so changes what saved games and links refer to. |
| desk/ | What the player is in the middle of, and what the page should show and say, as plain values |
| views/ | The HTML and SVG, each with its styles |
| session.stet | The open sheet and the saved mark book |

It uses Stet's look, icons, dialog, tabs and shortcuts. It leaves out these parts:

- extra/data_table, since the board has signs between its cells and isn't rows of records.
- Toasts and tooltips, since a verdict has to stay in view while you study it, on a phone too.
- extra/undo, since only sound steps are ever written.
- The shortcuts' help sheet, which gives each key a row of its own. The help groups them instead.
