# From Expression to Tree

This web page shows a programming student how an arithmetic expression becomes a tree. It parses the
expression by the shunting-yard method, one move at a time, and gives the reason for each move. You can
change which operators bind tighter and see the tree change, or make the moves yourself and get a score.

## Starting it

You need Stet, and Node 22.15 or later. Run this in the project's folder, and open the address that it prints.

    stet run --watch

Everything happens in the browser, with no server behind it. Stet's pages are experimental, and this one
has only been tried in Chromium.

## An example

1. Replace the expression in the field with `1 + 2 * 3`. The controls say "Step 0 of 8".
2. Press **Next** four times. The numbers go to the row of trees, and the operators wait on the stack.
   Step 4 is "Push \*", because "\* on level 4 binds tighter than + on level 2".
3. Press **Last step**, the button after Next. The tree is finished. Its fully bracketed form is
   `(1 + (2 * 3))`, its postfix form is `1 2 3 * +`, and its value is 7.
4. Under **Priorities**, press **Left to right**, which puts `+` and `*` on one level. The page says "First
   difference: step 4" and jumps to that step. Below the table, it compares the two readings:

   | | Before | Now |
   |-|-|-|
   | Step 4 | Push \* | Pop + and join two trees |
   | Bracketed | `(1 + (2 * 3))` | `((1 + 2) * 3)` |
   | Postfix | `1 2 3 * +` | `1 2 + 3 *` |
   | Value | 7 | 9 |

   The bracketed form has a pair of brackets for each operator, and the postfix form puts each operator
   after its operands. Both show that the addition now comes first.
5. Press **Switch back** to return to the Maths table.

That was **Watch**. Press **Practise** to choose each move yourself.

## What is proved, and what is only tested

For every table, and every expression once it's been cut into tokens, Stet proves these things:

- Each number, name, function and operator of a valid expression is in the tree exactly once.
- An operator leaves the stack only as the table and the brackets dictate.
- Malformed input stops at the first offending token, and all other input gives a tree.
- An edit to the table does what it says, and Watch jumps to the first step that differs.
- Practise accepts only the right move, is never at a step that hasn't been made, and scores first answers.
- The copied steps have a line for each step, and in Practise just for those made.

The proofs cover what each step holds. How text is cut into tokens, that the grammar is the usual one, the
two forms, the value, the wording, the drawing and the buttons are only tested. So is the JavaScript that
the compiler makes. The proofs about the steps, the jump, Practise and the copy hold so long as preparing
those doesn't crash, which is only tested too.

    stet prove            # checks the proofs
    stet test --scripts   # runs the tests, which need Chromium

## The rules

Each **Proved** rule names the files under `site/src` that have its claims, whose terms are in `rules/`. The
others are at most tested.

### Expressions

- An expression can have up to 300 characters.
- The operators are `+ - * / % ^` and the minus sign, `neg`, which has its own place in the table. `**`, `×`,
  `÷` and `−` are read too. They stay as typed in the input and in a Stop, and elsewhere are spelled as in
  the table. There's no unary plus, and `2x` needs its `*`.
- A name is letters, `_` and digits. It takes no combining marks, so `x̄` and most Hindi words stop at their
  first mark.
- A function's name and its bracket are one token. Any name can be called, with any number of arguments.
- A pasted character that an editor would take for a line break, such as U+2028, is a blank to the parser,
  and a space in the copied steps.

### The parse

- **Proved:** every number, name, function and operator of a valid expression is in the tree exactly once.
  Read from left to right, the tree spells out just what was typed, with the same brackets and commas. At
  every step, each of them is in just one place: the input, the stack or a tree. (`run.stet`, `frames.stet`)
- **Proved:** an operator leaves the stack just when it's on top, has its operands, and meets a comma, a
  closing bracket, the end, or an operator that binds more loosely or ties with it on a level that groups
  left. In the finished tree, whatever stands between two operators goes to the one that the table picks.
  (`yard.stet`, `run.stet`)
- A loose minus sign reaches past a tighter operator, as in the textbook. With `neg` lowest, `2 * -3 + 4` is
  `2 * -(3 + 4)`.
- **Proved:** malformed input stops at the first offending token, with the kind of mistake that
  `rules/grammar.stet` finds there. All other input gives a tree. Cutting text into tokens and parsing them
  always end, and never crash. (`run.stet`, `tokens.stet`)
- A bracket that's never closed stops the parse at the end of the input, and both are marked. Where an
  operator is missing right after the name of a known function, as in `sqrt 4`, the reason asks for brackets.

### Steps and the picture

- **Play** makes the moves, and ← and → step. Each token travels from the input to the stack or to a tree.
- **Proved:** the steps are the parse's own. There's one for the start and one for each move, with the input,
  the stack and the trees as they then were. Each move marks the tokens that it really dealt with, and has a
  heading and a reason, which are never empty. The page is never at a step that the parse doesn't have.
  (`yard.stet`, `frames.stet`, `reasons.stet`, `lesson.stet`)
- In the picture and in a reply, a token that's over 14 columns wide loses its middle.
- Tokens are drawn from left to right in any alphabet. Only the field follows the browser's order.
- The picture's label for a screen reader gives the stack and the trees, and not the next token.

### The forms and the value

- The last step gives the fully bracketed form, the postfix form and the value. Postfix gives a call's number
  of arguments, as in `max:2`. It writes a minus sign as `neg`, and a name that's spelled that way as `'neg'`.
- Values know `pi`, `e`, `abs`, `sqrt`, `min`, `max`, `pow`, `floor`, `ceil`, `exp`, `ln`, `sin`, `cos` and
  `tan`. Other names parse, and have no value. `%` takes the sign of its divisor.
- A value with no ≈ is exact. An exact whole value of up to 40 digits is written in full.
- Values are fractions of up to about 300 digits. They fall back to floating point beyond that, and at `pi`,
  `e`, `exp`, `ln`, `sin`, `cos`, `tan`, a `sqrt` that doesn't come out, or an exponent that isn't a whole
  number within ±1000. Rounding can then build up, so a value with a ≈ can be far out: `1 / sin(pi)` and
  `tan(pi / 2)` are ≈ huge numbers, though neither has a value.
- When `floor`, `ceil` or `%` is worked out in floating point, its argument, or for `%` the quotient, mustn't
  be too near a whole number. That's within 1e-12 times its own size, or within 1e-12 if its size is under 1.
  Otherwise the value is "None, since rounding could change it." This refuses some values that would have
  been right, such as `floor(ln(e))`.
- Of several reasons for no value, the first that's met from the left is given.

### Changing the table

- Drag an operator to another level, change which way a level groups, or pick a ready-made table. Grouping
  belongs to a level, so operators that tie can't disagree.
- **Proved:** moving an operator moves no other, and regroups no level that's in use. On an empty level, it
  keeps its grouping. Regrouping a level changes nothing else. (`priorities.stet`)
- A step that the table decided has a **What if…** button. The first step that then differs can be an
  earlier one.
- **Proved:** a "What if" table reverses the choice between its two operators, just by swapping their two
  levels whole or regrouping the one that they share. After a swap, operators that tied still tie, and each
  groups as it did. (`priorities.stet`)
- **Proved:** two tables count as the same just when each operator has the same level and grouping in both,
  and then they settle every choice alike. (`priorities.stet`)
- A ready-made table is lit just when it's the same as the one in use. Pressing the lit one is no change.
- **Proved:** in Watch, a change jumps to the first step that differs. There one table pops the waiting
  operator, and the other pushes the new one. If no step differs, the step stays as it was, and for a valid
  expression that happens just when the tree is unchanged. (`lesson.stet`, `difference.stet`)
- Watch then shows the old and new readings together, or says that no step differs. **Switch back** remembers
  one table, until the next typing.
- Picking up an operator, by pointer, finger or keys, pauses Play, even if it's then put back. From the press
  until it's let go, Play waits and the page's shortcuts do nothing, so no step can scroll the page. The
  levels keep their heights during a drag.

### Practise

- The student makes the moves, from step 0. Each step offers Plant, Push, Pop, Drop, Finish and Stop, also on
  keys 1 to 6, and **Show me**, which makes the move too. A key that's held down answers once.
- **Proved:** just one of the six choices is accepted at each step, and it makes Watch's move. It's the choice
  that names what then happens to the input and the stack. Any other moves nothing, and gets a reply. An
  answer changes nothing while the student is looking back. (`choices.stet`, `lesson.stet`)
- Back, Next, the slider and the arrows move among the steps that have been made. There's no Play.
- **Proved:** Practise is never at a step that hasn't been made. "First difference" names a step only if the
  student has made it, before the change of table or since. (`lesson.stet`)
- Until the student has made a step that differs, the verdict is "No difference so far", and then it's "First
  difference: step N". The two readings aren't shown.
- Only the reply, which says why a choice is wrong there, tells of a step that hasn't been made. There's no
  dotted tree, no total, no later row in the list of steps, and no early sign of a mistake. So a token that
  can't be read is colored as a number or an operator, until the Stop at it. The picture's size and spacing
  do come from the whole parse.
- **Proved:** each step that's been made has one mark, right, missed or shown, from its first answer. So a
  wrong choice and then Show me is a miss. Looking back changes no mark, and the score counts them.
  (`lesson.stet`, `attempt.stet`)
- After Finish or Stop the score is shown, with a button for each missed or shown step.
- **Proved:** if a change of table alters a step that's been made, the first such step is asked again, and
  just the marks from there on are lost. None is kept for a move that the new table doesn't make. Those steps
  are marked afresh, so a score may have no trace of an earlier miss. Any other change leaves the step and
  the marks. Either way the reply goes. (`lesson.stet`)
- **Try again**, typing, picking an example and switching to Practise each start a fresh attempt, and forget
  the last change of table. Switching to Watch ends the attempt, and keeps the step.

### Links and copies

- Only the expression, the table and the mode are kept, in the address, and **Copy link** shares them. A link
  with no mode opens in Watch. An example replaces what's typed for good. A reload loses the last 400 ms of
  edits, and text that's over the limit.
- **Copy the steps**, beside "All the steps", copies the working as plain text, whichever step is showing.
  It has the expression as typed, only the levels in use, and long names whole. Copying changes nothing, and
  Play goes on.
- **Proved:** a copy has a line each for the expression and the table, and then one for each step, in order.
  In Practise it has just the steps made, each ending with its mark, and a last line with their score. That
  ends with " (unfinished)" just when neither Finish nor Stop has been made, and such a copy has no other
  lines. (`working.stet`)
- The score starts at "0 of 0". Every copy but an unfinished one has the two forms and the value, or the
  Stop's reason, after its steps. Its trees are in postfix, as in "All the steps".

### What stays in sight

- Each step or answer scrolls the page as far as it takes to show the heading, the reason, the picture and
  the controls together. Before Finish, they fit in windows down to **375x553** upright and **667x375**
  sideways. In Practise the controls include the choices, which stay under the pointer, the reply and a
  summary of the table.
- Typing doesn't scroll the page. Switching to Practise, or opening a link to it, scrolls to the first question
  if its heading, its token or the controls are out of sight.
- A short window has smaller words and no subtitle. A heading, a reason, a reply, a score or a summary that has
  no room scrolls in its place. So does a heading of over three lines, and in Practise on an upright phone, a
  reason of over five.
- The picture shrinks by up to a quarter to fit. Beyond that it's cropped, and slides to show the next token,
  the top of the stack and the token that moved. **Whole picture** shows all of it until the next step.
- The finished tree is always whole, so a large one may need scrolling or zooming. Panning a zoomed tree past
  its edge with ← goes back a step, and loses the zoom.
- At the finish, the forms and the value are in sight with the controls. If the window has no room below
  those, the forms go above them, and the top of the picture gives way. Long forms are set smaller.
- The controls never cover a token that the next move depends on. So they float at the window's bottom edge
  only at the start, below the input's top line, and at the finish. After typing, an example or a change of
  table, they may have to be scrolled to.
- The verdict on a change stays in the window with the table, and its **step N** brings that step into sight.
- For its few seconds, "Copied the steps." can cover what's at the window's bottom edge, such as the verdict
  or some of the controls.

## For the next programmer

`session.stet` holds the page's state, and `views/` draws it. `site/windows.css` lists the layouts, and
`views/sight/` measures the window and scrolls.

In this version of Stet, `x == some(:case)` can be wrongly true in a page's build, though it's right in a
native test. So code that runs in the page writes `x is some(:case)`.

### How the rest is tested

Spec functions, `rules/` and the tests' models stay apart from the code that they check.

- The forms and mistakes are compared with a recursive parser's (`model.tests`), on generated input and on
  every expression of up to seven tokens of eight kinds, as far as its first mistake (`short.tests`).
- Headings, and reasons that cite the table, are compared with what moved (`onlooker.tests`).
- Tokens, replies, values, links and copies have examples and generated input. Most other reasons have
  examples. The message for a refused copy was only tried by hand.
- The page is driven in Chromium, up to the widest and deepest expressions that fit. `views/sight/` checks that
  moves are in sight, in letters of 12 pixels or more, at 1366x650, 1280x800 and 390x800 on awkward expressions
  of up to 25 tokens, and before Finish in the smallest window of each layout.
- `site/test/javascript.sh` runs tests again as JavaScript, and `session.tests` compares the page with the
  native build.

### Stet's parts

The page uses the look, icons, extra/sortable for the priorities, extra/data_table for the list of steps,
extra/zoomable for wide trees, and the shortcuts, tooltips and toasts. It leaves out:

- extra/tree_view, which draws an indented outline, where tokens couldn't travel into place.
- extra/code_view, whose field is for several lines. An expression is one line, colored in the picture.
- a toast for the verdict on a change, since it would cover a phone's controls and then go away.
- extra/zoomable for following a move, since it pans the whole picture, and the input and the stack have to stay.
- widgets/tabs for Watch and Practise, since the mode changes the whole page and has no panel of its own. The
  switch is the look's segmented buttons.
- extra/diff_view, which compares files and documents. Two short forms are easier to read whole.
