# From Expression to Tree

A web page that parses arithmetic by the shunting-yard method, one move at a time, and shows how a
table of priorities decides the shape of the tree. A student can watch the moves or make them. It has
no server. It's written in Stet, whose pages are experimental, and it has only been tried in Chromium.

    stet run --watch      # serves the page, and needs Node 22.15 or later
    stet test --scripts   # the page tests need Chromium
    stet prove

## Using it

- Type an expression or pick an example. Press **Play**, or step with ← and →. Each token travels
  from the input to the stack or to a tree, and each move gives its reason.
- Each step scrolls the page as far as it takes to show the reason, the picture and the controls
  together. Typing doesn't scroll it. The picture shrinks by up to a quarter to fit. Beyond that it's
  cropped, and slides to show the next token, the top of the stack and the token that moved.
  **Whole picture** shows all of it until the next step. The finished tree is always whole, so a large
  one may need scrolling or zooming.
- The smallest windows are **375x553** upright and **667x375** sideways. In those and larger ones, each
  step before Finish shows its heading, the next token, the top of the stack, the token that moved and
  the controls. A heading, a reason, a reply, a score or a summary of the table that has no room scrolls
  in its place. A short window also has smaller words and no subtitle.
- The controls never cover a token that the next move depends on. So they float at the window's bottom
  edge only at the start, below the input's top line, and at the finish. After typing, an example or a
  change of table, they may have to be scrolled to.
- Drag an operator to another level, change which way a level groups, or pick a ready-made table.
  The page jumps to the first step that differs, and shows the old and new readings together. If no
  step differs, it says so. That verdict stays in the window with the table, and its **step N** brings
  the step into sight.
- Picking up an operator, by pointer, finger or keys, pauses Play, even if it's then put back. From the
  press until it's let go, Play waits and the page's shortcuts do nothing, so no step can scroll the page.
  The levels keep their heights during a drag.
- A ready-made table is lit just when every operator is on the same level as in it, and each level in
  use groups the same way. Pressing the lit one is no change of table.
- A step that the table decided has a **What if…** button that reverses it. That swaps the two levels,
  each with all its operators and its grouping, or regroups a tie's level. The first step that differs
  can be an earlier one.
- The last step gives the fully bracketed form, the postfix form and the value, in sight with the
  controls. If the window has no room below those, the forms go above them, and the top of the picture
  gives way. Long forms are set smaller.
- **Copy link** shares the expression, the table and the mode. A link with no mode opens in Watch.
- **Copy the steps**, beside "All the steps", copies the working as plain text, whichever step is showing.
  It has a line each for the expression as typed, the levels in use and every step. Then come the two forms
  and the value, or the Stop's reason. Long names are whole. Copying changes nothing, and Play goes on.

## Practising

All of that is **Watch**. In **Practise**, the student makes the moves, from step 0.

- Each step offers Plant, Push, Pop, Drop, Finish and Stop, also on keys 1 to 6. The right one makes the
  move, and so does **Show me**. A wrong one moves nothing, and is told why it's wrong there.
- The first answer to a step marks it right, missed or shown. After Finish or Stop there's a score, with
  a button for each missed or shown step. **Try again**, typing and picking an example each start a
  fresh attempt. Switching to Watch ends it, and keeps the step.
- Only the reply to a wrong choice tells of a step that hasn't been made. There's no dotted tree, no
  total, no later row in the list of steps, and no early sign of a mistake.
- Back, Next, the slider and the arrows move among the steps that have been made, and only the latest
  takes an answer. There's no Play.
- If a change to the table alters a step that's been made, the first such step is asked again, and the
  marks from there on are lost. Otherwise the page says "No difference so far", and the step and the
  marks stay. Either way the reply goes, and the two readings aren't shown.
- Switching to Practise, or opening a link to it, scrolls to the first question if its heading, its token
  or the controls are out of sight.
- An answer brings into sight what a step does, with the choices, the reply and a summary of the table.
  The choices stay under the pointer.
- **Copy the steps** ends each step's line with its mark, and adds a last line with the score. Until Finish
  or Stop has been made, it copies just the steps made and their score, which starts at "0 of 0", with no
  forms, value or Stop's reason. The score's line then ends with " (unfinished)".
- A wrong choice and then **Show me** is a miss. A key that's held down answers once.
- "No difference so far" becomes "First difference: step N" once the student has made such a step.
- Switching to Practise forgets the last change of table, as a fresh attempt does.
- A token that can't be read is colored as a number or an operator, until the Stop at it.
- A reply cuts a long name as the picture does. On a phone, a reason of over five lines scrolls.

## The rules that it keeps

These are proved for every table, and for every expression once it's been cut into tokens. The proofs cover
what each step holds. Its wording, its drawing and the buttons are only tested, as the next part says.
Each rule names the files that have its claims, whose terms are in `rules/`, all under `site/src`.

1. **Every number, name, function and operator of a valid expression is in the tree exactly once.**
   Read from left to right, the tree spells out just what was typed, with the same brackets and
   commas. At every step, each number, name, function and operator is in just one place: the input,
   the stack or a tree. (`run.stet`, `frames.stet`)
2. **An operator leaves the stack only as the table and the brackets dictate.** It leaves just when
   it's on top, has its operands, and meets a comma, a closing bracket, the end, or an operator that
   binds more loosely or ties with it on a level that groups left. In the finished tree, whatever
   stands between two operators goes to the one that the table picks. (`yard.stet`, `run.stet`)
3. **Malformed input stops at the first offending token,** with the kind of mistake that the grammar
   in `rules/grammar.stet` finds there. All other input gives a tree. Cutting text into tokens and
   parsing them always end, and never crash. (`run.stet`, `tokens.stet`)
4. **The steps are the parse's own.** There's one for the start and one for each move, with the input,
   the stack and the trees as they then were. Each move marks the tokens that it really dealt with.
   It has a heading and a reason, which are never empty. (`yard.stet`, `frames.stet`, `reasons.stet`)
5. **In Watch, a change to the table jumps to the first step that differs.** There one table pops the
   waiting operator, and the other pushes the new one. If no step differs, the step stays as it was, and
   for a valid expression that happens just when the tree is unchanged. The page is never at a step that
   the parse doesn't have. (`lesson.stet`, `difference.stet`)
6. **An edit to the table does what it says.** Moving an operator moves no other, and regroups no
   level that's in use. Regrouping a level changes nothing else. A "What if" table reverses the choice
   between its two operators, just by swapping their two levels whole or regrouping the one that they
   share. After a swap, operators that tied still tie, and each groups as it did. Two tables count
   as the same just when each operator has the same level and grouping in both, and then they settle
   every choice alike. (`priorities.stet`)
7. **Practise accepts just one of the six choices at each step, and makes Watch's move.** It's the choice
   that names what then happens to the input and the stack. Any other moves nothing, and gets a reply.
   An answer changes nothing while the student is looking back. (`choices.stet`, `lesson.stet`)
8. **Practise is never at a step that hasn't been made.** "First difference" names a step only if the
   student has made it, before the change of table or since. (`lesson.stet`)
9. **Each step that's been made has one mark, from its first answer, and the score counts those.** Looking
   back changes none. A change of table loses just the marks from the first step that differs, and keeps
   none for a move that the new table doesn't make. Those steps are then marked afresh, so an earlier
   miss there no longer counts. (`lesson.stet`, `attempt.stet`)
10. **The copied steps have a line for each step, in order, and in Practise just for those made.** In
    Practise each ends with that step's mark, and the last line is the score, which says "(unfinished)"
    just when neither Finish nor Stop has been made. The lines for the expression and the table come
    first. An unfinished attempt has no other lines, and so none for the result. That any other copy has
    its forms and value, or its Stop's reason, is only tested. (`working.stet`)

### Where the proofs stop

These are only tested:

- **Where the text is cut into tokens,** by examples, and by losing no character of generated text.
- **That the grammar is the usual one, and the bracketed and postfix forms.** Both forms, and the
  place and kind of each mistake, are compared with a recursive parser's (`model.tests`). That's done
  for generated expressions and tables, and for every expression of up to seven tokens of eight kinds,
  as far as its first mistake (`short.tests`). Generated postfix forms are also followed back to their
  trees (`tree.tests`).
- **The words.** Headings, the reasons that cite the table, the `neg` labels and the postfix so far are
  compared with what moved between two steps (`onlooker.tests`). Most other reasons have examples. The
  trees in "All the steps" and in the copied steps are that same postfix.
- **That a reply is true,** by an example of each. On generated and damaged expressions, a reply cites the
  table just when that decides, and doesn't depend on what follows the next token (`replies.tests`).
- **That Practise draws nothing of a later step,** such as the dotted tree, the total or the mistake
  (`views/practice.tests`). The picture's size and spacing do come from the whole parse.
- **How each copied line is worded,** by examples. For generated expressions and tables, the forms are
  compared with the recursive parser's reading of the first two lines (`working.tests`). That the lines
  reach the clipboard, match "All the steps", and leave the step, the marks, the table and Play alone is
  tested on the page (`copying.tests`). The test browser never refuses a copy, so that message was only
  tried by hand.
- **The value and its ≈,** by examples, by whole numbers of each length, and by arithmetic that undoes
  itself on generated numbers. `floor`, `ceil` and `%` in floating point are compared with the exact
  ones on generated numbers, and tried on both sides of the margin.
- **The ready-made tables, which of them is lit, and the links,** mostly by examples.
- **All that's drawn, and what each control calls,** in Chromium. That the page's tokens are those of
  the text in its field is checked after each event of those tests.
- **That each move is in sight,** uncovered and in letters of 12 pixels or more. That's tested at
  1366x650, 1280x800 and 390x800, on awkward expressions of up to 25 tokens (`views/sight/`), and
  for the layout alone on generated expressions, tables and sizes (`layout.tests`). The verdict on a
  change is tested at those sizes too, for each way to change the table. So are the choices, the reply,
  the score and the forms. The steps before Finish are also tested in the smallest window of each
  layout, on a touch screen, with the longest words.
- **That an operator lands where it's let go,** and that nothing moves while it's held, by mouse, finger,
  tap and keys (`views/ladder.tests`).
- **That preparing the steps, the replies and the copy, and drawing them, never crashes.** The widest and
  deepest expressions that fit are tested. Rules 4, 5 and 7 to 10, and the last sentence of rule 1, hold
  so long as that code doesn't crash.
- **That the page's JavaScript does what the source says.** No proof covers the compiler, which has a
  fault that's described below. `site/test/javascript.sh` runs the short expressions and the tests of
  the words, values, marks, replies and working as JavaScript.
  `session.tests` compares the page with the native build at every kind of move and of mistake,
  and over 48 changes of table.

## Other rules and limits

- The operators are `+ - * / % ^` and the minus sign, `neg`, which has its own place in the table.
  `**`, `×`, `÷` and `−` are read too. They stay as typed in the input and in a Stop, and elsewhere
  are spelled as in the table. There's no unary plus, and `2x` needs its `*`.
- Grouping belongs to a level, so operators that tie can't disagree. An operator that's moved to an
  empty level keeps its grouping.
- A loose minus sign reaches past a tighter operator, as in the textbook. With `neg` lowest,
  `2 * -3 + 4` is `2 * -(3 + 4)`.
- A name is letters, `_` and digits. It takes no combining marks, so `x̄` and most Hindi words stop at
  their first mark.
- A function's name and its bracket are one token. Any name can be called, with any number of
  arguments. Postfix gives that number, as in `max:2`. It writes a minus sign as `neg`, and a name
  that's spelled that way as `'neg'`.
- A bracket that's never closed stops the parse at the end of the input, and both are marked.
- Values know `pi`, `e`, `abs`, `sqrt`, `min`, `max`, `pow`, `floor`, `ceil`, `exp`, `ln`, `sin`, `cos`
  and `tan`. Other names parse, and have no value. `%` takes the sign of its divisor.
- Where an operator is missing right after the name of one of those functions, as in `sqrt 4`, the
  reason asks for brackets.
- A value with no ≈ is exact. An exact whole value of up to 40 digits is written in full.
- Values are fractions of up to about 300 digits. They fall back to floating point beyond that, and at
  `pi`, `e`, `exp`, `ln`, `sin`, `cos`, `tan`, a `sqrt` that doesn't come out, or an exponent that isn't
  a whole number within ±1000. Rounding can then build up, so a value with a ≈ can be far out:
  `1 / sin(pi)` and `tan(pi / 2)` are ≈ huge numbers, though neither has a value.
- When `floor`, `ceil` or `%` is worked out in floating point, its argument, or for `%` the quotient,
  mustn't be too near a whole number. That's within 1e-12 times its own size, or within 1e-12 if its size
  is under 1. Otherwise the expression's value is "None, since rounding could change it." This refuses
  some values that would have been right, such as `floor(ln(e))`. If there are several reasons for no
  value, the one that's met first, working from the left, is given.
- An expression can have up to 300 characters. In the picture, a token that's over 14 columns wide loses
  its middle. A step's heading scrolls if it takes over three lines.
- A pasted character that an editor would take for a line break, such as U+2028, is a blank to the parser,
  and a space in the copied steps.
- Tokens are drawn from left to right in any alphabet. Only the field follows the browser's order.
- Steps that a change of table loses are marked afresh, so a score, copied or not, may have no trace of an
  earlier miss.
- Panning a zoomed tree past its edge with ← goes back a step, and loses the zoom.
- For its few seconds, "Copied the steps." can cover what's at the window's bottom edge, such as the
  verdict on a change or some of the controls.
- The picture's label for a screen reader gives the stack and the trees, and not the next token.
- Only the expression, the table and the mode are kept, in the address. An example replaces what's typed
  for good, and **Switch back** remembers one table, until the next typing. A reload loses the last
  400 ms of edits, and text that's over the limit.

## Stet's parts

The page uses the look, icons, extra/sortable for the priorities, extra/data_table for the list of
steps, extra/zoomable for wide trees, and the shortcuts, tooltips and toasts. It leaves out:

- extra/tree_view, which draws an indented outline, where tokens couldn't travel into place.
- extra/code_view, whose field is a text area for several lines. An expression is one line, and its
  tokens are colored in the picture.
- a toast for the verdict on a change, since it would cover a phone's controls and then go away.
- extra/zoomable for following a move, since it pans the whole picture, and the input and the stack have
  to stay.
- widgets/tabs for Watch and Practise, since the mode changes the whole page and has no panel of its own.
  The switch is the look's segmented buttons.
- extra/diff_view, which compares files and documents. Two short forms are easier to read whole.

In this version of Stet, `x == some(:case)` can be wrongly true in a page's build, though it's right
in a native test. So code that runs in the page writes `x is some(:case)`.
