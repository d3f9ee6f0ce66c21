# From Expression to Tree

A web page that parses arithmetic by the shunting-yard method, one move at a time, and shows how a
table of priorities decides the shape of the tree. It has no server. It's written in Stet, whose
pages are experimental, and it has only been tried in Chromium.

    stet run --watch    # serves the page, and needs Node 22.15 or later
    stet test           # the page tests need Chromium
    stet prove

## Using it

- Type an expression or pick an example. Press **Play**, or step with ← and →. Each token travels
  from the input to the stack or to a tree, and each move gives its reason.
- Drag an operator to another level, change which way a level groups, or pick a ready-made table.
  The page jumps to the first step that differs, and shows the old and new readings together. If no
  step differs, it says so. A step that the table decided has a **What if…** button that reverses it.
- The last step gives the fully bracketed form, the postfix form and the value.
- **Copy link** shares the expression and the table.

## The rules that it keeps

These are proved for every list of tokens and every table. The claims are in `yard.stet` and
`run.stet`, and their terms are in `rules/`, all under `site/src`.

1. **Every number, name, function and operator of a valid expression is in the tree exactly once,**
   in the order that it was typed. At every step, each one that has been read is on the stack or in
   a tree.
2. **An operator leaves the stack only as the table and the brackets dictate.** It leaves just when
   it's on top, has its operands, and meets a comma, a closing bracket, the end, or an operator that
   binds more loosely or ties with it on a level that groups left. In the finished tree, no
   unbracketed operator is placed against the table.
3. **Malformed input stops at the first offending token,** with the kind of mistake that the grammar
   in `rules/grammar.stet` finds there. All other input gives a tree. A parse always ends, and never
   panics.

It's also proved that the search of two lists of moves finds the first place where they disagree,
and that a "What if" table reverses the choice between its two operators.

These are only tested:

- Cutting the text into tokens.
- That the tree's brackets and arguments are the ones that were typed, and that the grammar is the
  usual one. Trees and stopping places are compared with those of a recursive parser, on generated
  expressions and tables.
- The wording of the reasons, the two written forms, the value and the links.
- All that's drawn, and the controls, including the jump to the step that differs.

## Where the brief was silent

- The operators are `+ - * / % ^` and the minus sign, `neg`, which has its own place in the table.
  `**`, `×`, `÷` and `−` are read too. There's no unary plus, and `2x` needs its `*`.
- Grouping belongs to a level, so operators that tie can't disagree. An operator that's moved to an
  empty level keeps its grouping.
- A function's name and its bracket are one token. Any name can be called, with any number of
  arguments. Postfix gives that number, as in `max:2`.
- A bracket that's never closed stops the parse at the end of the input, and both are marked.
- Values are floating-point, and `%` takes the sign of its divisor. They know `pi`, `e`, `abs`, `sqrt`,
  `min`, `max`, `pow`, `floor`, `ceil`, `exp`, `ln`, `sin`, `cos` and `tan`. Other names parse, and
  have no value.
- An expression can have up to 300 characters.

## Stet's parts

The page uses the look, icons, extra/sortable for the priorities, extra/data_table for the list of
steps, extra/zoomable for wide trees, and the shortcuts, tooltips and toasts. It leaves out:

- extra/tree_view, which draws an indented outline, where tokens couldn't travel into place.
- extra/code_view, whose field is a text area for several lines. An expression is one line, and its
  tokens are colored in the picture.
- extra/diff_view, which compares files and documents. Two short forms are easier to read whole.

In this version of Stet, `x == some(:case)` can be wrongly true in a page's build, though it's right
in a native test. So code that runs in the page writes `x is some(:case)`.
