# Reviews

## 2027-01-08, at 2b22cb7

One small bug, in which ready-made table is lit. No step, tree, form, mark or copied step was found wrong.

### What was tried

All of it was on the built page, in Chromium.

- About 4,600 random presses in Watch and Practise, on valid and damaged expressions and random tables, with
  What if, Switch back and typing among them. After each, the step, the verdict, the list of steps and the
  copied text, but for its value and Stop's reason, were compared with a parser written for this review.
- About 4,900 steps and answers at 1366x650, 1280x800 and 390x800, for what has to be in sight and uncovered.
- 970 generated values, against exact fractions, and about 80 odd numbers, names and symbols by hand.
- Odd text through a link and back, damaged links, the browser's Back, and a missing or refusing clipboard.
- Dragging by mouse, touch and keys, held keys, and double presses.
- Eleven expressions at or near 300 characters. No press took a second.

### Bug

1. **The Maths table isn't always lit as Maths.** This changes no parse.
   - Input: open the page, drag `^` from level 6 to level 7, and drag it back to level 6.
   - Right answer: **Maths** is lit again. Every operator and grouping is as it began, and the copied
     `Priorities:` line is that of Maths.
   - What it did: no ready-made table is lit, or pressed to a screen reader. So a student who has put the
     table back is told that it's still not the usual one.

### For the owner to decide

1. **Should a value that rounding has ruined be shown?** README.md says that rounding can build up, but the
   page marks these with the same ≈ as `1 / 3`, and they go into the copied steps.

   | Expression | The page | The true value |
   |-|-|-|
   | `floor(ln(1000) / ln(10))` | ≈ 2 | 3 |
   | `floor(1000 ^ (1/3))` | ≈ 9 | 10 |
   | `7 ^ 360 % 10` | ≈ 6 | 1 |
   | `(-1) ^ (2 ^ 53 + 1)` | ≈ 1 | -1 |
   | `1 / sin(pi)` | ≈ 8165619676597685 | none |

2. **Can a teacher rely on a copied score?** Each of these follows README.md.
   - For `8 - 3`, make three of the five moves and copy. It ends "Score: 3 of 3 right first time", and
     doesn't say that the attempt is unfinished. This goes with README.md's open question.
   - For `1 + 2 * 3`, miss step 4 and finish, for 7 of 8. Press "Left to right" and Switch back, and make the
     last five moves again. The copy says "8 of 8 right first time", with no trace of the miss.
3. **Should panning a zoomed tree ever change the step?** Finish `1+2+…+29`, give the picture the focus,
   press + and pan with ←. The seventh press, at the edge, goes back a step, and the zoom is lost.
4. **May "Copied the steps." cover things for its few seconds?** At 1366x650, copy and then press "Left to
   right" at once, and it hides the verdict. At 390x800 it hides the slider and the step's number.

## 2027-01-08, at 99e4b51

A second look at the same code, where the first didn't look. Two bugs, both in what the page does with the
window. No drawn tree, reason or reply was found wrong.

### What was tried

All of it was on the built page, in Chromium. Both bugs were seen again in the release build.

- About 9,000 pictures of 600 valid and damaged expressions, under random tables, with What if and Switch
  back between steps. Each token's place, the branches, the order of the children and of the stack, and any
  reason that cites the table were compared with a parser written for this review. No tokens overlapped.
- About 3,400 wrong choices. Those that cite the table were compared too, and about 85 replies were read.
- Both modes in 14 other windows, from 320x568 to 3440x1300, and 63 more sizes for flicker and overflow.
  Dark mode, forced colors, printing, and the picture's text for a screen reader.
- Play during a drag, after the browser's Back, and in a frozen tab. A table changed while an operator was
  lifted by the keys, and a lift that's cancelled.
- Shortcuts with modifiers, other keyboard layouts and the focus on other controls. Undo and an input method
  in the field. About 50 more odd inputs, such as 20-digit exponents and `__proto__`.
- 450 rounds of changing the expression and the table, over which the heap stayed under 6 MB. Two of the
  largest expressions on a processor slowed sixfold, where no press took over 1.5 seconds.

### Bugs

1. **During Play, a dragged operator can land on a level that the student didn't choose.**
   - Input: open the page at 390x800 and press Play. Scroll down to the table and drag `+` from level 2 to
     level 5, so that Play's next step comes during the drag. At Normal speed there's one every two seconds.
     At 1366x650, press Play, scroll back to the top, and make the same drag.
   - Right answer: `+` is on level 5, with "First difference: step 4", as the same drag gives without Play.
     README.md says that an edit to the table does what it says, and a student may make one during Play.
   - What it did: the page scrolled while `+` was held. On the phone the table left the window, and `+`,
     let go over the picture, went to level 7. At 1366x650 it went to level 3, and the verdict was
     "No difference". Switch back undoes it.
2. **In a short window, the controls cover the stack and the trees.**
   - Input: at 844x390, a phone on its side, or at 375x553, a small one upright, open `1 + 2 * 3` in Practise
     and choose Plant, Push and Plant. Or press Next three times in Watch at 667x375.
   - Right answer: the `+` on the stack and the new leaf `2` are in sight. README.md says that each step
     shows the top of the stack and the token that moved, and the next answer depends on that `+`. It gives
     no smallest window, though its tests and the tickets name only three larger ones.
   - What it did: `+`, `1` and `2` were all under the controls, so the stack looked empty. In Practise that's
     so at steps 1 to 6 of the 8. Scrolling by hand uncovers them, and the next answer covers them again.
     On a touch screen, Practise was right at 375x620 and 844x480, and wrong at 375x600 and 844x460.

### For the owner to decide

1. **Should switching to Practise bring the picture into sight?** At 390x664, open the page and press
   Practise. It says "Look at the next token and the top of the stack", and the choices cover the whole
   picture until the student scrolls or answers. At the three tested sizes the next token is in sight.
2. **Should a screen reader be told the next token?** After one move of `1 + 2 * 3`, the picture's label is
   "Stack, from the bottom: . Trees, in postfix: 1." Nothing says that `+` is next, which Practise asks
   about, until a wrong choice has cost the mark. This is from the accessibility tree, and no reader was run.
