# Reviews

## 2027-01-08, at 2b22cb7

One small bug, in which ready-made table is lit. No step, tree, form, mark or copied step was found wrong.

### What was tried

All of it was on the built page, in Chromium.

- About 4,600 random presses in Watch and Practise, on valid and damaged expressions and random tables, with
  What if, Switch back and typing among them. After each, the step, the verdict, the list of steps and the
  copied text, but for its value and Stop's reason, were compared with a parser written for this review.
- About 4,900 steps and answers at 1366x650, 1280x800 and 390x800, for what has to be in sight and uncovered.
- 970 generated values, against exact fractions, and about 80 odd numbers, names and symbols by hand.
- Odd text through a link and back, damaged links, the browser's Back, and a missing or refusing clipboard.
- Dragging by mouse, touch and keys, held keys, and double presses.
- Eleven expressions at or near 300 characters. No press took a second.

### Bug

1. **The Maths table isn't always lit as Maths.** This changes no parse.
   - Input: open the page, drag `^` from level 6 to level 7, and drag it back to level 6.
   - Right answer: **Maths** is lit again. Every operator and grouping is as it began, and the copied
     `Priorities:` line is that of Maths.
   - What it did: no ready-made table is lit, or pressed to a screen reader. So a student who has put the
     table back is told that it's still not the usual one.

### For the owner to decide

1. **Should a value that rounding has ruined be shown?** README.md says that rounding can build up, but the
   page marks these with the same ≈ as `1 / 3`, and they go into the copied steps.

   | Expression | The page | The true value |
   |-|-|-|
   | `floor(ln(1000) / ln(10))` | ≈ 2 | 3 |
   | `floor(1000 ^ (1/3))` | ≈ 9 | 10 |
   | `7 ^ 360 % 10` | ≈ 6 | 1 |
   | `(-1) ^ (2 ^ 53 + 1)` | ≈ 1 | -1 |
   | `1 / sin(pi)` | ≈ 8165619676597685 | none |

2. **Can a teacher rely on a copied score?** Each of these follows README.md.
   - For `8 - 3`, make three of the five moves and copy. It ends "Score: 3 of 3 right first time", and
     doesn't say that the attempt is unfinished. This goes with README.md's open question.
   - For `1 + 2 * 3`, miss step 4 and finish, for 7 of 8. Press "Left to right" and Switch back, and make the
     last five moves again. The copy says "8 of 8 right first time", with no trace of the miss.
3. **Should panning a zoomed tree ever change the step?** Finish `1+2+…+29`, give the picture the focus,
   press + and pan with ←. The seventh press, at the edge, goes back a step, and the zoom is lost.
4. **May "Copied the steps." cover things for its few seconds?** At 1366x650, copy and then press "Left to
   right" at once, and it hides the verdict. At 390x800 it hides the slider and the step's number.
