import test_tabs { BrowserTab, css, open_tab, wait }
import ../page_helpers {
  Screen, chip, drag_to, lit, open_page, operators_on, rung, scroll_page, to_bottom, to_top,
}

with test_tabs

type Grip = mouse | finger | tap | keys

fn rungs(tab: BrowserTab) -> Text {
  tab.texts(css(".rung:not(.vacant) :is(.level, b, .grouping)")).join(" ")
}

// The table is at the top of a laptop's page, and at the bottom of a phone's.
fn play_and_scroll_to_table(tab: BrowserTab, screen: Screen) {
  tab.click("Play")
  scroll_page(tab, if screen is :phone { to_bottom } else { to_top })
}

// What mustn't change while an operator is held: the step, and where the table is in the window.
fn footing(tab: BrowserTab) -> (List<Text>, F64) {
  (tab.texts(css(".count")), tab.bounding_box(css(".rungs")).y)
}

test "regrouping a level jumps to the first step that differs, and can be switched back" {
  set_time_limit(120s)
  tab = open_tab("/")
  tab.type("Expression", "1 + 2 ^ 3 ^ 2")
  tab.click("Last step")
  tab.click("Level 6 groups right")
  expect tab.is_visible("Step 6 of 11") and tab.is_visible("First step that differs")
  expect tab.texts(css("#comparison p")) == ["Before: Push ^", "Now: Pop ^ and join two trees"]
  expect tab.texts(css("#comparison dd"))
    == ["(1 + (2 ^ (3 ^ 2)))", "1 2 3 2 ^ ^ +", "513", "(1 + ((2 ^ 3) ^ 2))", "1 2 3 ^ 2 ^ +", "65"]

  tab.click("Next")
  expect not tab.is_visible("First step that differs")
  tab.click("Switch back")
  expect tab.is_visible("Step 6 of 11") and tab.is_visible("Level 6 groups right")
}

test "an operator can be dragged to another level" {
  set_time_limit(120s)
  tab = open_tab("/")
  tab.type("Expression", "1 + 2 * 3")
  drag_to(tab, "+", 7)
  expect tab.is_visible("Step 4 of 8") and tab.texts(css(".weighed")) == ["+", "*"]
  expect tab.has_text(css(".narration p"), "+ on level 7 binds tighter than * on level 4.")
}

test "an operator can be moved by the keys, which don't step meanwhile" {
  set_time_limit(120s)
  tab = open_tab("/")
  tab.type("Expression", "-2 ^ 2")
  tab.press_in(css("[aria-label='Level 6'] button"), "space")
  tab.press("right")
  expect tab.is_visible("Step 0 of 7")
  tab.press("escape")
  expect tab.count(css("#comparison")) == 0

  tab.press_in(css("[aria-label='Level 6'] button"), "space")
  tab.press("down")
  tab.press("space")
  expect operators_on(tab, 5) == ["^", "neg"]
  expect tab.is_visible("Step 3 of 7")
}

test "a change that makes no difference says so, and pauses where it was" {
  set_time_limit(120s)
  tab = open_tab("/")
  tab.type("Expression", "(1 + 2) * 3")
  tab.click("Maths")
  expect tab.count(css("#comparison")) == 0
  tab.click("Play")
  tab.click("Right to left")
  wait(3s)
  expect tab.is_visible("No difference") and tab.is_visible("Step 1 of 10")
  tab.type("Expression", "1")
  expect tab.count(css("#comparison")) == 0
}

test "an operator keeps its grouping on an empty level, and takes that of a level in use" {
  set_time_limit(120s)
  tab = open_tab("/")
  drag_to(tab, "^", 7)
  expect tab.is_visible("Level 7 groups right") and tab.is_visible("No difference")
  drag_to(tab, "^", 2)
  expect operators_on(tab, 2) == ["+", "-", "^"]
  expect tab.is_visible("Level 2 groups left")
}

test "a step that the table decided offers the opposite rule" {
  set_time_limit(120s)
  tab = open_tab("/")
  tab.type("Expression", "8 - 3 - 2 * 2")
  tab.type("Step", "4")
  tab.click("What if they grouped right?")
  expect tab.is_visible("Level 2 groups right") and tab.texts(css(".narration h2")) == ["Push -"]
  tab.click("Next")
  expect tab.count(css(".what-if")) == 0
  tab.click("Next")
  tab.click("What if their levels swapped?")
  expect tab.is_visible("Step 6 of 11")
  tab.click("Last step")
  expect tab.texts(css("#outcome dd")) == ["((8 - (3 - 2)) * 2)", "8 3 2 - - 2 *", "14"]
}

test "levels swap with their groupings, and a second press swaps them back" {
  set_time_limit(120s)
  tab = open_tab("/")
  tab.type("Expression", "8 / 4 / 2 ^ 2")
  tab.type("Step", "7")
  tab.click("What if their levels swapped?")
  expect rungs(tab) == "6 * / % left 5 neg left 4 ^ right 2 + - left"
  expect tab.texts(css("#comparison h2")) == ["First difference: step 7"]
  tab.click("Last step")
  expect tab.texts(css("#outcome dd")) == ["(((8 / 4) / 2) ^ 2)", "8 4 / 2 / 2 ^", "1"]

  tab.type("Step", "7")
  tab.click("What if their levels swapped?")
  expect lit(tab) == "Maths"
}

test "operators that tie swap together" {
  set_time_limit(120s)
  tab = open_tab("/")
  tab.type("Expression", "1 - 2 + 3 * 4")
  tab.type("Step", "7")
  tab.click("What if their levels swapped?")
  expect rungs(tab) == "6 ^ right 5 neg left 4 + - left 2 * / % left"
  expect tab.texts(css("#comparison h2")) == ["First difference: step 7"]
  tab.click("Last step")
  expect tab.texts(css("#outcome dd")) == ["(((1 - 2) + 3) * 4)", "1 2 - 3 + 4 *", "8"]
}

test "a reload keeps a table that was changed while the expression was too long" {
  set_time_limit(120s)
  tab = open_tab("/?expression=7")
  tab.paste("Expression", "1".repeat(301))
  tab.click("Level 2 groups left")
  wait(1s)
  tab.reload()
  expect tab.is_visible("Level 2 groups right") and tab.value("Expression") == "7"
}

test "a table that's replaced while the field is empty can be switched back" {
  set_time_limit(120s)
  tab = open_tab("/?expression=&table=1234567rrrrrrr")
  tab.click("Maths")
  tab.click("Switch back")
  expect tab.is_visible("Level 1 groups right")
}

test "whatever is in the field, each edit to the table can be undone and outlasts a reload" {
  set_time_limit(120s)
  tab = open_tab("/?expression=")
  tab.paste("Expression", each(" ", "1 + 2 * 3", "1 + $", "1".repeat(301)))
  shown = css(".rung :is(.level, b, .grouping)")
  before = tab.texts(shown)
  match each("choose", "regroup", "drag") {
    "choose" => tab.click("Right to left")
    "regroup" => tab.click("Level 2 groups left")
    else => drag_to(tab, "+", 7)
  }

  wait(1s)
  after = tab.texts(shown)
  tab.click("Switch back")
  expect tab.texts(shown) == before and before != after
  tab.click("Switch back")
  wait(1s)
  tab.reload()
  expect tab.texts(shown) == after
}

test "a ready-made table is lit however the student came to it" {
  set_time_limit(120s)
  tab = open_tab("/")
  drag_to(tab, "^", 7)
  expect lit(tab) == ""
  drag_to(tab, "^", 6)
  expect lit(tab) == "Maths"
  tab.reload()
  expect lit(tab) == "Maths"
  tab.click("Level 6 groups right")
  expect lit(tab) == ""

  tab.click("Left to right")
  drag_to(tab, "neg", 4)
  tab.click("Level 4 groups left")
  expect lit(tab) == "Right to left"
}

test "pressing the lit table leaves Play, the verdict and Switch back as they were" {
  set_time_limit(120s)
  tab = open_tab("/")
  drag_to(tab, "+", 7)
  drag_to(tab, "^", 1)
  drag_to(tab, "^", 6)
  drag_to(tab, "+", 2)
  tab.click("Play")
  tab.click("Maths")
  expect tab.texts(css("#comparison h2")) == ["First difference: step 4"]
  expect tab.is_visible("Pause")
  tab.click("Switch back")
  expect operators_on(tab, 7) == ["+"]
}

test "an operator that's dragged during Play lands where it's let go" {
  set_time_limit(120s)
  screen = each(Screen.phone, Screen.laptop)
  tab = open_page(screen: screen)
  play_and_scroll_to_table(tab, screen)
  before = footing(tab)
  tab.hover(chip("+"))
  tab.pointer_down()
  tab.point_at(rung(5), 150.0, 20.0)
  wait(3s)
  expect footing(tab) == before and tab.texts(css(".play")) == ["Play"]
  tab.pointer_up()
  expect operators_on(tab, 5) == ["+", "neg"]
  expect tab.texts(css("#comparison h2")) == ["First difference: step 4"]
}

test "Play stays paused when a lifted operator is put back" {
  set_time_limit(120s)
  tab = open_tab("/")
  tab.click("Play")
  tab.press_in("Move power", "space")
  tab.press("escape")
  wait(5s)
  expect tab.is_visible("Step 1 of 26") and tab.texts(css(".play")) == ["Play"]
  expect lit(tab) == "Maths"
}

test "however an operator is picked up, nothing moves until it has landed where it's let go" {
  set_time_limit(240s)
  tab = open_page(screen: :phone)
  play_and_scroll_to_table(tab, :phone)
  grip = each(Grip.all)

  // The next step falls due between the press and the lift.
  wait(1900ms)
  before = footing(tab)
  match grip {
    :mouse => {
      tab.hover(chip("+"))
      tab.pointer_down()
      wait(1s)
      tab.point_at(rung(3), 150.0, 20.0)
    }
    :finger => {
      tab.finger_down(chip("+"), 4.0, 10.0)
      wait(1s)
      tab.finger_move(rung(3), 150.0, 20.0)
    }
    :tap => tab.tap("Move plus")
    :keys => {
      tab.press_in("Move plus", "space")
      tab.press("up")
    }
  }

  for key in ["p", "right"] {
    wait(3s)
    expect footing(tab) == before and tab.texts(css(".play")) == ["Play"]
    tab.press(key)
  }

  expect footing(tab) == before
  match grip {
    :mouse => tab.pointer_up()
    :finger => tab.finger_up()
    :tap => tab.tap(rung(3))
    :keys => tab.press("space")
  }

  expect operators_on(tab, 3) == ["+"]
  tab.press("p")
  expect tab.texts(css(".play")) == ["Pause"]
}

test "a press on an operator that doesn't pick it up lets Play go on" {
  set_time_limit(120s)
  tab = open_page(screen: :laptop)
  play_and_scroll_to_table(tab, :laptop)
  tab.click(chip("+"))
  wait(2500ms)
  expect tab.is_visible("Step 2 of 26") and tab.is_visible("Pause")
}

// Three operators fill a line, so a level can gain or lose one as an operator passes through it.
test "an operator lands on the level that it's taken to, however full the one that it leaves" {
  set_time_limit(240s)
  tab = open_tab("/")
  for levels in ["2224465", "2244465", "2444465", "4444465", "4444445", "4444444"] {
    for level in [3, 5] {
      tab.visit("/?expression=1&table={levels}lllllll")
      tab.hover(chip("^"))
      tab.pointer_down()
      for passed in [4, level] {
        tab.point_at(rung(passed), 150.0, 20.0)
        wait(300ms)
      }

      tab.pointer_up()
      expect operators_on(tab, level).has("^")
    }
  }
}
