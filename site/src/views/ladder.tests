import test_tabs { BrowserTab, css, open_tab, wait }

with test_tabs

test "regrouping a level jumps to the first step that differs, and can be switched back" {
  set_time_limit(120s)
  tab = open_tab("/")
  tab.type("Expression", "1 + 2 ^ 3 ^ 2")
  tab.click("Last step")
  tab.click("Level 6 groups right")
  expect tab.is_visible("Step 6 of 11") and tab.is_visible("First step that differs")
  expect tab.texts(css("#comparison p")) == ["Before: Push ^", "Now: Pop ^ and join two trees"]
  expect tab.texts(css("#comparison dd"))
    == ["(1 + (2 ^ (3 ^ 2)))", "1 2 3 2 ^ ^ +", "513", "(1 + ((2 ^ 3) ^ 2))", "1 2 3 ^ 2 ^ +", "65"]

  tab.click("Next")
  expect not tab.is_visible("First step that differs")
  tab.click("Switch back")
  expect tab.is_visible("Step 6 of 11") and tab.is_visible("Level 6 groups right")
}

test "an operator can be dragged to another level" {
  set_time_limit(120s)
  tab = open_tab("/")
  tab.type("Expression", "1 + 2 * 3")
  tab.drag(css(".rung b", text: "+"), css("[aria-label='Level 7']"))
  expect tab.is_visible("Step 4 of 8") and tab.texts(css(".weighed")) == ["+", "*"]
  expect tab.has_text(css(".narration p"), "+ on level 7 binds tighter than * on level 4.")
}

test "an operator can be moved by the keys, which don't step meanwhile" {
  set_time_limit(120s)
  tab = open_tab("/")
  tab.type("Expression", "-2 ^ 2")
  tab.press_in(css("[aria-label='Level 6'] button"), "space")
  tab.press("right")
  expect tab.is_visible("Step 0 of 7")
  tab.press("escape")
  expect tab.count(css("#comparison")) == 0

  tab.press_in(css("[aria-label='Level 6'] button"), "space")
  tab.press("down")
  tab.press("space")
  expect tab.texts(css("[aria-label='Level 5'] b")) == ["^", "neg"]
  expect tab.is_visible("Step 3 of 7")
}

test "a change that makes no difference says so, and pauses where it was" {
  set_time_limit(120s)
  tab = open_tab("/")
  tab.type("Expression", "(1 + 2) * 3")
  tab.click("Maths")
  expect tab.count(css("#comparison")) == 0
  tab.click("Play")
  tab.click("Right to left")
  wait(3s)
  expect tab.is_visible("No difference") and tab.is_visible("Step 1 of 10")
  tab.type("Expression", "1")
  expect tab.count(css("#comparison")) == 0
}

test "an operator keeps its grouping on an empty level, and takes that of a level in use" {
  set_time_limit(120s)
  tab = open_tab("/")
  tab.drag(css(".rung b", text: "^"), css("[aria-label='Level 7']"))
  expect tab.is_visible("Level 7 groups right") and tab.is_visible("No difference")
  wait(1s)
  tab.drag(css(".rung b", text: "^"), css("[aria-label='Level 2']"))
  expect tab.texts(css("[aria-label='Level 2'] b")) == ["+", "-", "^"]
  expect tab.is_visible("Level 2 groups left")
}

test "a step that the table decided offers the opposite rule" {
  set_time_limit(120s)
  tab = open_tab("/")
  tab.type("Expression", "8 - 3 - 2 * 2")
  tab.type("Step", "4")
  tab.click("What if they grouped right?")
  expect tab.is_visible("Level 2 groups right") and tab.texts(css(".narration h2")) == ["Push -"]
  tab.click("Next")
  expect tab.count(css(".what-if")) == 0
  tab.click("Next")
  tab.click("What if their levels swapped?")
  expect tab.is_visible("Step 6 of 11")
  tab.click("Last step")
  expect tab.texts(css("#outcome dd")) == ["((8 - (3 - 2)) * 2)", "8 3 2 - - 2 *", "14"]
}

test "levels swap with their groupings, and a second press swaps them back" {
  set_time_limit(120s)
  tab = open_tab("/")
  tab.type("Expression", "8 / 4 / 2 ^ 2")
  tab.type("Step", "7")
  tab.click("What if their levels swapped?")
  expect rungs(tab) == "6 * / % left 5 neg left 4 ^ right 2 + - left"
  expect tab.texts(css("#comparison h2")) == ["First difference: step 7"]
  tab.click("Last step")
  expect tab.texts(css("#outcome dd")) == ["(((8 / 4) / 2) ^ 2)", "8 4 / 2 / 2 ^", "1"]

  tab.type("Step", "7")
  tab.click("What if their levels swapped?")
  expect tab.texts(css(".presets [aria-pressed=true]")) == ["Maths"]
}

test "operators that tie swap together" {
  set_time_limit(120s)
  tab = open_tab("/")
  tab.type("Expression", "1 - 2 + 3 * 4")
  tab.type("Step", "7")
  tab.click("What if their levels swapped?")
  expect rungs(tab) == "6 ^ right 5 neg left 4 + - left 2 * / % left"
  expect tab.texts(css("#comparison h2")) == ["First difference: step 7"]
  tab.click("Last step")
  expect tab.texts(css("#outcome dd")) == ["(((1 - 2) + 3) * 4)", "1 2 - 3 + 4 *", "8"]
}

fn rungs(tab: BrowserTab) -> Text {
  tab.texts(css(".rung:not(.vacant) :is(.level, b, .grouping)")).join(" ")
}

test "a reload keeps a table that was changed while the expression was too long" {
  set_time_limit(120s)
  tab = open_tab("/?expression=7")
  tab.paste("Expression", "1".repeat(301))
  tab.click("Level 2 groups left")
  wait(1s)
  tab.reload()
  expect tab.is_visible("Level 2 groups right") and tab.value("Expression") == "7"
}

test "a table that's replaced while the field is empty can be switched back" {
  set_time_limit(120s)
  tab = open_tab("/?expression=&table=1234567rrrrrrr")
  tab.click("Maths")
  tab.click("Switch back")
  expect tab.is_visible("Level 1 groups right")
}

test "whatever is in the field, each edit to the table can be undone and outlasts a reload" {
  set_time_limit(120s)
  tab = open_tab("/?expression=")
  tab.paste("Expression", each(" ", "1 + 2 * 3", "1 + $", "1".repeat(301)))
  shown = css(".rung :is(.level, b, .grouping)")
  before = tab.texts(shown)
  match each("choose", "regroup", "drag") {
    "choose" => tab.click("Right to left")
    "regroup" => tab.click("Level 2 groups left")
    else => tab.drag(css(".rung b", text: "+"), css("[aria-label='Level 7']"))
  }

  wait(1s)
  after = tab.texts(shown)
  tab.click("Switch back")
  expect tab.texts(shown) == before and before != after
  tab.click("Switch back")
  wait(1s)
  tab.reload()
  expect tab.texts(shown) == after
}

fn drag_to(tab: BrowserTab, symbol: Str, level: Int) {
  tab.drag(css(".rung b", text: symbol), css("[aria-label='Level {level}']"))
  wait(1s)
}

fn lit(tab: BrowserTab) -> Text { tab.texts(css(".presets [aria-pressed=true]")).join(", ") }

test "a ready-made table is lit however the student came to it" {
  set_time_limit(120s)
  tab = open_tab("/")
  drag_to(tab, "^", 7)
  expect lit(tab) == ""
  drag_to(tab, "^", 6)
  expect lit(tab) == "Maths"
  tab.reload()
  expect lit(tab) == "Maths"
  tab.click("Level 6 groups right")
  expect lit(tab) == ""

  tab.click("Left to right")
  drag_to(tab, "neg", 4)
  tab.click("Level 4 groups left")
  expect lit(tab) == "Right to left"
}

test "pressing the lit table leaves Play, the verdict and Switch back as they were" {
  set_time_limit(120s)
  tab = open_tab("/")
  drag_to(tab, "+", 7)
  drag_to(tab, "^", 1)
  drag_to(tab, "^", 6)
  drag_to(tab, "+", 2)
  tab.click("Play")
  tab.click("Maths")
  expect tab.texts(css("#comparison h2")) == ["First difference: step 4"]
  expect tab.is_visible("Pause")
  tab.click("Switch back")
  expect tab.texts(css("[aria-label='Level 7'] b")) == ["+"]
}

// Presses Play, and then scrolls back to the table.
fn playing(width: Int, height: Int) -> BrowserTab {
  tab = open_tab("/")
  tab.resize(width, height)
  tab.click("Play")
  tab.scroll_by(css("h1"), 0.0, if width > 1000 { -9000.0 } else { 9000.0 })
  tab
}

// What mustn't change while an operator is held: the step, and where the table is in the window.
fn footing(tab: BrowserTab) -> (List<Text>, F64) {
  (tab.texts(css(".count")), tab.bounding_box(css(".rungs")).y)
}

test "an operator that's dragged during Play lands where it's let go" {
  set_time_limit(120s)
  (width, height) = each((390, 800), (1366, 650))
  tab = playing(width, height)
  before = footing(tab)
  tab.hover(css(".rung b", text: "+"))
  tab.pointer_down()
  tab.point_at(css("[aria-label='Level 5']"), 150.0, 20.0)
  wait(3s)
  expect footing(tab) == before and tab.texts(css(".play")) == ["Play"]
  tab.pointer_up()
  expect tab.texts(css("[aria-label='Level 5'] b")) == ["+", "neg"]
  expect tab.texts(css("#comparison h2")) == ["First difference: step 4"]
}

test "Play stays paused when a lifted operator is put back" {
  set_time_limit(120s)
  tab = open_tab("/")
  tab.click("Play")
  tab.press_in("Move power", "space")
  tab.press("escape")
  wait(5s)
  expect tab.is_visible("Step 1 of 26") and tab.texts(css(".play")) == ["Play"]
  expect lit(tab) == "Maths"
}

type Grip = mouse | finger | tap | keys

test "however an operator is picked up, nothing moves until it has landed where it's let go" {
  set_time_limit(240s)
  tab = playing(390, 800)
  grip = each(Grip.all)
  (chip, rung) = (css(".rung b", text: "+"), css("[aria-label='Level 3']"))

  // The next step falls due between the press and the lift.
  wait(1900ms)
  before = footing(tab)
  match grip {
    :mouse => {
      tab.hover(chip)
      tab.pointer_down()
      wait(1s)
      tab.point_at(rung, 150.0, 20.0)
    }
    :finger => {
      tab.finger_down(chip, 4.0, 10.0)
      wait(1s)
      tab.finger_move(rung, 150.0, 20.0)
    }
    :tap => tab.tap("Move plus")
    :keys => {
      tab.press_in("Move plus", "space")
      tab.press("up")
    }
  }

  for key in ["p", "right"] {
    wait(3s)
    expect footing(tab) == before and tab.texts(css(".play")) == ["Play"]
    tab.press(key)
  }

  expect footing(tab) == before
  match grip {
    :mouse => tab.pointer_up()
    :finger => tab.finger_up()
    :tap => tab.tap(rung)
    :keys => tab.press("space")
  }

  expect tab.texts(css("[aria-label='Level 3'] b")) == ["+"]
  tab.press("p")
  expect tab.texts(css(".play")) == ["Pause"]
}

test "a press on an operator that doesn't pick it up lets Play go on" {
  set_time_limit(120s)
  tab = playing(1366, 650)
  tab.click(css(".rung b", text: "+"))
  wait(2500ms)
  expect tab.is_visible("Step 2 of 26") and tab.is_visible("Pause")
}

// Three operators fill a line, so a level can gain or lose one as an operator passes through it.
test "an operator lands on the level that it's taken to, however full the one that it leaves" {
  set_time_limit(240s)
  tab = open_tab("/")
  for levels in ["2224465", "2244465", "2444465", "4444465", "4444445", "4444444"] {
    for level in [3, 5] {
      tab.visit("/?expression=1&table={levels}lllllll")
      tab.hover(css(".rung b", text: "^"))
      tab.pointer_down()
      for passed in [4, level] {
        tab.point_at(css("[aria-label='Level {passed}']"), 150.0, 20.0)
        wait(300ms)
      }

      tab.pointer_up()
      expect tab.texts(css("[aria-label='Level {level}'] b")).has("^")
    }
  }
}
