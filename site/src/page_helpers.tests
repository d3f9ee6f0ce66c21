// What the tests of the page share.
import test_tabs { BrowserTab, css, open_blank_tab, wait }
import ./lesson { Mode }

// Most tests of sight try each `usual` window. A `tightest` one is the smallest of one of the
// layouts in windows.css.
pub type WindowKind = usual | tightest | other

pub table Screen      | width: Int | height: Int | kind: WindowKind {
  laptop              | 1366       | 650         | :usual
  desktop             | 1280       | 800         | :usual
  phone               | 390        | 800         | :usual
  least_short_upright | 375        | 553         | :tightest
  least_upright       | 375        | 656         | :tightest
  least_sideways      | 667        | 375         | :tightest
  least_roomy         | 641        | 576         | :tightest
  least_two_column    | 993        | 375         | :tightest
  shorter_phone       | 390        | 664         | :other
  sideways_phone      | 844        | 390         | :other
}

pub const usual_screens = Screen.all.filter(screen => screen.kind is :usual)
pub const tightest_screens = Screen.all.filter(screen => screen.kind is :tightest)

// With no expression, the page keeps the one that it starts with.
pub fn open_page(
  expression: Str? = none,
  mode: Mode = :watch,
  screen: Screen = :desktop,
  has_touch: Bool = false,
) -> BrowserTab {
  tab = open_blank_tab()
  if has_touch { tab.add_touch_screen() }
  tab.visit("/")
  tab.resize(screen.width, screen.height)
  if mode is :practise { tab.click("Practise") }
  if expression is some(text) { enter(tab, text) }
  tab
}

// Replaces the expression all at once, since typing a long one would parse it at every key.
pub fn enter(tab: BrowserTab, expression: Str) {
  tab.type("Expression", "")
  tab.paste("Expression", expression)
}

// Presses each of these buttons in turn, as in "Practise, Plant, Back".
pub fn click_each(tab: BrowserTab, labels: Str) {
  for label in labels.split(',') { tab.click(label.trim()) }
}

pub fn text_of(tab: BrowserTab, selector: Str) -> Text { tab.texts(css(selector)).join(" | ") }

pub fn copy_from(tab: BrowserTab) -> Text {
  tab.set_clipboard("")
  tab.click("Copy the steps")
  tab.copied() else panic("the clipboard was set")
}

pub fn scroll_page(tab: BrowserTab, distance: F64) { tab.scroll_by(css("h1"), 0.0, distance) }

// These distances are further than the page can scroll.
pub const to_top = -9000.0
pub const to_bottom = 9000.0

// The ready-made table that's lit, or "" if there's none.
pub fn lit(tab: BrowserTab) -> Text { text_of(tab, ".presets [aria-pressed=true]") }

// These two are targets in the table of priorities.
pub fn chip(symbol: Str) -> Text { css(".rung b", text: symbol) }

pub fn rung(level: Int) -> Text { css("[aria-label='Level {level}']") }

pub fn operators_on(tab: BrowserTab, level: Int) -> List<Text> {
  tab.texts(css("[aria-label='Level {level}'] b"))
}

// The wait lets the operator slide into place, so that another drag can follow.
pub fn drag_to(tab: BrowserTab, symbol: Str, level: Int) {
  tab.drag(chip(symbol), rung(level))
  wait(1s)
}
