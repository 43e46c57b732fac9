// Steps and questions that the page tests share.
import test_tabs { BrowserTab, TestColor, css, open_tab, role, wait }
import ./panel { Kind }

pub const stingy_color = TestColor { r: 0xf7, g: 0x70, b: 0x8a, a: 255 }
pub const generous_color = TestColor { r: 0x56, g: 0xdd, b: 0xa3, a: 255 }
pub const expected_color = TestColor { r: 0xff, g: 0xd1, b: 0x66, a: 255 }

// The challenge that most tests play, which is Zigzag with rows 3, 7 and 13 bolted.
pub const bolted_zigzag = "/?challenge=17-71_xxBxxxAxxxxxB"

// The rack has the free rows' tabs first, and then the bolted ones, which say where they are.
pub fn order_shown(tab: BrowserTab) -> Text {
  var letters = tab.texts(css(".rack li .letter"))
  for at in 1..=13 - letters.size {
    label = tab.attribute(css(".rack :nth-child({at} of .bolted)"), "aria-label") else ""
    ["Panel", row, "bolted", "to", letter] =
      label.replace(",", "").words().list() else panic("{label}")
    letters.insert((row.to_int() else panic("{label}")) - 1, letter)
  }

  letters.join("")
}

pub fn repeat(tab: BrowserTab, pattern: Str) {
  tab.type("Pattern", pattern)
  tab.click("Repeat")
}

// How far a row is below the top of the rack, or of the canvas. The top row is 1.
pub fn middle_of(row: Int) -> F64 { 79.5 + 31.0 * F64(row - 1) }

// Drags a panel by its tab. Escape cancels that, just before it's let go.
pub fn drag_panel(tab: BrowserTab, from: Int, to: Int, is_canceled: Bool = false) {
  tab.point_at(css(".rack"), 45.0, middle_of(from))
  tab.pointer_down()
  for y in [middle_of(from) + 20.0, middle_of(to)] {
    tab.point_at(css(".rack"), 45.0, y)
    wait(300ms)
  }

  if is_canceled { tab.press("escape") }
  tab.pointer_up()
  wait(500ms)
}

// The canvas is 33 columns wide, and column 0 is in the middle.
pub fn color_in(tab: BrowserTab, column: Int, y: F64, nudge: F64 = 0.0) -> TestColor {
  width = tab.bounding_box(css("canvas")).width
  tab.color_at(css("canvas"), width / 2.0 + F64(column) * width / 33.0 + nudge, y)
}

// This looks to one side of the peg's digit.
pub fn peg_color(tab: BrowserTab, row: Int, column: Int) -> TestColor {
  color_in(tab, column, 81.0 + 31.0 * F64(row), nudge: -7.0)
}

pub fn release_and_skip(tab: BrowserTab) {
  tab.click("Release 500 balls")
  tab.click("Skip")
}

// How many balls the page says have lost, and how many have won.
pub fn landed(tab: BrowserTab) -> (Int, Int) {
  counts = numbers_in(tab.texts(css(".tally"))[1])
  (counts[0], counts[1])
}

// Drops on the board that's on show, and returns how many balls the page says have won.
pub fn drop_and_count(tab: BrowserTab) -> Int {
  release_and_skip(tab)
  landed(tab).1
}

// Drops on the board that the page starts with, and returns the line that's due, less its number.
pub fn drop_on_all_a(tab: BrowserTab) -> Text {
  "Zigzag AAAAAAAAAAAAA middle {drop_and_count(tab)} 57.8"
}

pub fn numbers_in(text: Str) -> List<Int> { text.words().list().filter_map(word => word.to_int()) }

// The pegs on the cards that this selects, as in "17-71".
pub fn teeth_in(tab: BrowserTab, card: Str) -> Text {
  Kind.all.map(kind => tab.texts(css("{card}.kind-{kind.name} .peg")).join("")).join("-")
}

// The pair, the stack and the chute that the page shows, as a link would spell them.
pub fn board_shown(tab: BrowserTab) -> Text {
  "{teeth_in(tab, ".panel-card")}_{order_shown(tab)}_{tab.value(css(".aim input"))}"
}

// Opens "Your drops", and reads each line of its first page, less the button.
pub fn drops_listed(tab: BrowserTab) -> List<Text> {
  tab.click(role(:tab, "Your drops"))
  tab.texts(css("tbody tr:has(.order)")).map(line => line.replace(" Restack", ""))
}

// Presses "Clear the list", and returns what it asks.
pub fn ask_to_clear(tab: BrowserTab) -> Text {
  tab.click(role(:tab, "Your drops"))
  tab.click("Clear the list")
  tab.texts(css("dialog h2")).join("")
}

pub fn clear_list(tab: BrowserTab) {
  _ = ask_to_clear(tab)
  tab.click("Clear")
}

pub fn says_unsaved(tab: BrowserTab) -> Bool { tab.screen().contains("couldn't be saved") }

pub fn starred(tab: BrowserTab) -> List<Text> {
  tab.texts(css("[role=tab]:has(.star)")).map(label => label.replace(" beaten", ""))
}

// How the challenge stands, in the words that stand out.
pub fn standing(tab: BrowserTab) -> Text { tab.texts(css(".standing p b")).join("") }

pub fn challenge_drops_listed(tab: BrowserTab) -> List<Text> { tab.texts(css(".standing li")) }

pub fn chance_shown(tab: BrowserTab) -> Text { tab.texts(css(".chance b")).join("") }

pub fn challenges_listed(tab: BrowserTab) -> List<Text> {
  tab.click(role(:tab, "Your challenges"))
  tab.texts(css("tbody tr:has(code)")).map(line => line.replace(" Reopen", ""))
}

// Closes these tabs, and opens the page with no link.
pub fn next_visit(tabs: [BrowserTab]) -> BrowserTab {
  for tab in tabs { tab.close() }
  open_tab("/")
}
