// The odds and expected figures here came from a separate program, which added up all 8,192 paths.
import test_tabs { BrowserTab, css, open_tab, wait }
import ../playing { bolted_zigzag, landed, numbers_in, release_and_skip, repeat }

with test_tabs, Lettering = FakeLettering {}

// These boards are lopsided and aimed off the middle, so that a mirrored or shifted figure shows.
const misfits_aimed_2_right = "/?board=1557-55417_AABABABABABAA_2"
const ripsaw_aimed_1_left = "/?board=1338-7155_AAB_-1"

// How far down the canvas each line of figures is.
const chute_y = 20.0
const landed_y = 620.0
const expected_y = 636.0
const signs_y = 661.5

fn pegs_y(row: Int) -> F64 { 81.0 + 31.0 * F64(row) }

type FakeLettering { on_show: List<Label> = [] }

FakeLettering is Lettering {
  fn wipe(edit self, _pen: Pen, _space: Layout) { @on_show.clear() }

  fn write(edit self, _pen: Pen, label: Label) { @on_show.push(label) }
}

fn open_painted(address: Str) -> BrowserTab {
  tab = open_tab(address)
  wait(50ms)
  tab
}

// Reads a line of labels from the left. The first has to be in column `from`, and the rest `step`
// columns apart.
fn read_line(tab: BrowserTab, y: F64, from: Int = 0, step: Int = 2) -> List<Text> {
  width = tab.bounding_box(css("canvas")).width
  line = Lettering.on_show.filter(shown => (shown.center.y - y).abs() < 0.5)
  var texts = List<Text>()
  for at, shown in line.sorted_by(shown => shown.center.x.to_int_clamped(0, 9999)) {
    expect (33.0 * (shown.center.x / width - 0.5) - F64(from + at * step)).abs() < 0.01
    texts.push(shown.text)
  }

  texts
}

fn pegs_shown(tab: BrowserTab, aim: Int = 0) -> List<Text> {
  List.filled_by(13, row => read_line(tab, pegs_y(row), from: aim - row).join(" "))
}

fn expected_shown(tab: BrowserTab, aim: Int = 0) -> Text {
  read_line(tab, expected_y, from: aim - 13).join(" ")
}

fn landed_shown(tab: BrowserTab, aim: Int = 0) -> List<Int> {
  read_line(tab, landed_y, from: aim - 13).map(text => text.to_int() else panic("that's no count"))
}

fn signs_shown(tab: BrowserTab, aim: Int = 0) -> List<Text> {
  read_line(tab, signs_y, from: aim - 7, step: 14)
}

test "each peg in reach is lettered with its own odds" {
  tab = open_painted(misfits_aimed_2_right)
  expect pegs_shown(tab, aim: 2) == [
    "5",
    "5 7",
    "5 4 7",
    "7 5 7 5",
    "1 5 4 7 5",
    "5 7 5 7 5 7",
    "5 1 5 4 7 5 1",
    "7 5 7 5 7 5 7 5",
    "7 5 1 5 4 7 5 1 5",
    "5 7 5 7 5 7 5 7 5 7",
    "4 7 5 1 5 4 7 5 1 5 4",
    "7 5 7 5 7 5 7 5 7 5 7 5",
    "5 1 5 1 5 1 5 1 5 1 5 1 5",
  ]
  tab.click("Swap panel 2, now A")
  expect pegs_shown(tab, aim: 2)[..3] == ["5", "5 1", "5 4 7"]
  tab.click("Aim left")
  expect pegs_shown(tab, aim: 1)[..3] == ["5", "5 4", "7 5 1"]
}

test "before a drop, the tray is lettered with the forecast" {
  tab = open_painted(misfits_aimed_2_right)
  expect expected_shown(tab, aim: 2)
    == "0.0 0.6 2.7 33.6 22.6 90.9 40.2 129.3 56.9 110.9 9.2 3.0 0.1 0.0"
  expect signs_shown(tab, aim: 2) == ["LOSE  38.1%", "WIN  61.9%"]
  expect read_line(tab, chute_y, from: 2) == ["500"]

  // There's nothing else but the pegs.
  expect Lettering.on_show.size == 14 + 2 + 1 + 91
}

test "in a challenge, the tray has no forecast until the last ball has landed" {
  set_time_limit(60s)
  tab = open_painted(bolted_zigzag)
  expect signs_shown(tab) == ["LOSE", "WIN"] and Lettering.on_show.size == 2 + 1 + 91
  tab.set_frame_rate(10)
  tab.click("Release 500 balls")
  wait(300ms)
  expect expected_shown(tab) == ""
  tab.click("Skip")
  wait(200ms)
  expect read_line(tab, expected_y, from: -13).size == 14
}

test "on a phone, the forecast is rounded to whole balls" {
  tab = open_painted(ripsaw_aimed_1_left)
  tab.resize(390, 800)
  wait(50ms)

  // The pockets take turns on two lines.
  expect read_line(tab, 639.0, from: -14, step: 4).join(" ") == "0 3 29 61 37 2 0"
  expect read_line(tab, 649.0, from: -12, step: 4).join(" ") == "1 46 163 144 13 0 0"
}

// A digit of bold Arial is 0.56 of its size wide, and 0.72 high.
fn are_apart(one: Label, other: Label) -> Bool {
  half_widths = 0.28 * (one.size * F64(one.text.size) + other.size * F64(other.text.size))
  (one.center.x - other.center.x).abs() >= half_widths + 4.0
    or (one.center.y - other.center.y).abs() >= 0.36 * (one.size + other.size) + 1.0
}

test "the figures under the pockets are big enough to read, and don't run together" {
  set_time_limit(120s)
  tab = open_painted("/?board=17-71_A_0")
  release_and_skip(tab)
  for width in [320, 390, 480, 482, 600] {
    tab.resize(width, 800)
    wait(50ms)
    figures = Lettering.on_show.filter(shown => shown.center.y > 607.0)
    expect figures.size == 14 + 14 + 2
    expect figures.all(figure => figure.size >= if width <= 480 { 12.0 } else { 11.0 })
    for at, figure in figures { expect figures[..at].all(other => are_apart(figure, other)) }
  }
}

test "a drop's counts stand beside the forecast" {
  set_time_limit(120s)
  tab = open_painted(ripsaw_aimed_1_left)
  tab.click("Exact spread")
  forecast = [0.1, 1.4, 3.2, 45.9, 29.4, 162.9, 60.9, 144.3, 36.6, 12.7, 2.5, 0.2, 0.0, 0.0]
  var earlier = List<Int>()
  for _ in 0..2 {
    release_and_skip(tab)
    counts = landed_shown(tab, aim: -1)
    (lost, won) = (counts[..7].sum(), counts[7..].sum())
    expect lost + won == 500 and landed(tab) == (lost, won)
    expect counts == tab.texts(css("tbody tr")).map(line => numbers_in(line)[1])
    expect signs_shown(tab, aim: -1) == ["LOSE  {lost}", "WIN  {won}"]
    expect read_line(tab, chute_y, from: -1) == ["0"]
    expect expected_shown(tab, aim: -1) == forecast.map(balls => balls.to_fixed(1)).join(" ")
    for pocket, balls in forecast {
      expect (F64(counts[pocket]) - balls).abs() <= 4.0 * balls.sqrt() + 1.0
    }

    // Each drop has luck of its own.
    expect counts != earlier
    earlier = counts
  }
}

test "the counts keep up with the balls, and go with them" {
  // Each label of forty frames is sent to the fake.
  set_time_limit(180s)
  tab = open_painted("/")
  tab.set_frame_rate(10)
  tab.click("Release 500 balls")
  wait(4s)
  counts = landed_shown(tab)
  (lost, won) = landed(tab)
  expect 20 < lost + won < 50 and (counts[..7].sum(), counts[7..].sum()) == (lost, won)
  expect signs_shown(tab) == ["LOSE  {lost}", "WIN  {won}"]
  expect 220 < numbers_in(read_line(tab, chute_y)[0])[0] < 270

  repeat(tab, "BA")
  expect landed_shown(tab).is_empty() and read_line(tab, chute_y) == ["500"]
  expect signs_shown(tab) == ["LOSE  6.2%", "WIN  93.8%"]
}
