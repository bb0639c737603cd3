// Steps that the page's tests share.
import test_tabs { BrowserTab, TestColor, becomes_true, css, open_blank_tab }
import ./camera { Camera, frame_of }
import ./hex { Cell }
import ./level { Level }
import ./levels
import ./point { Point, center_of }
import ./sound { Speaker }

// Every frame has to be drawn, so the tests use a small window and a low rate.
pub fn open_game(address: Str = "/", browser: Str = "tab", zone: Str = "UTC") -> BrowserTab {
  tab = open_blank_tab(browser: browser)
  tab.resize(900, 560)
  tab.set_frame_rate(10)
  tab.set_time_zone(zone)
  tab.visit(address)
  tab
}

pub fn open_phone(width: Int, height: Int, address: Str = "/") -> BrowserTab {
  tab = open_blank_tab()
  tab.add_touch_screen()
  tab.resize(width, height)
  tab.set_frame_rate(10)
  tab.visit(address)
  tab
}

// The heading, once its branch has grown.
pub fn heading(tab: BrowserTab) -> Text {
  expect becomes_true(2s, () => tab.count(css("#branch")) == 1)
  tab.texts(css(".heading h2")).join("")
}

// Opens a link to a wild branch, and waits for that to grow.
pub fn open_wild(ending: Str) -> BrowserTab {
  tab = open_game(address: "/#{ending}")
  _ = heading(tab)
  tab
}

// Follows a link in a tab that's already open, and waits for its branch to grow.
pub fn visit_wild(tab: BrowserTab, ending: Str) {
  tab.visit("/#{ending}")
  _ = heading(tab)
}

// Where a place in a level's picture is on the canvas.
pub fn pixel_of(tab: BrowserTab, level: Level, place: Point) -> Point {
  box = tab.bounding_box(css("#branch"))
  Camera(frame_of(level), Point { x: box.width, y: box.height }).to_canvas(place)
}

pub fn color_of(tab: BrowserTab, level: Level, cell: Cell) -> TestColor {
  color_at(tab, level, center_of(cell))
}

pub fn color_at(tab: BrowserTab, level: Level, place: Point) -> TestColor {
  pixel = pixel_of(tab, level, place)
  tab.color_at(css("#branch"), pixel.x, pixel.y)
}

// Whether each of the level's leaves is drawn where it grew.
pub fn has_leaves_of(tab: BrowserTab, level: Level) -> Bool {
  level.leaves.all(leaf => color_of(tab, level, leaf.spine[1]).a == 255)
}

pub fn notice(tab: BrowserTab) -> Text { tab.texts(css(".notice [role=status]")).join("") }

pub fn is_refusal(tab: BrowserTab) -> Bool { tab.count(css(".notice.refused")) == 1 }

// The notice, once the scouts have found a hint.
pub fn hint(tab: BrowserTab) -> Text {
  expect becomes_true(30s, () => notice(tab).starts_with("Hint"))
  notice(tab)
}

// What the panel says about each of the four things that it counts.
pub data Figures { ants: Text, silk: Text, chamber: Text, hauls: Text }

fn figures_in(tab: BrowserTab, selector: Str) -> Figures {
  [ants, silk, chamber, hauls] = tab.texts(css(selector)) else panic("there aren't four figures")
  Figures { ants, silk, chamber, hauls }
}

pub fn figures(tab: BrowserTab) -> Figures { figures_in(tab, ".supplies b") }

// The small words beside each figure, such as "par 3".
pub fn captions(tab: BrowserTab) -> Figures { figures_in(tab, ".supplies small") }

// All that the page says about the game.
pub data Showing { figures: Figures, notice: Text, leaves: Text, can_undo: Bool }

pub fn position(tab: BrowserTab) -> Showing {
  Showing {
    figures: figures(tab),
    notice: notice(tab),
    leaves: tab.name_of(css("#branch")),
    can_undo: not tab.is_disabled("Undo"),
  }
}

pub fn is_at_start(tab: BrowserTab) -> Bool {
  tab.is_disabled("Restart") and tab.is_disabled("Undo")
}

// Presses each of the keys, which are separated by spaces.
pub fn press_all(tab: BrowserTab, keys: Str) {
  for key in keys.split(' ') { tab.press(key) }
}

// Presses the keys, and gives the figure for hauls after each.
pub fn hauls_after(tab: BrowserTab, keys: Str) -> List<Text> {
  keys.split(' ').list().map(key => {
    tab.press(key)
    figures(tab).hauls
  })
}

pub fn point_to(tab: BrowserTab, level: Level, place: Point) {
  pixel = pixel_of(tab, level, place)
  tab.point_at(css("#branch"), pixel.x, pixel.y)
}

pub fn drag(tab: BrowserTab, level: Level, from: Cell, to: Cell) {
  point_to(tab, level, center_of(from))
  tab.pointer_down()
  point_to(tab, level, center_of(to))
  tab.pointer_up()
}

pub fn click_at(tab: BrowserTab, level: Level, place: Point) {
  point_to(tab, level, place)
  tab.pointer_down()
  tab.pointer_up()
}

pub fn choose_level(tab: BrowserTab, level: Level) {
  number = levels.all.find(level) else panic("{level.name} isn't one of the 15")
  tab.click("Branches")
  tab.click(css(".listed li:nth-child({number + 1}) button"))
}

pub fn open_level(level: Level) -> BrowserTab {
  tab = open_game()
  choose_level(tab, level)
  tab
}

// Opens a wild branch by the form in Branches.
pub fn type_name(tab: BrowserTab, size: Str, number: Str) {
  tab.click("Branches")
  tab.type("Size", size)
  tab.type("Number", number)
  tab.click("Open")
}

// The stars and the small words on First Seam's tile in the open list.
pub fn first_tile(tab: BrowserTab) -> (Text, Text) {
  tile = ".listed li:first-child"
  (tab.name_of(css("{tile} .stars")), tab.texts(css("{tile} small")).join(""))
}

// The branches that the open list marks as in progress.
pub fn tiles_in_progress(tab: BrowserTab) -> List<Text> {
  tab.texts(css(".tile:has(.in-progress) b"))
}

// Opens the list for a look at which are in progress, and closes it again.
pub fn look_up_progress(tab: BrowserTab) -> List<Text> {
  tab.click("Branches")
  names = tiles_in_progress(tab)
  tab.click("Close")
  names
}

// A speaker that plays nothing, for the tests that count its notes.
pub data Silence {}

pub Silence is Speaker {
  fn pluck(self, _frequency: F64, _delay: F64, _ring: F64) {}
}
