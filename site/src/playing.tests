// Steps that the page tests share. `hands` has those of the mouse and the fingers.
import test_tabs { BrowserTab, becomes_true, css, open_blank_tab, open_tab, wait }
import ./flick { Flick }
import ./gallery { Gallery }
import ./geometry { Pose, Vector }
import ./round { Round }
import ./tour { foyer, river_room, tour }

// Every frame of a slide has to run, so a test is much quicker with few of them.
fn thin_out_frames(tab: BrowserTab) { tab.set_frame_rate(10) }

// Opens a tab, and leaves the sound as that browser has it.
pub fn visit_game(browser: Str = "tab") -> BrowserTab {
  tab = open_tab("/", browser: browser)
  thin_out_frames(tab)
  tab
}

// Sound needs a real browser, which is slow, so most tests play without it.
pub fn open_game(browser: Str = "tab") -> BrowserTab {
  tab = visit_game(browser: browser)
  tab.click("Turn the sound off")
  tab
}

pub fn open_touch_screen() -> BrowserTab {
  tab = open_blank_tab()
  tab.add_touch_screen()
  tab.visit("/")
  thin_out_frames(tab)
  tab
}

pub fn reload(tab: BrowserTab) {
  tab.reload()
  thin_out_frames(tab)
}

// Players' browsers have these keys already, so they're written out, and not taken from `saved`.
pub const records_key = "hide-the-zebra.records"
pub const round_key = "hide-the-zebra.round"

pub fn saved_records(tab: BrowserTab) -> Text? { tab.stored(:local, records_key) }

pub fn reload_with(tab: BrowserTab, key: Str, text: Str) {
  tab.store(:local, key, text)
  reload(tab)
}

pub const every_title: List<Text> = tour.map(gallery => gallery.title) + ["Today's Exhibition"]

pub fn perfect_flicks(gallery: Gallery) -> List<Flick> { gallery.puzzle().perfect_flicks }

// Returns a gallery's first few perfect flicks, each with its spin out by so many degrees.
pub fn flicks_with_errors(gallery: Gallery, errors: [Int]) -> List<Flick> {
  perfect = perfect_flicks(gallery)
  List.filled_by(errors.size, turn => perfect[turn].spun_by(errors[turn]))
}

// In The River Room, these leave Zuri 100% hidden, Ziggy 54% and Zola 40%.
pub const river_flicks = [
  Flick { direction: 139, strength: 593, spin: -179 },
  Flick { direction: -300, strength: 600 },
  Flick { direction: 300, strength: 500 },
]

pub fn line_up(tab: BrowserTab, flick: Flick) {
  tab.type("Direction", "{flick.direction}")
  tab.type("Strength", "{flick.strength}")
  tab.type("Spin", "{flick.spin}")
}

pub fn make(tab: BrowserTab, flick: Flick) {
  line_up(tab, flick)
  tab.click("Flick")
  wait(2200ms)
}

// Sends the next zebra into the others, so that the captions grow long with nudges.
pub fn crowd_in(tab: BrowserTab) {
  for key in ["shift+up", "shift+up", "f"] { tab.press(key) }
  wait(2s)
}

pub fn skip_to_result(tab: BrowserTab) { tab.click("Skip to the result") }

// These are selectors.
pub fn tile_of(zebra: Int) -> Text { ".tile:has([href='#coat-{zebra}'])" }
pub fn ghost_of(zebra: Int) -> Text { ".ghost-tile:has([href='#coat-{zebra}'])" }

pub fn readings(tab: BrowserTab) -> List<Text> { tab.texts(css(".reading")) }
pub fn roster(tab: BrowserTab) -> List<Text> { tab.texts(css(".roster .state")) }

pub fn placement(tab: BrowserTab, selector: Str) -> Text {
  tab.attribute(css(selector), "transform") else panic("it has no transform")
}

// Returns the placement of each zebra that's on the floor.
pub fn tiles(tab: BrowserTab) -> List<Text> {
  List.filled_by(tab.count(css(".tile")), zebra => placement(tab, tile_of(zebra)))
}

pub fn pose_of(tab: BrowserTab, selector: Str) -> Pose {
  [x, y, degrees] = numbers_in(placement(tab, selector)) else panic("it isn't placed")
  Pose { position: Vector { x, y }, angle: degrees.to_radians() }
}

// Makes such flicks in The Foyer, where a first visit begins.
pub fn play_with_errors(tab: BrowserTab, errors: [Int]) {
  for flick in flicks_with_errors(foyer, errors) { make(tab, flick) }
}

pub fn inspections(tab: BrowserTab) -> List<Text> { tab.texts(css(".report li")) }
pub fn title(tab: BrowserTab) -> Text { tab.texts(css("hgroup h2"))[0] }
pub fn caption(tab: BrowserTab) -> Text { tab.texts(css(".caption"))[0] }

// Returns the line at the foot of each gallery's card, while those are shown.
pub fn cards(tab: BrowserTab) -> List<Text> { tab.texts(css(".best small")) }

pub fn enter(tab: BrowserTab, title: Str) {
  tab.click("Galleries")
  tab.click(css(".picker strong", text: title))
}

// Makes these flicks in a gallery, and returns the round that the rules give for them.
pub fn play_in(tab: BrowserTab, gallery: Gallery, flicks: [Flick]) -> Round {
  enter(tab, gallery.title)
  var round = Round(gallery.puzzle())
  for flick in flicks {
    make(tab, flick)
    _ = round.flick(flick)
  }

  round
}

pub const zolas_flick: List<Text> = ["30.0° right", "50.0%", "none"]

// Makes all but the last of The River Room's flicks, and lines that one up.
pub fn line_up_zola(tab: BrowserTab) {
  _ = play_in(tab, river_room, river_flicks[..2])
  line_up(tab, river_flicks[2])
}

pub fn flick_zola(tab: BrowserTab) {
  tab.press("f")
  expect becomes_true(3s, () => roster(tab) == ["100%", "54%", "40%"])
}

pub fn numbers_in(text: Str) -> List<F64> {
  text
    .replace("(", " ")
    .replace(")", " ")
    .replace("M", " ")
    .words()
    .list()
    .filter_map(word => word.to_float())
}

pub fn points_in(path: Str) -> List<Vector> {
  numbers = numbers_in(path)
  List.filled_by(numbers.size / 2, i => Vector { x: numbers[2 * i], y: numbers[2 * i + 1] })
}
