// Steps that the page tests share. Here a pair is always written as the page writes it, "TAP →
// TAPE".
import test_tabs { BrowserTab, css, open_tab, wait }
import ./music/melody
import ./music/note { Piece }
import ./old_pages { OldPages }
import ./rules/band { Band }
import ./rules/deal/deal
import ./rules/deal/rounds { call_count }
import ./rules/songbook
import ./rules/word { Pair, word }
import ./sound/speaker { Speaker }

// Keeps the piece that's playing, in place of making a sound.
pub data FakeSpeaker { playing: Piece? = none, is_muted: Bool = false }

pub FakeSpeaker is Speaker {
  fn play(edit self, piece: Piece) -> Speaker.play {
    @playing = piece
    :begun
  }

  fn hush(edit self) { @playing = none }

  fn set_muted(edit self, is_muted: Bool) { @is_muted = is_muted }
}

pub data NoOldPages {}

pub NoOldPages is OldPages {
  fn drop_all(self) {}
}

pub fn words_of(shown: Str) -> (Text, Text) {
  (first, some(second)) = shown.cut_text(" → ") else panic("a pair has two words")
  (first, second)
}

pub fn read_pair(shown: Str) -> Pair {
  (first, second) = words_of(shown)
  Pair { first: word(first), second: word(second) }
}

// The letters' notes that the loudspeaker was last given, in the order that they sound.
pub fn tune_playing(playing: Piece?) -> List<Text> {
  piece = playing else return []
  piece.notes
    .filter(note => note.spot is not none)
    .sorted_by(note => note.start)
    .map(note => "{note.instrument.name} {note.pitch}")
}

// The notes that a side should play for a pair.
pub fn tune_for(side: Str, shown: Str) -> List<Text> {
  trumpet_pitches = [56, 58, 60, 63, 65, 68, 70, 72, 75, 77, 80]
  pair = read_pair(shown)
  (pair.first + pair.second).map(letter => {
    pitch = trumpet_pitches[melody.degree_of(letter)]
    if side == "player" { "trumpet {pitch}" } else { "trombone {pitch - 12}" }
  })
}

pub fn start(band: Band = :village) -> BrowserTab {
  tab = open_tab("/")
  if band == :big { tab.click("The big band") }
  tab.click("Strike up the band")
  tab
}

// Carries on from an evening whose next call is this one.
pub fn start_at(call: Str) -> BrowserTab {
  book = songbook.built_in()
  for seed in 0..100 {
    round = deal.calls(seed, :village, book).find(read_pair(call)) else continue
    return carry_on_from(
      `{"seed":` + "{seed}" + `,"calls_left":` + "{call_count - round}" + `,"entries":[]}`
    )
  }

  panic("that call is never dealt")
}

pub fn carry_on_from(saved: Str) -> BrowserTab {
  tab = open_tab("/")
  tab.store(:session, "evening", saved, is_heard: false)
  reload_and_carry_on(tab)
  tab
}

// An evening is fresh until its first call has been answered or passed.
pub fn reload_and_carry_on(tab: BrowserTab, is_fresh: Bool = false) {
  tab.reload()
  tab.click(if is_fresh { "Strike up the band" } else { "Carry on where you left off" })
}

// Goes back to the welcome sheet. The page asks first just when a lamp is lit.
pub fn start_over(tab: BrowserTab) {
  will_ask = lamps_lit(tab) > 0
  tab.click("Start over")
  if will_ask { tab.click("Start afresh") }
}

pub fn type_pair(tab: BrowserTab, first: Str, second: Str) {
  tab.type("First word", first)
  tab.type("Second word", second)
}

pub fn fields(tab: BrowserTab) -> (Text, Text) {
  (tab.value("First word"), tab.value("Second word"))
}

pub fn answer(tab: BrowserTab, first: Str, second: Str) {
  type_pair(tab, first, second)
  tab.click("Play my answer")
  wait(3s)
}

pub fn heading(tab: BrowserTab) -> Text { tab.texts(css("h2")).join("") }
pub fn remark(tab: BrowserTab) -> Text { tab.texts(css("p.remark")).join("") }
pub fn band_named(tab: BrowserTab) -> Text { tab.texts(css("header p")).join("") }
pub fn lamps_lit(tab: BrowserTab) -> Int { tab.count(css(".lamp.lit")) }

// The pair on a side's tiles.
pub fn tiles(tab: BrowserTab, side: Str) -> Text {
  tab.texts(css(".tiles.{side} .word")).map(shown => shown.replace(" ", "")).join(" → ")
}

// The pairs that are written under the score's bars, or those of them that a selector matches.
pub fn score(tab: BrowserTab, selector: Str = "text") -> List<Text> {
  tab.texts(css("#score {selector}")).chunks(2).map(words => words.join(" → "))
}

// A hint's recipe, in English, and the word that it says to start from.
pub data Hint { recipe: Text, first: Text }

pub fn hint(tab: BrowserTab) -> Hint {
  shown = tab.texts(css(".hint")).join("")
  middle = shown.strip_prefix("Hint: ")?.strip_suffix(".") else panic("there's no hint")
  (recipe, some(first)) =
    middle.cut_text(". Try starting from ") else panic("the hint names no word")
  Hint { recipe, first }
}

// Answers the first call, and skips the rest.
pub fn start_leading(band: Band = :village) -> BrowserTab {
  tab = start(band)
  if band == :big { answer(tab, "pine", "pin") } else { answer(tab, "pin", "pine") }
  tab.click("Next call")
  tab.click("Skip to leading")
  tab
}

pub fn lead(tab: BrowserTab, first: Str, second: Str) {
  type_pair(tab, first, second)
  tab.click("Play it to the saucer")
  wait(3s)
}

// The player answers one call, and then has one lead fail and one work.
pub fn finale_of_two() -> BrowserTab {
  tab = start_leading()
  lead(tab, "cat", "dog")
  lead(tab, "qqq", "qqqty")
  tab.click("Play the fanfare")
  tab
}

// Whether all of an element is in the window, and clear of the scene.
pub fn is_in_sight(tab: BrowserTab, selector: Str, window_height: Int) -> Bool {
  box = tab.bounding_box(css(selector))
  stage = tab.bounding_box(css(".stage"))
  top = if box.x < stage.x + stage.width { stage.y + stage.height } else { 0.0 }

  // Scrolling stops at whole pixels.
  box.y > top - 1.0 and box.y + box.height < F64(window_height) + 1.0
}
