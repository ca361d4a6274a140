// Where the evening has got to, and everything that the player can do to move it on.
import ./background
import ./draft
import ./music/fanfare { fanfare, turn_at }
import ./music/note { Half }
import ./music/phrases
import ./playback
import ./rules/band { Band }
import ./rules/call { Call, Exchange, Miss }
import ./rules/deal/deal
import ./rules/deal/hand { hand_for }
import ./rules/deal/rounds { call_count, hand_seed }
import ./rules/evening { Refusal, Side, Turn }
import ./rules/saucer { Reply }
import ./rules/songbook
import ./rules/word { Misspelling, Pair, Word, spell }
import ./rules/wording
import ./tonight { new_seed, saved_evening }

pub type Phase =
  | welcome
  | composing(Remark?)
  | listening  // The band is playing the player's pair, and the saucer has yet to react.
  | ended(Ending)
  | finale

// How a turn ended.
pub type Ending =
  | understood(Turn)
  | passed(shown: Exchange, is_puzzled: Bool)  // The player gave up, and is shown an answer.

pub fn Ending.turn(self) -> Turn {
  match self {
    :understood(turn) => turn
    :passed(shown, _) => Turn { leader: :saucer, exchange: shown }
  }
}

// Why the last pair didn't light a lamp.
pub data Remark {
  text: Text,
  puzzles_saucer: Bool = false,
  for_big_band: Pair? = none,  // The lead, if the big band can be called in to play it.
}

pub var book = songbook.built_in()

live tonight = saved_evening(@book, on.replace: show_welcome())

pub live evening = @tonight.evening
pub var phase = Phase.welcome
pub var shows_hint = false

// The diary keeps the seed in place of the calls, so the two have to stay in step.
tested claim @evening.calls
  == deal.calls(@tonight.seed, @evening.first_band(), @book)[call_count - @evening.calls.size..]

pub live is_listening = @phase is :listening

pub live remark: Remark? = if @phase is :composing(latest) { latest } else { none }

// A pass takes the remark away, but the saucer keeps its look until the next call.
pub live is_puzzled = @remark?.puzzles_saucer == true or @phase is :ended(:passed(_, true))

pub live call = @evening.calls.first().map(waiting => Call(waiting, @evening.band))

pub live hand =
  @call.map(waiting => hand_for(waiting, @book, hand_seed(@tonight.seed, @evening.calls.size)))

// One answer that can be made from the cards, and its recipe.
pub live solution = solve()

fn solve() -> Exchange? {
  (try @call).judge((try @hand).solution, @book) catch _ { panic("a hand's solution has to count") }
}

// The exchange that the fanfare has reached, while it's playing. The opening counts as part of the
// first exchange, and the coda as part of the last.
pub live fanfare_turn = if @phase is :finale {
  playback.position.map(tick => turn_at(tick).clamp(0, @evening.turns.size - 1))
} else {
  none
}

// The pair that a side has on show.
pub fn pair_of(side: Side) -> Pair {
  match @phase {
    :ended(ending) => ending.turn().pair_of(side)
    :finale => @evening.turns[@fanfare_turn else @evening.turns.size - 1].pair_of(side)
    else => if side == :player { draft.sketch } else { @evening.calls.first() else word.blank_pair }
  }
}

pub fn next_turn() {
  if @evening.is_full() { return play_fanfare() }
  @phase = :composing(none)
  @shows_hint = false
  play_call()
}

pub fn play_call() {
  waiting = @evening.calls.first() else return playback.stop()
  playback.play(phrases.pair(waiting, :saucer))
}

// A letter that's added to the end of a word is played as it's typed.
pub fn type_word(half: Half, text: Str) {
  before = copy draft.letters(half)
  draft.set_word(half, text)
  withdraw_remark()
  after = draft.letters(half)
  if after.size == before.size + 1 and after[..before.size] == before {
    playback.play(phrases.letter(after[before.size], half, before.size))
  }
}

pub fn fill_draft(first: Str, second: Str) {
  draft.set(first, second)
  withdraw_remark()
}

pub fn pick(card: Word) {
  withdraw_remark()
  if draft.pick(card) is some(half) { playback.play(phrases.word(card, half)) }
}

// A remark is about the words as they were, so it goes when they're changed.
fn withdraw_remark() {
  if @remark is not none { @phase = :composing(none) }
}

pub fn show_hint() { @shows_hint = true }

pub fn pass() {
  shown = copy (@solution else return)
  @tonight.pass(1)
  draft.clear()
  @phase = :ended(:passed(shown, @is_puzzled))
  playback.play(phrases.pair(shown.answer, :player))
}

pub fn skip_to_leading() {
  @tonight.pass(@evening.calls.size)
  draft.clear()
  next_turn()
}

pub fn play_fanfare() {
  if @evening.turns.is_empty() { return }
  @phase = :finale
  playback.play(fanfare(@evening.turns))
}

// The player picks the new evening's band on the welcome sheet.
pub fn start_over() {
  pick_band(:village)
  show_welcome()
}

fn show_welcome() {
  submit.stop()
  playback.stop()
  @phase = :welcome
}

// Each band has its own calls, so this deals a new evening.
pub fn pick_band(band: Band) {
  @tonight.begin(band)
  draft.clear()
}

pub action submit() {
  skip if running

  pair = draft.finished() catch misspelling { return refuse(wording.misspelling_text(misspelling)) }

  if @evening.leader() == :player { await lead(pair) } else { await answer(pair) }
}

pub fn lead_with(pair: Pair) {
  fill_draft(spell(pair.first), spell(pair.second))
  submit()
}

// Takes up the remark's offer.
pub fn call_in_big_band() {
  pair = copy (@remark?.for_big_band else return)
  @tonight.call_in_big_band()
  lead_with(pair)
}

// The band plays the player's pair, and this returns how long that will take.
fn start_playing(pair: Pair) -> Duration {
  @phase = :listening
  tune = phrases.pair(pair, :player)
  playback.play(tune)
  tune.duration()
}

fn answer(pair: Pair) {
  await sleep(start_playing(pair))
  waiting = copy (@call else return)
  exchange = @tonight.answer(pair) catch error {
    return puzzle_over(match error {
      Miss(miss) => wording.miss_text(miss, waiting, pair, @book)
      Refusal(refusal) => wording.refusal_text(refusal)
    })
  }

  draft.clear()
  @phase = :ended(:understood(Turn { leader: :saucer, exchange }))
  playback.play(phrases.cheer())
}

fn lead(pair: Pair) {
  if @evening.objection_to(pair) is some(refusal) { return refuse(wording.refusal_text(refusal)) }

  // The saucer thinks while the band plays.
  ends = Clock.monotonic() + start_playing(pair)
  reply = await think_about(pair)
  await sleep(ends - Clock.monotonic())
  match reply {
    :imitation(exchange) => imitate(exchange)
    :no_recipe => admit_no_recipe(pair)
    :no_words(recipe) => puzzle_over(wording.no_words_text(pair, recipe))
  }
}

// A long lead can have a thousand recipes to try on every listed word, so a worker does that.
fn think_about(pair: Pair) -> Reply {
  (band, heard, choice) = (@evening.band, @evening.words_heard(), new_seed())
  await background.run(() => saucer.reply_to(pair, band, songbook.built_in(), heard, choice))
}

fn imitate(exchange: Exchange) {
  @tonight.add_lead(exchange) catch refusal { return puzzle_over(wording.refusal_text(refusal)) }
  draft.clear()
  @phase = :ended(:understood(Turn { leader: :player, exchange }))
  playback.play(phrases.pair(exchange.answer, :saucer).then(phrases.cheer()))
}

fn admit_no_recipe(pair: Pair) {
  match saucer.letter_for_big_band(pair, @evening.band) {
    some(lost) => puzzle_over(wording.lost_letter_text(pair, lost), for_big_band: copy pair)
    none => puzzle_over(wording.too_many_steps_text(pair))
  }
}

// The band doesn't play the pair, so the saucer knows nothing of it.
fn refuse(reason: Str) { @phase = :composing(Remark { text: reason }) }

fn puzzle_over(reason: Str, for_big_band: Pair? = none) {
  @phase = :composing(Remark { text: reason, puzzles_saucer: true, for_big_band })
  playback.play(phrases.shrug())
}
