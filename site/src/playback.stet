// Plays one piece at a time, and says which notes are sounding so that the scene can follow.
import storage
import ./music/note { Note, Piece, Spot }
import ./sound/speaker { Speaker }

pub var sounding: List<Note> = []
pub var position: Int? = none  // The tick that the piece has reached.

// Muting lasts as long as the tab does, even through Back and Forward (see old_pages.stet). If
// storage is full, the evening's own save says so.
live saved = storage.slot("muted", false, area: :session, shows_notice: false)

pub live is_muted = @saved.value

// This also runs as the page opens, so a muted tab is silent from its first note.
task keep_muting {
  restart on @is_muted

  Speaker.set_muted(@is_muted)
}

pub live instruments = @sounding.map(note => note.instrument)

pub fn is_sounding(spot: Spot) -> Bool { @sounding.any(note => note.spot == spot) }

pub action play(piece: Piece) {
  restart if running

  rest()
  _ = await Speaker.play(piece)
  began = Clock.monotonic()
  for tick in 0..piece.ticks() {
    @position = tick
    @sounding = piece.sounding_at(tick)

    // Each tick is timed from the start, so that late timers don't add up.
    await sleep(piece.tick * (tick + 1) - (Clock.monotonic() - began))
  }

  rest()
}

pub fn stop() {
  play.stop()
  Speaker.hush()
  rest()
}

fn rest() {
  @sounding = []
  @position = none
}

pub fn toggle_mute() { @saved.set(not @is_muted) }
