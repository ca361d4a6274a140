// Plays one piece at a time, and says which notes are sounding so that the scene can follow.
import ./music/note { Note, Piece, Spot }
import ./sound/speaker { Speaker }

pub var sounding: List<Note> = []
pub var position: Int? = none  // The tick that the piece has reached.
pub var is_muted = false

pub live instruments = @sounding.map(note => note.instrument)

pub fn is_sounding(spot: Spot) -> Bool { @sounding.any(note => note.spot == spot) }

pub action play(piece: Piece) {
  restart if running

  rest()
  _ = await Speaker.play(piece)
  began = Clock.monotonic()
  for tick in 0..piece.ticks() {
    @position = tick
    @sounding = piece.sounding_at(tick)

    // Each tick is timed from the start, so that late timers don't add up.
    await sleep(piece.tick * (tick + 1) - (Clock.monotonic() - began))
  }

  rest()
}

pub fn stop() {
  play.stop()
  Speaker.hush()
  rest()
}

fn rest() {
  @sounding = []
  @position = none
}

pub fn toggle_mute() {
  @is_muted = not @is_muted
  Speaker.set_muted(@is_muted)
}
