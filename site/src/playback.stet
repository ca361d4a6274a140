// Plays one piece at a time, and says which notes are sounding so that the scene can follow.
import ./music/note { Note, Piece, Spot }

pub var sounding: List<Note> = []

pub live instruments = @sounding.map(note => note.instrument)

pub fn is_sounding(spot: Spot) -> Bool { @sounding.any(note => note.spot == spot) }

pub action play(piece: Piece) {
  restart if running

  began = Clock.monotonic()
  for tick in 0..piece.ticks() {
    @sounding = piece.sounding_at(tick)

    // Each tick is timed from the start, so that late timers don't add up.
    await sleep(piece.tick * (tick + 1) - (Clock.monotonic() - began))
  }

  @sounding = []
}

pub fn stop() {
  play.stop()
  @sounding = []
}
