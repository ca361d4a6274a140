// The loudspeaker. It's a port, so that a page test can listen in without a real browser.
import browser
import ../background
import ../music/note { Piece }
import ./mix { Recording, sample_rate }

pub port Speaker {
  // Returns once the piece has begun. Whatever was playing fades out.
  play(piece: Piece) within forever -> begun
  hush()
  set_muted(is_muted: Bool)
}

// A piece that's longer than this is synthesized in a worker, so that the page doesn't freeze.
const longest_quick_piece = 6s

pub fn record(piece: Piece) -> Recording {
  if piece.duration() <= longest_quick_piece { return mix.record(piece) }
  await background.run(() => mix.record(piece))
}

pub data WebAudio {}

pub WebAudio is Speaker {
  fn play(self, piece: Piece) -> Speaker.play {
    await begin(piece)
    :begun
  }

  fn hush(self) { fade_out() }

  fn set_muted(self, is_muted: Bool) {
    set_level(if is_muted { 0.0 } else { 1.0 })
  }
}

// A browser allows sound only after a click or a key press, so this is made for the first piece.
var audio: AudioContext? = none
var master_level = 1.0

// The volume of whatever is playing now. Each piece has its own, since a fade stands still while no
// sound goes through it, and one that pieces shared would be heard at the start of the next.
var current: GainNode? = none

fn begin(piece: Piece) {
  fade_out()
  if @audio is none and window.supports("AudioContext") { @audio = AudioContext() }
  context = copy (@audio else return)
  wake(context)
  recording = await record(piece)
  @current = start(recording, context)
}

fn fade_out() {
  if @current.take() is some(fader) { fade(fader, 0.0) }
}

fn set_level(level: F64) {
  @master_level = level
  if @current is some(fader) { fade(fader, level) }
}

// A phone suspends its sound for a call, or when the screen is locked.
action wake(context: AudioContext) {
  overlap if running

  if context.state != :running {
    // If the browser refuses, the game goes on in silence.
    await context.resume() catch _ {}
  }
}

fn start(recording: Recording, context: AudioContext) -> GainNode {
  buffer = context.create_buffer(2, recording.left.size, sample_rate)
  buffer.copy_to_channel(Float32Array(recording.left), 0)
  buffer.copy_to_channel(Float32Array(recording.right), 1)
  source = AudioBufferSourceNode(context, buffer: buffer)
  fader = GainNode(context, gain: @master_level)
  source.connect(fader)
  fader.connect(context.destination)
  source.start()
  fader
}

// A sudden change of volume would click, unless the sound is suspended. A fade would then be put
// off until it woke, and be heard.
fn fade(node: GainNode, level: F64) {
  if node.context.state == :running {
    node.gain.set_target_at_time(level, node.context.current_time, 0.03)
  } else {
    node.gain.set_value_at_time(level, node.context.current_time)
  }
}
