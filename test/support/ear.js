// Runs before the page does, and records all that it sends to the sound card. The audio context is
// Chromium's own. It's made early only so that the recording can't miss the first note.
const context = new AudioContext({ sampleRate: Number(new URL(location).searchParams.get("rate")) })
const soundCard = new GainNode(context)
soundCard.connect(context.destination)
Object.defineProperty(context, "destination", { value: soundCard })
window.AudioContext = new Proxy(AudioContext, { construct: () => context })

const worklet = `registerProcessor("ear", class extends AudioWorkletProcessor {
  process([[left = new Float32Array(128), right = left]]) {
    this.port.postMessage([left, right, currentTime])
    return true
  }
})`

let blocks = []
let since = 0  // A block from before this time may still be on its way.

// This tells a piece that's silent from one that hasn't begun.
let piecesBegun = 0
const { start } = AudioBufferSourceNode.prototype
AudioBufferSourceNode.prototype.start = function (...when) {
  piecesBegun += 1
  start.apply(this, when)
}

window.ear = {
  ready: context.audioWorklet.addModule(`data:text/javascript,${encodeURI(worklet)}`).then(() => {
    const node = new AudioWorkletNode(context, "ear")
    node.port.onmessage = ({ data }) => { if (data[2] >= since) blocks.push(data) }
    soundCard.connect(node).connect(Reflect.get(BaseAudioContext.prototype, "destination", context))
    return true
  }),

  forget() {
    blocks = []
    piecesBegun = 0
    since = context.currentTime
  },

  // Drops the silence at the start, and says whether there's any sound left.
  skipSilence() {
    const first = blocks.findIndex(([left]) => left.some(sample => Math.abs(sample) > 1e-5))
    blocks = first < 0 ? [] : blocks.slice(first)
    return first >= 0
  },

  // As a phone does for a call. The page's next piece wakes it.
  suspend: () => context.suspend(),

  piecesBegun: () => piecesBegun,

  seconds: () => blocks.length * 128 / context.sampleRate,

  channel: side => blocks.flatMap(block => Array.from(block[side], x => Math.round(32767 * x))),
}
