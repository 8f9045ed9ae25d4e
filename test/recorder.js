// recording.py runs this, for sound.py and damping.py. It presses Play, and sends back the samples
// that would have reached the speakers, or else a list of the notes that make them up.
//
// Every audio node is the browser's own. Only the clocks are stand-ins, so that a recording comes
// out the same however busy the machine is.

// The page has been open for a while, so its clock is well ahead of the audio's.
let now = 5000
const timers = new Map()
let lastTimer = 0
const realSetTimeout = setTimeout

performance.now = () => now
window.clearTimeout = id => timers.delete(id)
window.setTimeout = (run, delay = 0) => {
  timers.set(++lastTimer, { run, due: now + delay })
  return lastTimer
}

const settle = () => new Promise(resolve => realSetTimeout(resolve))

async function wait(seconds) {
  const end = now + seconds * 1000
  await settle()
  for (; now < end; now++) {
    for (const [id, timer] of [...timers]) {
      if (timer.due > now || !timers.delete(id)) continue
      timer.run()
      await settle()
    }
  }
}

// Like a strict browser's context, this is silent until it's resumed. Its clock starts when the
// device has woken, which is also where the recording starts.
let device
window.AudioContext = class extends OfflineAudioContext {
  #wakesAt = Infinity

  constructor() {
    super(2, scene.seconds * scene.rate, scene.rate)
    device = this
  }

  get state() { return now >= this.#wakesAt ? "running" : "suspended" }
  get currentTime() { return Math.max(now - this.#wakesAt, 0) / 1000 }
  async resume() { this.#wakesAt = Math.min(this.#wakesAt, now + scene.wakes_after * 1000) }
}

const played = []
window.AudioBufferSourceNode = class extends AudioBufferSourceNode {
  start(when) {
    if (scene.solo !== undefined && scene.solo !== played.length) this.disconnect()
    played.push({ start: when, stop: when + this.buffer.duration, samples: this.buffer.getChannelData(0) })
    super.start(when)
  }
}

// The MIDI key that's strongest in a note's first twentieth of a second.
function keyOf(samples) {
  const opening = samples.subarray(0, scene.rate / 20)
  const strengths = Array.from({ length: 64 }, (_, above) => {
    const turn = 2 * Math.PI * 55 * 2 ** (above / 12) / scene.rate
    let [real, imaginary] = [0, 0]
    opening.forEach((sample, at) => {
      const faded = sample * Math.sin(Math.PI * at / opening.length)
      real += faded * Math.cos(turn * at)
      imaginary += faded * Math.sin(turn * at)
    })
    return Math.hypot(real, imaginary)
  })

  return 33 + strengths.indexOf(Math.max(...strengths))
}

const notesPlayed = () => played.map(({ start, stop, samples }) => ({ start, stop, key: keyOf(samples) }))

async function openAtTopSpeed(tune) {
  await openTune(tune, () => new Promise(requestAnimationFrame).then(() => wait(0.1)))
  const tempo = document.querySelector("[aria-label=Tempo]")
  tempo.value = tempo.max
  tempo.dispatchEvent(new Event("input", { bubbles: true }))
}

// Each note on the timeline, with how far along the loop it's drawn.
const notesShown = () => all("button.note").map(it => ({ name: it.textContent, percent: parseFloat(it.style.left) }))

async function record() {
  await wait(0.1)
  document.querySelector("button.play").click()
  if (scene.then_open) {
    await wait(1)
    await openAtTopSpeed(scene.then_open)
    played.length = 0
  }

  await wait(scene.wakes_after + scene.seconds)
  if (!device) throw new Error("the page never asked for sound")
  if (scene.lists_notes) return JSON.stringify({ played: notesPlayed(), shown: notesShown() })
  const sound = await device.startRendering()
  return new Blob([sound.getChannelData(0), sound.getChannelData(1)])
}

report(record)
