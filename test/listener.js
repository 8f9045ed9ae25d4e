// slow/crowd.py runs this. It presses Play, listens on the real clock, and sends back how well the
// sound kept up.

const wait = seconds => new Promise(resolve => setTimeout(resolve, seconds * 1000))

let device
window.AudioContext = class extends AudioContext {
  constructor(options) {
    super(options)
    device = this
  }
}

// How many seconds ahead of its start each note reached the device, and when it started.
let leads = []
let starts = []
window.AudioBufferSourceNode = class extends AudioBufferSourceNode {
  start(when) {
    leads.push(when - this.context.currentTime)
    starts.push(when)
    super.start(when)
  }
}

async function listen() {
  while (!document.querySelector("button.play")) await wait(0.1)

  // The browser has work of its own as it starts, and so has the device.
  await wait(2)
  document.querySelector("button.play").click()
  await wait(1)

  const read = () => [performance.now() / 1000, device.currentTime, device.playbackStats.underrunEvents]
  const before = read()
  leads = []
  starts = []
  await wait(scene.seconds)
  const [passed, played, gaps] = read().map((value, i) => value - before[i])
  const notes = all("button.note").length
  const least_lead = leads.reduce((a, b) => Math.min(a, b))
  return JSON.stringify({ notes, passed, played, gaps, least_lead, starts })
}

report(listen)
