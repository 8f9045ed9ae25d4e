// speed.py runs this. It tries edits on the timeline, and sends back how long each held the page,
// and what the page then said.

const settle = () => new Promise(resolve => {
  const channel = new MessageChannel()
  channel.port1.onmessage = resolve
  channel.port2.postMessage(null)
})
const nextFrame = () => new Promise(requestAnimationFrame).then(settle)
const press = (target, keys) => target.dispatchEvent(new KeyboardEvent("keydown", {
  key: keys.replace("Shift+", ""), shiftKey: keys.startsWith("Shift+"), bubbles: true,
}))

const timings = []

async function time(act) {
  await nextFrame()
  const start = performance.now()
  act()
  await settle()
  const said = document.querySelector(".message").innerText
  timings.push({ ms: performance.now() - start, said })
}

async function editNote(note) {
  for (const key of scene.keys) await time(() => press(note, key))
  press(note, "Escape")
}

async function writeNote(pen, tick) {
  const { left, top, width } = pen.getBoundingClientRect()
  const place = { clientX: left + width * (tick + 0.5) / 32, clientY: top + 1, bubbles: true }
  await time(() => pen.dispatchEvent(new PointerEvent("click", place)))

  // The longer the net, the more olives have to be tried.
  for (let step = 0; step < 15; step++) await time(() => press(pen, "ArrowDown"))
  press(pen, "Escape")
}

async function measure() {
  while (!document.querySelector(".lane")) await nextFrame()
  if (scene.tune) await openTune(scene.tune, nextFrame)

  for (const lane of all(".lane").slice(0, scene.lanes)) {
    for (const note of all("button.note", lane).slice(0, scene.notes)) await editNote(note)
    for (const tick of scene.ticks) await writeNote(lane.querySelector(".pen"), tick)
  }

  return JSON.stringify(timings)
}

report(measure)
