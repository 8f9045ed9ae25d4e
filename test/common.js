// studio.py loads this ahead of the built page, after a `scene` and before one of the other scripts.

const all = (selector, within = document) => [...within.querySelectorAll(selector)]

// Chooses a tune from Groves. `pause` waits for the page after each press, by the script's own clock.
async function openTune(name, pause) {
  // The page asks before it replaces a grove that the scene gave it.
  for (const words of ["Groves", name, ...(scene.grove ? ["Open it"] : [])]) {
    const button = all("button, [role=menuitem]").find(it => it.innerText.includes(words))
    for (const type of ["pointerdown", "pointerup", "click"]) {
      button.dispatchEvent(new PointerEvent(type, { bubbles: true }))
    }

    await pause()
  }
}

// Opens the page on the scene's grove, and sends studio.py what `perform` returns, or else an error.
function report(perform) {
  const send = (address, body) => fetch(address, { method: "POST", body })
  if (scene.grove) localStorage.setItem("grove", JSON.stringify(scene.grove))
  addEventListener("error", event => send("/error", event.message))
  addEventListener("unhandledrejection", event => send("/error", String(event.reason)))
  addEventListener("load", async () => send("/report", await perform()))
}
