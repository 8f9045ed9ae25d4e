// Opening other groves, and sharing this one.
import browser
import codec
import json
import router
import widgets/dialog
import widgets/toasts
import ../rules/grove { Branch, Grove, read_grove }
import ../rules/improvising { improvise }
import ../rules/tunes { presets }
import ./editor

pub const replacement_warning =
  "It takes the place of yours. Undo brings yours back until you leave the page."

var last_from_menu: Grove? = none

live has_own_grove =
  editor.saved != @last_from_menu and presets.all(((_, preset)) => preset != editor.saved)

// Only one grove is saved, so this asks before it replaces the player's own.
pub action open_from_menu(grove: Grove) {
  skip if running

  must_ask = copy @has_own_grove
  if must_ask {
    is_wanted = await dialog.confirm(
      "Open another grove?",
      detail: "{replacement_warning} To keep yours for good, copy a link first.",
      accept: "Open it",
      decline: "Keep mine",
    )
    if not is_wanted { return }
  }

  @last_from_menu = grove
  editor.open(grove, must_ask)
}

pub fn start_bare() {
  open_from_menu(Grove {
    ..editor.saved,
    branches: [Branch { x: 300, y: 90, variety: :kalamata }],
    nets: [],
  })
}

pub fn surprise() {
  open_from_menu(
    improvise(Random.below(1 << 30)) else return toasts.show("Nothing took root. Try again.")
  )
}

pub action copy_link() {
  skip if running

  link = "{window.location.href.cut('#').0}#{codec.base64(json.encode(editor.saved))}"
  if await Clipboard.write(link) {
    toasts.show("A link to this grove is on your clipboard.", kind: :success)
  } else {
    toasts.show("This browser wouldn't copy the link.", kind: :error)
  }
}

live shared_code = router.fragment()

// The grove that's in the page's address.
pub live offered = decode(@shared_code)

fn decode(code: Str) -> Grove? {
  bytes = try codec.from_base64(code)
  read_grove(try bytes.utf8())
}

// An offer only waits for an answer if the player has something to lose.
task settle_offer {
  restart on @shared_code

  if @shared_code.is_empty() { return }
  if @offered is none {
    toasts.show("That link has no grove in it. It may have been cut short.", kind: :error)
    close_offer()
  } else if editor.is_first_visit or @offered == editor.saved {
    take_offer(was_asked: false)
  }
}

pub fn take_offer(was_asked: Bool = true) {
  editor.open(@offered else return, was_asked)
  close_offer()
}

pub fn close_offer() { router.replace("/") }
