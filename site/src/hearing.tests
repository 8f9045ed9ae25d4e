import test_tabs { BrowserTab, wait }
import ./rules/grove { Branch, Grove }
import ./sound/speaker { Speaker, Strike }
import ./visits { Ear, open_grove, stairs }

with test_tabs, Speaker = Ear {}

fn heard() -> List<Strike> { Speaker.play.calls.map(call => call.args.strike) }

fn pitches() -> List<F64> { heard().map(strike => strike.hertz.round()) }

// The time from each note to the next, in 128ths of a second, which are steps at 120 beats a
// minute.
fn gaps() -> List<F64> {
  strikes = heard()
  List.filled_by(strikes.size - 1, i => ((strikes[i + 1].time - strikes[i].time) * 128.0).round())
}

fn start_playing() -> BrowserTab {
  tab = open_grove(Grove { ..stairs(), tempo: 120 })
  tab.set_frame_rate(4)
  tab.click("Play")
  tab
}

test "each bounce sounds once in each loop, at its net's pitch and on time" {
  _ = start_playing()
  wait(8s)
  expect pitches() == [440.0, 262.0, 440.0, 262.0]
  expect gaps() == [58.0, 454.0, 58.0]
}

test "a pause is silent, and doesn't repeat a note that was about to sound" {
  tab = start_playing()
  wait(750ms)
  tab.click("Pause")
  wait(10s)
  expect pitches() == [440.0]
  tab.click("Play")
  wait(1s)
  expect pitches() == [440.0, 262.0]
}

test "the tempo can be changed while the loop plays" {
  tab = start_playing()
  wait(200ms)
  tab.type("Tempo", "60")
  wait(4s)
  expect gaps() == [116.0]
}

test "the loop goes on in a hidden tab" {
  start_playing().hide()
  wait(8s)
  expect gaps() == [58.0, 454.0, 58.0]
}

test "a proposed move is heard only when the player asks to hear it" {
  tab = start_playing()
  tab.press_in("C4 near beat 3½", "left")
  wait(4s)
  tab.click("Hear it first")
  wait(4s)
  tab.click("Cancel")
  wait(4s)
  expect gaps() == [58.0, 454.0, 44.0, 468.0, 58.0]
}

test "two branches sound one net at the same pitch, each in its own tone" {
  var duet = stairs()
  duet.branches.push(Branch { ..duet.branches[0], variety: :picual, drop_tick: 2 })
  open_grove(duet).click("Play")
  wait(2s)
  expect pitches() == [440.0, 440.0, 262.0, 262.0]
  expect heard().map(strike => strike.variety) == [:kalamata, :picual, :kalamata, :picual]
}
