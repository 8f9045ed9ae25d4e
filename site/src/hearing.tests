import test_tabs { css, wait }
import ./rules/grove { Branch, Grove }
import ./rules/samples { stairs }
import ./sound/speaker { Speaker, Strike, now }
import ./visits { Ear, net_names, open_grove, start_playing }

with test_tabs, Speaker = Ear {}

fn heard() -> List<Strike> { Speaker.play.calls.map(call => call.args.strike) }

fn pitches() -> List<F64> { heard().map(strike => strike.hertz.round()) }

// The time from each note to the next, in 128ths of a second, which are steps at 120 beats a
// minute.
fn gaps() -> List<F64> {
  strikes = heard()
  List.filled_by(strikes.size - 1, i => ((strikes[i + 1].time - strikes[i].time) * 128.0).round())
}

test "each bounce sounds once in each loop, at its net's pitch and on time" {
  _ = start_playing()
  wait(8s)
  expect pitches() == [440.0, 262.0, 440.0, 262.0]
  expect gaps() == [58.0, 454.0, 58.0]
}

test "a note sounds at the moment that its olive reaches the net" {
  _ = start_playing()
  started = now()
  wait(1s)
  expect heard().map(strike => ((strike.time - started) * 128.0).round()) == [100.0]
}

test "at every time of day, the notes that are heard are the ones that are named" {
  (hour, names, hertz) = each(
    ("Morning", "A4 C4", [440.0, 262.0]),
    ("Dusk", "C5 D4", [523.0, 294.0]),
    ("Night", "F4 A3", [349.0, 220.0]),
  )
  tab = start_playing()
  tab.click(hour)
  wait(2s)
  expect net_names(tab) == names and tab.texts(css(".note")).join(" ") == names
  expect pitches() == hertz
}

test "a click on a note sounds the pitch that the panel gives, even before Play is pressed" {
  tab = open_grove(Grove { ..stairs(), hour: :night })
  tab.click("A3 near beat 3½")
  expect tab.is_visible("A3 net") and tab.is_visible("140 cm, 220 Hz")
  expect Speaker.wake.calls.size == 1 and pitches() == [220.0]
}

test "a pause is silent, and doesn't repeat a note that was about to sound" {
  tab = start_playing()
  wait(750ms)
  tab.click("Pause")
  wait(10s)
  expect pitches() == [440.0]
  tab.click("Play")
  wait(1s)
  expect pitches() == [440.0, 262.0]
}

test "the tempo can be changed while the loop plays" {
  tab = start_playing()
  wait(200ms)
  tab.type("Tempo", "60")
  wait(4s)
  expect gaps() == [116.0]
}

test "the loop goes on in a hidden tab" {
  start_playing().hide()
  wait(8s)
  expect gaps() == [58.0, 454.0, 58.0]
}

test "a proposed move is heard only when the player asks to hear it" {
  tab = start_playing()
  tab.press_in("C4 near beat 3½", "left")
  wait(4s)
  tab.click("Hear it first")
  wait(4s)
  tab.click("Cancel")
  wait(4s)
  expect gaps() == [58.0, 454.0, 44.0, 468.0, 58.0]
}

test "asking to hear one move doesn't carry over to the next" {
  tab = start_playing()
  tab.press_in("C4 near beat 3½", "left")
  tab.click("Hear it first")
  tab.click("Cancel")
  tab.press_in("C4 near beat 3½", "left")
  wait(4s)
  expect gaps() == [58.0]
}

test "a proposal is still heard after a change of tempo, at the new tempo" {
  tab = start_playing()
  tab.press_in("C4 near beat 3½", "left")
  tab.click("Hear it first")
  tab.type("Tempo", "60")
  wait(4s)
  expect gaps() == [88.0]
}

test "two branches sound one net at the same pitch, each in its own tone" {
  var twins = stairs()
  twins.branches.push(Branch { ..twins.branches[0], variety: :picual, drop_tick: 2 })
  open_grove(twins).click("Play")
  wait(2s)
  expect pitches() == [440.0, 440.0, 262.0, 262.0]
  expect heard().map(strike => strike.variety) == [:kalamata, :picual, :kalamata, :picual]
}
