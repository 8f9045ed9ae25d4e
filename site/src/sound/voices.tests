// What an oscillator and a gain with two ramps would play, worked out the slow way.
fn plain_sample(strike: Strike, seconds: F64) -> F64 {
  partials_of(strike.variety).filter(partial => seconds < partial.seconds).sum(partial => {
    top = partial.level * strike.loudness
    level = if seconds < 0.004 {
      top * seconds / 0.004
    } else {
      top * (0.0005 / top).pow((seconds - 0.004) / (partial.seconds - 0.004))
    }

    level * (tau * strike.hertz * partial.ratio * seconds).sin()
  })
}

test "a note has its tone until it's damped, and then fades evenly to nothing" {
  variety = Variety.all[each(0..Variety.all.size)]
  (hertz, loudness) = each((110.0, 0.35), (1174.7, 1.0))
  damped_after: F64? = each(none, some(0.0), some(0.3), some(9.0))
  strike = Strike { variety, hertz, loudness, pan: 0.0, time: 0.0, damped_after }
  samples = samples_of(strike, 32_000.0)
  for i in 0..96_000 by 37 {
    seconds = F64(i) / 32_000.0
    left = (1.0 - (seconds - (damped_after else 9.0)) / 0.05).clamp(0.0, 1.0)
    expect F64(samples.get(i) else 0.0).is_near(plain_sample(strike, seconds) * left, 0.00001)
  }
}
