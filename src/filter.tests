import ./sounds { Tone, sine }

// How much louder a sine at this multiple of the pitch comes out than one at the pitch.
fn gain_at(multiple: F64, period: Size) -> F64 {
  [gain, at_pitch] = [multiple, 1.0].map(times => {
    tone = Tone { ..sine(times), rate: period, seconds: 100.0 }
    filtered = around(period, tone.sound().samples())
    math.dot(filtered, filtered).sqrt()
  }) else panic("there are two")

  gain / at_pitch
}

test "low harmonics are kept, and a whine or a rumble is much weaker" {
  period = each(100, 134, 1_070)
  expect gain_at(each(2.0, 3.0, 5.0), period) > 0.6
  expect gain_at(each(0.05, 13.3, 22.0, 37.0), period) < 0.1
}

test "what repeats exactly still does" (pattern: [i16; 40]) {
  filtered = around(40, pattern.repeat(3))
  expect filtered.size > 80 and filtered[40..] == filtered[..filtered.size - 40]
}
