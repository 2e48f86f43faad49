# Notes

## Open questions

None.

## What must always hold

1. Every pair of sample bytes decodes to exactly the signed integer that its bits encode.
2. I'm never given a reading when the peaks at its lag and an octave away are within the configured
   ratio. It's rejected as ambiguous.
3. A recording shorter than two periods of its lowest target is rejected before it's analyzed. Its
   skipped part doesn't count.
4. The cents that I'm shown are 1200 times the base-2 log of the estimate over the target, rounded to
   a tenth, and the target is the nearest in my tuning, at my upload's `a4_hz`.
5. A school's whole orchestra doesn't stall my single check, however low its tunings are.
6. Once my upload is accepted, each recording in it gets its answer, even if the server restarts, and
   that answer never changes.
7. Nobody else can see, use or change my recordings or my tunings, or learn their names.
8. I'm never given a new reading more than 250 cents under my tuning's lowest target, or over its
   highest.
9. While a join code is set, nobody gets an account without it.
10. My recording keeps the targets and the `skip_ms` that it was uploaded with, whatever happens to its
    tuning afterwards, even while it waits or across a restart.
11. No sound in the part that I skip has any effect on my answer.
12. Silence before my string sounds never gets it read as another string, or more than a cent from its
    reading without the silence.

## Other rules

### What's analyzed

- Only the stretch where the string is sounding is analyzed, and the rules on peaks are about its
  peaks. It's the one with the most energy of those that have at least a third of the recording's
  average power, judged over two periods of the lowest target. Leading zeros don't count toward that
  average.
- 25 ms are left out at each edge of the stretch, or less if it's short or dies quickly. One of under
  21 periods of the lowest target keeps its fading end, and it always has at least two.
- Silence counts toward a recording's two periods. If less than two periods of sound follow it, the
  recording is nearly always `no_pitch` or `ambiguous`.
- A stretch of under 82 samples, which only a high tuning lets through, is analyzed at four times its
  rate.

### Choosing a peak

- The search covers lags of up to five periods of the lowest target, or three quarters of a shorter
  stretch. A peak is the best correlation in a run of positive ones that begins and ends there.
- A peak's height is its correlation less 7% for each octave of lag, or every clean tone would be
  ambiguous. The highest gives the pitch, and there's `no_pitch` if its correlation is under 0.7. Two
  peaks are an octave apart if one is within 5% of twice the other's lag.
- A reading is also ambiguous if the correlation, less 7%, is within the ratio of the chosen peak's at
  any longer lag, up to twice the chosen one or two periods of the lowest target, whichever is longer.
  So a guitar's low E with a strong third harmonic isn't reported as an in-tune B. The price is that
  hum looks like a weak fundamental. A lag that the search didn't reach counts as a perfect repeat.
- A rumble can hide peaks, by keeping the correlation above zero between them. So a reading is also
  ambiguous if a peak that stands above 0.4 is an octave away and within the ratio, or is higher than
  the chosen one and has 93% of its correlation.

### From a peak to a reading

- The peak is chosen from the whole sound, and then timed over several periods if it can be, with all
  but about ten harmonics filtered out. A stretch of under 200 samples isn't filtered. If the peak's
  correlation is then under 0.7, or its pitch has moved by over 3%, the reading is ambiguous.
- `out_of_range` goes by the cents as they'd be shown, so 250.0 is measured. Any other reason comes
  first, except that the ends aren't compared.
- A recording's ends are from 2% to 15% of its energy, and from 85% to 98%. Each starts 25 ms late,
  and has at least seven periods of the lowest target. A reading is ambiguous if either end, by
  itself, would be measured over 5% from it.
- A tuning's lowest, highest and nearest notes go by their targets, whatever order its strings are in.
- A recording is analyzed by the rules and the ratio that the server has when its turn comes.
- An analysis that fails, as on a full disk, leaves its recording waiting. Within a minute it's
  queued again, behind only its own account's recordings.

### Uploads

- A short or malformed file is rejected by itself, in the upload's response, and the form's other
  files are kept. A mistake in the form, such as an unknown tuning, an oversized file or going over a
  quota, refuses the whole form.
- The skipped part still counts toward the limits on a file, a form and what's waiting.
- Of a form's text fields, only `class`, `a4_hz` and `skip_ms` are read. Any other is ignored, even
  one that's named for a tuning.
- Two `a4_hz` or two `skip_ms` fields are refused as a bad value is, even if they agree, or are empty.
- `a4_hz` is written as `442` or `442.0`, with no sign, exponent, space or second decimal, even a 0.
- An account's forms are saved one at a time, each with its tunings as they are then. A form that has
  arrived and waited 25 seconds for its turn gets 503 `busy`, and can be sent again. On a full server,
  it gets 507.
- A repeat of an upload under the same `idempotency-key` gets 409 `already_done`, and saves nothing.
- A recording's name is its file's, of up to 255 bytes. Uploading the same name again adds another.

### Classes, sheets, tunings and accounts

- A class is only a label of up to 100 bytes, matched exactly, within one account. One that has no
  recordings gives a sheet with only its headings.
- A sheet has a row for each waiting or rejected recording too. A name that a spreadsheet would run
  or convert has a ' before it, even a tuning's, such as `true`.
- A tuning may be named `skip_ms`. A file in that field is measured against the tuning, and a text
  field of that name is the skip.
- An `offset` is a JSON number and goes by its value, so 1.50 is 1.5. A null or a string is refused.
- A request that's refused before any route reads it keeps that refusal, in place of `bad_tuning`: a
  body over 64 KiB gets 413, and a name with a control byte gets 400 `odd_path`.
- The join code is checked before the name and password. A body from which no code can be read gets
  403 `bad_code` too.
