# Notes

## Open questions

None.

## What must always hold

1. Every pair of sample bytes decodes to exactly the signed integer that its bits encode.
2. I'm never given a reading when the peaks at its lag and an octave away are within the configured
   ratio. It's rejected as ambiguous.
3. A recording shorter than two periods of its lowest target is rejected before it's analyzed. Its
   skipped part doesn't count.
4. The cents that I'm shown are 1200 times the base-2 log of the estimate over the target, rounded to
   a tenth, and the target is the nearest in my tuning, at my upload's `a4_hz`.
5. A school's whole orchestra doesn't stall my single check, however low its tunings are.
6. Once my upload is accepted, each recording in it gets its answer, even if the server restarts, and
   that answer never changes.
7. Nobody else can see or change my recordings.
8. I'm never given a new reading more than 250 cents under my tuning's lowest target, or over its
   highest.
9. While a join code is set, nobody gets an account without it.
10. My recording is judged against the targets that it had when it was uploaded, whatever happens to
    its tuning afterwards, even while it waits or across a restart.
11. Nobody else can see, use or change my tunings, or learn their names.
12. No sound in the part that I skip has any effect on my answer.
13. My recording keeps the `skip_ms` that it was uploaded with, even across a restart.
14. Silence before my note never gets it read as another string, or more than a cent from its reading
    without the silence.

## Other rules

- The header is `STRG` and the sample rate, 8 bytes in all, as README.md gives it. SPEC.md only asks
  that it's short and gives the rate, and the four letters tell a recording from any other file.
- Only the note is analyzed, and the rules on peaks are about its peaks. It's the stretch with the most
  energy of those that have at least a third of the recording's average power, judged over two periods
  of the lowest target. Leading zeros don't count toward that average.
- 25 ms are left out at each edge of the note, or less if it's short or dies quickly. A note of under
  21 periods of the lowest target keeps its fading end.
- Silence counts toward `too_short`. If less than two periods of sound follow it, the recording is
  nearly always `no_pitch` or `ambiguous`.
- A recording's ends are from 2% to 15% of its energy, and from 85% to 98%. Each starts 25 ms late,
  and has at least seven periods of the lowest target. A reading is ambiguous if either end, by
  itself, would be measured over 5% from it. An end that would be rejected counts for nothing.
- A peak's height is its correlation less 7% for each octave of lag. Whatever repeats after one
  period also repeats after two, so without that every clean tone would be ambiguous. The highest
  peak gives the pitch, and is compared with those at half and at twice its lag. A clean tone's are
  at 0.93 of each other and pass the default ratio of 0.95. A tone with a faint lower octave doesn't.
- A peak counts as being at twice another's lag if it's within 5% of that.
- A reading is also ambiguous if the correlation, less 7%, is within the ratio of the chosen peak's
  at any longer lag, up to twice the chosen one or two periods of the tuning's lowest note. So a
  strong third or higher harmonic is refused, where a guitar's low E could otherwise be reported as
  an in-tune B. The price is that mains hum looks like a weak fundamental. On synthesized strings,
  with hum at 15% of the amplitude, 39% were refused, where 19% are refused or misread without this
  rule. Even hum at 5% can get a string refused, if the recorder is left running after it has faded.
- A recording may be too short to search that far. It's then taken to repeat perfectly there, so a
  clean tone is measured and a hissy one is ambiguous.
- A rumble can hide peaks, by keeping the correlation above zero between them. So a reading is also
  ambiguous if a peak that stands above 0.4 is an octave away and within the ratio, or is higher than
  the chosen one and has 93% of its correlation.
- What would be a reading is `out_of_range` if its cents would be shown as below -250.0 from the
  lowest string, or above +250.0 from the highest. Any other reason comes first, except that its ends
  aren't compared. A recording can't settle which sound was meant, so sounds aren't separated: an
  in-tune A2 with 50 Hz hum at 40% repeats about 700 cents under a guitar's low E, and a pupil who was
  told so would break the string. The price is that a new string can't be measured until it's nearly
  up to pitch.
- A stored reading stays as it is, however far out. A waiting recording is analyzed by today's rules.
- A string's peak is chosen from its whole sound, since a filter would cost strings with a weak
  fundamental. It's then timed with all but about ten harmonics filtered out, unless the note has under
  200 samples. If the peak then scores under 0.7, or has moved by over 3%, the reading is ambiguous.
- A stiff string's harmonics are a little sharp, so it reads above its fundamental: 1 or 2 cents on
  synthesized guitar strings with an inharmonicity of 0.0001, and 3 or more for one in twenty.
- A note of under 82 samples, which only a high tuning lets through, is analyzed at four times its
  rate.
- A pitch that drifts is given as its average over the note, in which the louder part counts for more.
  A string that dies away and is plucked again is measured from the pluck with more energy.
- The skipped part still counts toward the limits on a file, a form and what's waiting.
- The estimate is timed over several periods if it can be, but stays within about 3% of the chosen
  peak's pitch. Every tuning is timed in the same way, so the same targets give the same reading,
  whether they're built in or saved.
- A tuning's lowest and highest notes are those with the lowest and highest targets. A pitch that's
  equally near two gets the lower, whatever order the strings are in.
- A short or malformed file is rejected by itself, in the upload's response, and the form's other
  files are kept. A mistake in the form, such as an unknown tuning, an oversized file or going over a
  quota, refuses the whole form.
- An account's forms are saved one at a time, and accounts take turns. A form that has arrived and
  waited 25 seconds for its turn gets 503 `busy`, and can be sent again.
- Of a form's text fields, only `class`, `a4_hz` and `skip_ms` are read. Any other is ignored, even
  one that's named for a tuning.
- A tuning may be named `skip_ms`, since an account may already have one. A file in that field is
  measured against the tuning, and a text field of that name is the skip.
- Two `skip_ms` fields are refused even if they agree, or are empty.
- `a4_hz` is written as `442` or `442.0`, with no sign, exponent, space or second decimal, even a 0.
  Two of the field are refused even if they agree, or are empty.
- An `offset` is a JSON number and goes by its value, so 1.50 is 1.5. A null or a string is refused.
- A request that's refused before any route reads it keeps that refusal, in place of `bad_tuning`: a
  body over 64 KiB gets 413, and a name with a control byte gets 400 `odd_path`.
- A form gets its tunings as they are when it's saved, which is just before its response.
- A recording's name is its file's, of up to 255 bytes. Uploading the same name again adds another.
- A class is only a label of up to 100 bytes, matched exactly, within one account. One that has no
  recordings gives an empty sheet.
- A sheet has a row for each waiting or rejected recording too. A name that a spreadsheet would run
  or convert has a ' before it, even a tuning's, such as `true`.
- Audio is deleted once its recording has an answer, so a new ratio applies only to later analyses.
- An analysis that fails, as on a full disk, leaves its recording waiting. Within a minute it's
  queued again, behind only its own account's recordings.
- A repeat of an upload under the same `idempotency-key` gets 409 `already_done`, and saves nothing.
- Anyone may sign up unless `JOIN_CODE` is set. Each account has quotas, but the server has none for
  them all: with 2 GB of memory, 28 accounts that each store 100,000 rejected files fill it, and
  everyone's uploads get 507. So whoever runs it chooses who joins.
- The join code is checked before the name and password, so a refusal doesn't show whether a name is
  taken. A body from which no code can be read gets 403 `bad_code` too. Wrong codes aren't counted or
  slowed down.
- The join code is never in a response, a message or the log.
- Deleting an account deletes its recordings and its tunings.
