# Notes

## Open questions

**Which peaks does the ambiguity rule compare?** SPEC.md rejects a reading "when the peaks at a lag
and at twice that lag are within the configured ratio". But whatever repeats after one period also
repeats after two, so a clean tone's plain autocorrelation has equal peaks at both, and that would
reject every good recording. So a peak's height here is its correlation less 7% for each octave of
lag, which is the usual way for a pitch tracker to prefer the period to its multiples. The highest
peak gives the pitch, and the rule compares it with the peaks at half and at twice its lag. A clean
tone's are at 0.93 of each other and pass the default ratio of 0.95. A tone whose lower octave is
faint, but there, does not. Is that what was meant?

**Should a strong third or higher harmonic be ambiguous too?** SPEC.md only names the octave, and by
that rule alone a guitar's low E can be reported as an in-tune B, which is its third harmonic. So a
longer lag that a string could have now counts as a rival, just as if it were an octave down. The
price is that mains hum looks the same as a weak fundamental. Hum at 5% of the string's amplitude
made no difference on synthesized strings, but at 15%, 39% of them were refused where 19% had been
refused or misread. Refusing seemed safer than naming the wrong string.

**Is a stiff string's pitch its fundamental?** A steel string's harmonics are a little sharp, and
autocorrelation follows them. Synthesized guitar strings with an inharmonicity of 0.0001 read about
3 cents above their fundamental, and one in twenty reads 8 or more. A bench that compares this with
a strobe tuner would see that. Filtering out the higher harmonics would shrink it, at some cost for
strings with a weak fundamental.

**Should anyone be able to sign up?** SPEC.md doesn't say, so they can. Each account has quotas, but
the server has none for them all. With 2 GB of memory, 28 accounts that each store 100,000 rejected
files fill it, and then everyone's uploads get 507 until some are deleted. On the open internet it
would need invitations, or a way for an operator to remove an account.

**What is the header?** SPEC.md only says that it's short and gives the sample rate. README.md has
the one that was chosen. If recorders already write another, it has to change.

## What must always hold

1. Every pair of sample bytes decodes to exactly the signed integer that its bits encode.
2. I'm never given a reading when the peaks at its lag and an octave away are within the configured
   ratio. It's rejected as ambiguous.
3. A recording shorter than two periods of the tuning's lowest note is rejected before it's analyzed.
4. The cents that I'm shown are 1200 times the base-2 log of the estimate over the target, rounded to
   a tenth, and the target is the nearest in my tuning.
5. A school's whole orchestra doesn't stall my single check.
6. Once my upload is accepted, each recording in it gets its answer, even if the server restarts, and
   that answer never changes.
7. Nobody else can see or change my recordings.
8. I'm never given a new reading more than 250 cents under my tuning's lowest string, or over its
   highest.

## Other rules

- A peak counts as being at twice another's lag if it's within 5% of that.
- A reading is also ambiguous if the correlation, less 7%, is within the ratio of the chosen peak's
  at any longer lag, up to twice the chosen one or two periods of the tuning's lowest note.
- A recording may be too short to search that far. It's then taken to repeat perfectly there, so a
  clean tone is measured and a hissy one is ambiguous.
- A rumble can hide peaks, by keeping the correlation above zero between them. So a reading is also
  ambiguous if a peak that stands above 0.4 is an octave away and within the ratio, or is higher than
  the chosen one and has 93% of its correlation.
- What would be a reading is `out_of_range` if its cents would be shown as below -250.0 from the
  lowest string, or above +250.0 from the highest. Any other reason comes first. A recording can't
  settle which sound was meant, so sounds aren't separated: an in-tune A2 with 50 Hz hum at 40%
  repeats 704.5 cents under a guitar's low E, and a pupil who was told so would break the string.
  The price is that a new string can't be measured until it's nearly up to pitch.
- A stored reading stays as it is, however far out. A waiting recording is analyzed by today's rules.
- The whole recording is analyzed as one note, so a pitch that drifts is given as its average.
- The estimate is timed over several periods if it can be, but stays within about 3% of the chosen
  peak's pitch.
- A pitch that's equally near two notes gets the lower.
- A short or malformed file is rejected by itself, in the upload's response, and the form's other
  files are kept. A mistake in the form, such as an unknown tuning, an oversized file or going over a
  quota, refuses the whole form.
- An account's forms are saved one at a time, and accounts take turns. A form that has arrived and
  waited 25 seconds for its turn gets 503 `busy`, and can be sent again.
- Of a form's text fields, only `class` is read. Any other is ignored, even one that's named for a
  tuning.
- A recording's name is its file's, of up to 255 bytes. Uploading the same name again adds another.
- A class is only a label of up to 100 bytes, matched exactly, within one account. One that has no
  recordings gives an empty sheet.
- A sheet has a row for each waiting or rejected recording too. A name that a spreadsheet would run
  or convert has a ' before it.
- Audio is deleted once its recording has an answer, so a new ratio applies only to later analyses.
- An analysis that fails, as on a full disk, leaves its recording waiting. Within a minute it's
  queued again, behind only its own account's recordings.
- A repeat of an upload under the same `idempotency-key` gets 409 `already_done`, and saves nothing.
- Anyone may sign up. Deleting an account deletes its recordings.
