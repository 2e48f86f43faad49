# Notes

## Open questions

**Which peaks does the ambiguity rule compare?** SPEC.md rejects a reading "when the peaks at a lag
and at twice that lag are within the configured ratio". But whatever repeats after one period also
repeats after two, so a clean tone's plain autocorrelation has equal peaks at both, and that would
reject every good recording. So a peak's height here is its correlation less 7% for each octave of
lag, which is the usual way for a pitch tracker to prefer the period to its multiples. The highest
peak gives the pitch, and the rule compares it with the peaks at half and at twice its lag. A clean
tone's are at 0.93 of each other and pass the default ratio of 0.95. A tone whose lower octave is
faint, but there, does not. Is that what was meant?

**What is the header?** SPEC.md only says that it's short and gives the sample rate. README.md has
the one that was chosen. If recorders already write another, it has to change.

## What must always hold

1. Every pair of sample bytes decodes to exactly the signed integer that its bits encode.
2. I'm never given a reading when the peaks at its lag and an octave away are within the configured
   ratio. It's rejected as ambiguous.
3. A recording shorter than two periods of the tuning's lowest note is rejected before it's analyzed.
4. The cents that I'm shown are 1200 times the base-2 log of the estimate over the target, rounded to
   a tenth, and the target is the nearest in my tuning.
5. A school's whole orchestra doesn't stall my single check.
6. Once my upload is accepted, each recording in it gets its answer, even if the server restarts, and
   that answer never changes.
7. Nobody else can see or change my recordings.
