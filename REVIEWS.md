# Reviews

## 2027-01-07, of 6254251

Two bugs. Both show when a low string's recording has a quiet moment before the note, as most will.

**Tried, on the built server, with no other fault found:** odd class and file names, the edges of
`skip_ms`, `a4_hz` and a tuning's JSON, paging, a stranger's ids and cursor, a repeated upload, a form
cut short, the join code, and an account that's deleted while busy or made again. Six of the largest
forms at once, both quotas on recordings, and a kill with 1 GB or 99,000 files waiting: a shop's
check took 1.2 s at most, and no answer was lost. Some 20,000 synthesized strings at 8 to 96 kHz:
bright, clipped, faint, offset, two periods long, or in hiss, hum or rumble. No real instrument was
tried, nor an upgrade from old data.

This makes the bugs' files. Each is two seconds of an in-tune string that dies away. `silence` is
22050 for half a second of quiet before it, or 0 for none.

    import math, struct
    def pluck(hz, levels, decay, wave, silence):
        note = [round(math.exp(-decay * i / 44100) * sum(a * wave(math.tau * hz * k * i / 44100)
                for k, a in enumerate(levels, 1))) for i in range(88200)]
        return b"STRG" + struct.pack(f"<I{silence + 88200}h", 44100, *[0] * silence, *note)

### Bug 1: after silence, an ambiguous string is reported as another string

With `wave=math.sin`, at the default ratio:

| Tuning | `hz`, `levels`, `decay` | Power in the harmonic | No silence | After silence |
|-|-|-|-|-|
| `guitar` | 82.4069, [1000, 0, 6000], 3 | 97.3% | `ambiguous` | **B3, +2.0** |
| `bass` | 41.2034, [1200, 6000], 5 | 96.2% | `ambiguous` | **D2, +199.9** |
| `bass` | 41.2034, [1500, 6000], 10 | 94.1% | E1, 0.0 | **D2, +199.7** |

The right answer is `ambiguous`, or the low E. SPEC.md wants a doubtful octave rejected, and NOTES.md
names a low E reported as an in-tune B as what its rule prevents. README.md allows a reading at a
harmonic from about 99% of the power, or less in a rumble or a note of a few periods. These have no
rumble, and the first is still at a tenth of its amplitude after 60 periods.

It's rare. Of 500 strings of varied timbre at a `decay` of 5, silence got 2 of a bass's low Es
measured at a harmonic, 2 of a cello's Cs and 1 of a guitar's low Es. Without it, none was.

### Bug 2: after silence, an in-tune low string reads up to 10 cents sharp

With `wave=math.cos` and `levels=[4000 / k for k in range(1, 7)]`:

| Tuning | `hz`, `decay` | No silence | After silence |
|-|-|-|-|
| `bass` | 41.2034, 5 | E1, 0.0 | **E1, +10.5** |
| `bass` | 41.2034, 3 | E1, 0.0 | **E1, +3.1** |
| `cello` | 65.4064, 5 | C2, 0.0 | **C2, +3.3** |
| `guitar` | 82.4069, 5 | E2, 0.0 | **E2, +2.6** |

The right answer is 0.0, to within the half a cent that README.md gives for a string that dies away.
The pitch never moves, the harmonics are exact, and silence is no other sound.

- It doesn't need digital silence or those phases. The tests' own bass E that dies away in hiss, at
  44,100 Hz with half a second of that hiss before it, was over half a cent out 27 times in 100, and
  by up to 1.9. Without the wait, it never was.
- If the first row's note takes 5 ms to rise, it reads +2.7 after silence, and -2.0 with none.

In both bugs, `skip_ms=300` changes nothing. `skip_ms=600`, which cuts into the note, gives the answer
in the "No silence" column.

### For the owner to decide

README.md or NOTES.md admits each of these gaps, at least in general. Each gave no warning.

- **A thump can be read as a string.** With no skip, 0.3 s of 80 Hz at amplitude 30,000 and a `decay`
  of 20, and then a guitar's in-tune high E, is E2, -3.7. With a thump of 100 Hz, its in-tune G is A2,
  -191.9. A pupil would tighten that string.
- **Hum can be read as a flat string.** A file with only faint 60 Hz hum is a cello's C2, -149.4, and
  50 Hz is a bass's A1, -165.0. A skip that's longer than the note can leave just that. A guitar's D
  with 60 Hz at 40% is E2, -197.7.
- **Faint hum matters if the recorder is left running.** A bass's in-tune G with a `decay` of 2, and
  50 Hz at 5% of its first amplitude, is A1, -199.8 in a file of 10 s. NOTES.md says that hum at 5%
  made no difference.
- **One string can be read as another.** A guitar's B and high E together are E2, -0.7. Its low E with
  99.3% of the power in the third harmonic is B3, +1.9.
- **A stiff string reads sharp.** A guitar's A with an inharmonicity of 0.0001 is +3.7.
- **Without `JOIN_CODE`, one stranger can fill the server.** With 2 GB it took 28 accounts and 90 s,
  and then another account's upload got 507. With a code, 3,000 wrong guesses took 1.1 s.
