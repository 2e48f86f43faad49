# Reviews

Bugs 1 to 4 below have been fixed. README.md says where each fix stops.

## 2027-01-07, of 6254251

Two bugs. Both show when a low string's recording has a quiet moment before the note, as most will.

**Tried, on the built server, with no other fault found:** odd class and file names, the edges of
`skip_ms`, `a4_hz` and a tuning's JSON, paging, a stranger's ids and cursor, a repeated upload, a form
cut short, the join code, and an account that's deleted while busy or made again. Six of the largest
forms at once, both quotas on recordings, and a kill with 1 GB or 99,000 files waiting: a shop's
check took 1.2 s at most, and no answer was lost. Some 20,000 synthesized strings at 8 to 96 kHz:
bright, clipped, faint, offset, two periods long, or in hiss, hum or rumble. No real instrument was
tried, nor an upgrade from old data.

This makes the bugs' files. Each is two seconds of an in-tune string that dies away. `silence` is
22050 for half a second of quiet before it, or 0 for none.

    import math, struct
    def pluck(hz, levels, decay, wave, silence):
        note = [round(math.exp(-decay * i / 44100) * sum(a * wave(math.tau * hz * k * i / 44100)
                for k, a in enumerate(levels, 1))) for i in range(88200)]
        return b"STRG" + struct.pack(f"<I{silence + 88200}h", 44100, *[0] * silence, *note)

### Bug 1: after silence, an ambiguous string is reported as another string

With `wave=math.sin`, at the default ratio:

| Tuning | `hz`, `levels`, `decay` | Power in the harmonic | No silence | After silence |
|-|-|-|-|-|
| `guitar` | 82.4069, [1000, 0, 6000], 3 | 97.3% | `ambiguous` | **B3, +2.0** |
| `bass` | 41.2034, [1200, 6000], 5 | 96.2% | `ambiguous` | **D2, +199.9** |
| `bass` | 41.2034, [1500, 6000], 10 | 94.1% | E1, 0.0 | **D2, +199.7** |

The right answer is `ambiguous`, or the low E. SPEC.md wants a doubtful octave rejected, and NOTES.md
names a low E reported as an in-tune B as what its rule prevents. README.md allows a reading at a
harmonic from about 99% of the power, or less in a rumble or a note of a few periods. These have no
rumble, and the first is still at a tenth of its amplitude after 60 periods.

It's rare. Of 500 strings of varied timbre at a `decay` of 5, silence got 2 of a bass's low Es
measured at a harmonic, 2 of a cello's Cs and 1 of a guitar's low Es. Without it, none was.

### Bug 2: after silence, an in-tune low string reads up to 10 cents sharp

With `wave=math.cos` and `levels=[4000 / k for k in range(1, 7)]`:

| Tuning | `hz`, `decay` | No silence | After silence |
|-|-|-|-|
| `bass` | 41.2034, 5 | E1, 0.0 | **E1, +10.5** |
| `bass` | 41.2034, 3 | E1, 0.0 | **E1, +3.1** |
| `cello` | 65.4064, 5 | C2, 0.0 | **C2, +3.3** |
| `guitar` | 82.4069, 5 | E2, 0.0 | **E2, +2.6** |

The right answer is 0.0, to within the half a cent that README.md gives for a string that dies away.
The pitch never moves, the harmonics are exact, and silence is no other sound.

- It doesn't need digital silence or those phases. The tests' own bass E that dies away in hiss, at
  44,100 Hz with half a second of that hiss before it, was over half a cent out 27 times in 100, and
  by up to 1.9. Without the wait, it never was.
- If the first row's note takes 5 ms to rise, it reads +2.7 after silence, and -2.0 with none.

In both bugs, `skip_ms=300` changes nothing. `skip_ms=600`, which cuts into the note, gives the answer
in the "No silence" column.

### For the owner to decide

README.md or NOTES.md admits each of these gaps, at least in general. Each gave no warning.

- **A thump can be read as a string.** With no skip, 0.3 s of 80 Hz at amplitude 30,000 and a `decay`
  of 20, and then a guitar's in-tune high E, is E2, -3.7. With a thump of 100 Hz, its in-tune G is A2,
  -191.9. A pupil would tighten that string.
- **Hum can be read as a flat string.** A file with only faint 60 Hz hum is a cello's C2, -149.4, and
  50 Hz is a bass's A1, -165.0. A skip that's longer than the note can leave just that. A guitar's D
  with 60 Hz at 40% is E2, -197.7.
- **Faint hum matters if the recorder is left running.** A bass's in-tune G with a `decay` of 2, and
  50 Hz at 5% of its first amplitude, is A1, -199.8 in a file of 10 s. NOTES.md says that hum at 5%
  made no difference.
- **One string can be read as another.** A guitar's B and high E together are E2, -0.7. Its low E with
  99.3% of the power in the third harmonic is B3, +1.9.
- **A stiff string reads sharp.** A guitar's A with an inharmonicity of 0.0001 is +3.7.
- **Without `JOIN_CODE`, one stranger can fill the server.** With 2 GB it took 28 accounts and 90 s,
  and then another account's upload got 507. With a code, 3,000 wrong guesses took 1.1 s.

## 2027-01-07, of 31f95fb

Two more bugs, numbered on from those above. The code hasn't changed since. Neither needs silence
before the note, and both reach the high strings. README.md warns in general that other sounds aren't
separated, but in these the pitch that's reported is neither the string's nor the other sound's.

**Tried, on the built server, with no other fault found:**
- Data that the last two releases' own builds wrote in turn, with 20,000 answers and a backlog, and
  kills while today's release opened it. No answer changed, and each waiting recording got its own.
  The last release starts on the data until a skip has been stored, and then refuses, losing nothing.
- Two servers on one folder, and each of the data's files halved, removed or with a byte changed. The
  server refused to start, or had all of its recordings. One whose audio was damaged stays `waiting`,
  can't be deleted and stalls its own account's removal, which the log says. Others aren't affected.
- A sheet of 99,900 long rows (53 MB in 0.4 s), a browser's blank file input, eight uploads at once
  under one `idempotency-key`, and twelve callers who upload and delete at once.
- Some 30,000 synthesized strings, most of them with clicks, whines or hiss. The rest had vibrato,
  beats or a swell, or were plucked again, cut off, 45 s long, at 192 kHz, in a tuning from B0 to A5,
  or at a ratio of 0.94 or 1. No real instrument was tried.

This makes the bugs' files. Every string is in tune, and the ratio is the default.

    import math, random, struct
    def sound(hz, levels, decay, count, rate=44100):
        return [math.exp(-decay * i / rate) * sum(a * math.sin(math.tau * hz * k * i / rate)
                for k, a in enumerate(levels, 1)) for i in range(count)]
    def string(hz, level=4000):
        return sound(hz, [level / k for k in range(1, 7)], 3, 88200)
    def noise(level, seed, count):
        draw = random.Random(seed)
        return [draw.gauss(0, level) for _ in range(count)]
    def mix(note, other, rate=44100):  # The two end together.
        other = [0] * (len(note) - len(other)) + other
        samples = [max(-32768, min(32767, round(a + b))) for a, b in zip(note, other)]
        return b"STRG" + struct.pack(f"<I{len(samples)}h", rate, *samples)

### Bug 3: a click at the end gets a string read as a lower one

Each file is `mix(note, click)`: two seconds of a string, with a loud click in the last 3 to 10 ms,
as from the recorder's stop button.

| Tuning | `note` | `click` | No click | With it |
|-|-|-|-|-|
| `guitar` | `string(329.6276)` | `noise(12000, 2, 441)` | E4, 0.0 | **A2, -2.0** |
| `guitar` | `string(246.9417)` | `noise(12000, 0, 441)` | B3, 0.0 | **E2, -2.0** |
| `guitar` | `string(195.9977)` | `noise(12000, 5, 441)` | G3, 0.0 | **A2, -200.0** |
| `violin` | `string(440, 2000)` | `sound(3000, [30000], 1000, 132)` | A4, 0.0 | **G3, +200.0** |
| `violin` | `string(659.2551, 2000)` | `sound(3000, [30000], 1000, 132)` | E5, 0.0 | **D4, +200.0** |

The right answer is the string's own note, or a rejection. These are a half or a third of its pitch,
at which nothing is sounding, and SPEC.md wants a doubtful octave rejected. A pupil who's told that
the G is 200 cents flat would tighten it.

- Over seeds 0 to 99, the first three rows were read as another string 58, 48 and 25 times, and
  rejected otherwise. These clicks have 31% to 43% of the file's energy. With the noise at 6000, none
  of 270 strings was misread, but 130 were `ambiguous`.
- The same clicks 0.2 s earlier give `no_pitch`, or the right reading.
- `skip_ms` can't leave out the end. The fourth row is still G3, +200.0 with `skip_ms=100`.

### Bug 4: a faint whine, or heavy hiss, puts a reading 15 to 45 cents out

Each file is `mix(note, other)`. The whines are steady, as from a screen or a power supply, and have
2% to 4% of the file's energy.

| Tuning | `note` | `other` | At half its level | With it |
|-|-|-|-|-|
| `guitar` | `string(329.6276)` | `sound(15734, [300], 0, 88200)` | E4, -0.1 | **E4, +25.8** |
| `violin` | `string(293.6648)` | `sound(6000, [200], 0, 88200)` | D4, +0.1 | **D4, +23.8** |
| `violin` | `string(659.2551)` | `sound(15625, [200], 0, 88200)` | E5, +0.4 | **E5, -15.9** |
| `violin` | `string(440)` | `sound(10000, [200], 0, 88200)` | A4, 0.0 | **A4, -14.8** |

The right answer is within a cent of 0.0, which is what each file's first second gives by itself, or
else a rejection. The note is right and the cents are believable, so nobody would doubt them.

Hiss alone does it too, where README.md gives half a cent. As `violin`,
`mix(sound(195.9977, [6000], 3, 8000, 8000), noise(1000, 133, 8000), 8000)` is **G3, -40.8**. Over
seeds 0 to 299, 290 were within a cent and the other 10 were 26 to 41 cents out, with none between and
none rejected. That's five times the level of the tests' hiss. With a little more, it happened 4 times
in 300 at 16,000 Hz, and once in 360 strings at 44,100 Hz.

### For the owner to decide

- **`AMBIGUITY_RATIO=1` is accepted, and all but turns the check off.** Of 180 strings with 97% of
  their power in the second harmonic, none was then `ambiguous`, and 90 were read an octave up, such as
  a bass's E as D2, +200.2. At 0.94, all were `ambiguous`.
- **A deleted account's file names stay on the disk for a while.** They were in the data folder two
  minutes later, and gone after a restart. The store erases them within a day, and NOTES.md says only
  that they're deleted.
