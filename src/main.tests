// These tests run the real server on a simulated network, disk and clock.
import tasks
import server/request_search
import server/scenarios {
  Reply, TestClient, anonymous, as_user, becomes_true, checkpoint, consistently,
  count_files_containing, count_writes_containing, day, kill, run_command, set_disk_fault, start,
  stored_rows, wait,
}
import server/verbs { Verbs }
import ./scenes/client {
  File, SheetRow, answers, count_with, faint_lower_octave, log_in, post_form, save_tuning,
  set_up_customer, sheet_rows, short_tone, sign_up, sine_file, text_part, thumped, upload,
  built_in_names, tuning_names,
}
import ./sounds { Tone, silence, sine }

pub fn with_settings(variables: [Str], scene: fn()) {
  scenarios.run(main, settings: variables, scene)
}

pub fn with_server(scene: fn()) { with_settings(["WORKERS=2"], scene) }

pub fn with_stopped_server(scene: fn()) { scenarios.run(main, autostart: false, scene) }

test "a form that can't be used is refused whole" with scenarios {
  with_server(() => {
    ann = sign_up("ann")
    expect upload(anonymous(), "", [File {}]).status() == 401
    expect upload(ann, "", []).status() == 400
    expect upload(ann, "c".repeat(101), [File {}]).status() == 400
    expect upload(ann, "", [File {}, File { name: "n".repeat(256) }]).status() == 400
    expect upload(ann, "", [File {}, File { field: "kazoo" }]).text_at("error") == "unknown_tuning"
    expect upload(ann, "", [File {}, File { bytes: List.filled(4_000_001, 0) }]).status() == 413
    expect ann.post("/recordings", "\{}").status() == 415
    expect ann.get("/recordings").int_at("recordings.size") == 0
  })
}

test "a file that's short or malformed is rejected at once, and the others are kept"
    with scenarios {
  with_server(() => {
    files = [File { field: "bass" }, File { bytes: copy "RIFF....".bytes }, File {}]
    reply = upload(sign_up("ann"), "", files)
    expect reply.status() == 202
    expect reply.text_at("recordings.0.status") == "rejected"
    expect reply.text_at("recordings.0.reason") == "too_short"
    expect reply.text_at("recordings.1.reason") == "bad_header"
    expect reply.text_at("recordings.2.status") == "waiting"
  })
}

// Stands in for a release from before `out_of_range`. It has no queue, so a recording waits until
// the test has it measured at 150 Hz.
fn earlier_release() {
  with slots.Slots = slots.SlotTable.new(), saved_state.Store = saved_state_disk.open(database) {
    http.serve("127.0.0.1", scenarios.port, http.Config {}, sign_in, http.coded_errors, router => {
      accounts.add_routes(edit router, :open)
      uploads.add_routes(edit router)
      router.write("POST /measure/:id", measure_at_150_hz)
    }, store: database.upkeep())
  }
}

fn measure_at_150_hz(caller: http.SignedIn<Text>, request: http.Request, id: Str) -> http.Response {
  database.write(request, caller, (state, tx) => {
    state.record_outcome(
      access.writer_for(tx),
      id,
      :measured(sounds.at_440(:violin).reading_of(150)),
    )
    http.empty(204)
  })
}

fn either_release() -> u8 {
  if Env.get("RELEASE") != "earlier" { return main() }
  earlier_release() catch e { panic("the earlier release failed: {e}") }
  0
}

test "a stored reading stays however far out it is, and a waiting recording gets today's range"
    with scenarios {
  scenarios.run(either_release, settings: ["RELEASE=earlier"], () => {
    ann = sign_up("ann")
    file = File { bytes: sine(150.0).sound().file() }
    id = upload(ann, "", [file, file]).text_at("recordings.0.id")
    expect ann.post("/measure/{id}", "").status() == 204

    start(["RELEASE=this"])
    _ = upload(ann, "", [file])
    expect becomes_true(1s, () => count_with(ann, "waiting") == 0)

    stored = `{"note":"G3","target_hz":195.9977,"estimate_hz":150.0000,"cents":-463.0}`
    expect ann.get("/recordings/{id}").json_at("reading") == stored
    expect ann.get("/recordings").json_at("recordings.0.reading") == stored
    rows = sheet_rows(ann)
    expect rows.map(row => "{row.note},{row.cents},{row.reason}")
      == ["G3,-463.0,", ",,out_of_range", ",,out_of_range"]
  })
}

test "a4_hz applies to every file in its form, and is 440 if it's missing or empty" with scenarios {
  with_server(() => {
    ann = sign_up("ann")
    files = [sine_file("violin", 442.0), sine_file("violin", 440.0), sine_file("cello", 65.7037)]
    expect upload(ann, "", files, a4: ["442"]).body.count(`"a4_hz":442.0,`) == 3
    expect upload(ann, "", files[..1]).json_at("recordings.0.a4_hz") == "440.0"
    expect upload(ann, "", files[..1], a4: [""]).json_at("recordings.0.a4_hz") == "440.0"
    expect answers(ann) == [
      "A4 442.0000 0.0", "A4 442.0000 -7.9", "C2 65.7037 0.0", "A4 440.0000 7.9", "A4 440.0000 7.9",
    ]

    listed = ann.get("/recordings")
    expect List.filled_by(5, i => listed.json_at("recordings.{i}.a4_hz"))
      == ["442.0", "442.0", "442.0", "440.0", "440.0"]
  })
}

test "any other text field is ignored, even one that's named for a tuning" with scenarios {
  with_server(() => {
    ann = sign_up("ann")
    file = File { bytes: sounds.pluck(442.0).sound().file() }
    reply = post_form(ann, [file.form_part(), text_part("a4", "442"), text_part("cello", "hello")])
    expect reply.status() == 202 and reply.int_at("recordings.size") == 1
    expect answers(ann) == ["A4 440.0000 7.9"]
  })
}

test "the nearest note, the range and the shortest recording all follow a4_hz" with scenarios {
  with_server(() => {
    (baroque, modern) = (sign_up("baroque"), sign_up("modern"))
    files = [sine_file("violin", 161.0), sine_file("violin", 720.0), sine_file("violin", 350.0)]
    _ = upload(baroque, "", files, a4: ["415"])
    _ = upload(modern, "", files)
    expect answers(baroque) == ["G3 184.8615 -239.3", "out_of_range", "A4 415.0000 -294.9"]
    expect answers(modern) == ["out_of_range", "E5 659.2551 152.6", "D4 293.6648 303.8"]

    (a4, enough) = each(("415", 478), ("440", 451))
    cut = [enough - 1, enough].map(count => File { bytes: files[2].bytes[..8 + 2 * count] })
    reply = upload(baroque, "", cut, a4: [a4])
    expect reply.text_at("recordings.0.reason") == "too_short"
    expect reply.text_at("recordings.1.status") == "waiting"
  })
}

test "an a4_hz that isn't even text is a bad one" with scenarios {
  with_server(() => {
    reply = post_form(sign_up("ann"), [text_part("a4_hz", concat(["442", [0xa0]]))])
    expect reply.status() == 400 and reply.text_at("error") == "bad_a4"
  })
}

test "a form with a bad a4_hz, or two, is refused whole" with scenarios {
  with_server(() => {
    ann = sign_up("ann")
    for values in ["389.9", "470.1", "442.25", "442,5", "high", "442&442", "442&", "&"] {
      reply = upload(ann, "", [File {}, File {}], a4: values.split('&').list())
      expect reply.status() == 400 and reply.text_at("error") == "bad_a4"
    }

    expect ann.get("/recordings").int_at("recordings.size") == 0
    for (sent, shown) in [("390", "390.0"), ("415.3", "415.3"), ("470.0", "470.0")] {
      expect upload(ann, "", [File {}], a4: [sent]).json_at("recordings.0.a4_hz") == shown
    }
  })
}

const pure_body = `{"strings":[{"note":"G3","offset":-3.9},{"note":"D4","offset":-2},{"note":"A4"},{"note":"E5","offset":2}]}`
const pure_listed = `{"name":"pure","built_in":false,"strings":[{"note":"G3","offset":-3.9},{"note":"D4","offset":-2.0},{"note":"A4","offset":0.0},{"note":"E5","offset":2.0}]}`

fn is_bad_tuning(reply: Reply, saying: Str) -> Bool {
  reply.status() == 400
    and reply.text_at("error") == "bad_tuning"
    and reply.text_at("message").contains(saying)
}

test "a bad tuning is refused with what's wrong, and changes nothing" with scenarios {
  with_server(() => {
    ann = sign_up("ann")
    expect ann.put("/tunings/pure", pure_body).body == pure_listed

    twelve = "B0 C1 D1 E1 F1 G1 A1 B1 C2 D2 E2 A5"
    for spelled in ["", "{twelve} F2"] {
      expect is_bad_tuning(save_tuning(ann, "pure", spelled), "1 to 12")
    }

    for spelled in ["D#2 Eb2", "A4 D4 A4"] {
      expect is_bad_tuning(save_tuning(ann, "pure", spelled), "same note")
    }

    for note in ["Bb0", "A#5", "Cb3", "H2", "g3"] {
      expect is_bad_tuning(save_tuning(ann, "pure", note), "B0 to A5")
    }

    for offset in ["30.1", "-30.1", "1.25", "null", `"2"`, "1e999"] {
      expect is_bad_tuning(ann.put("/tunings/pure", pure_body.replace("-3.9", offset)), "offset")
    }

    expect is_bad_tuning(ann.put("/tunings/pure", pure_body.replace("offset", "ofset")), "ofset")
    for body in [
      "",
      "G3",
      "\{}",
      "[]",
      `{"strings":null}`,
      `{"strings":["G3"]}`,
      `{"strings":[{}]}`,
      `{"strings":[{"note":"G3","note":"A4"}]}`,
      pure_listed,
    ] {
      expect is_bad_tuning(ann.put("/tunings/pure", body), "")
    }

    long = "a_1".repeat(14)
    for name in [
      "violin",
      "class",
      "a4_hz",
      "Pure",
      "5ths",
      "_a",
      "a-b",
      "a%2Fb",
      "%C3%A9",
      long[..41],
    ] {
      expect is_bad_tuning(ann.put("/tunings/{name}", pure_body), "name")
    }

    expect tuning_names(ann) == "{built_in_names} pure"
    expect ann.get("/tunings").json_at("tunings.6") == pure_listed

    expect save_tuning(ann, long[..40], twelve).status() == 200
    expect ann.put("/tunings/a", pure_body.replace("-3.9", "-30").replace(":2}", ":30.0}")).status()
      == 200
  })
}

test "of several that would be the 100th tuning, one is saved, and replacing still works"
    with scenarios {
  with_server(() => {
    ann = sign_up("ann")
    _ = ann.put("/tunings/pure", pure_body)
    for i in 0..98 { _ = save_tuning(ann, "old{i}", "A4") }
    statuses = tasks.map_index(3, i => save_tuning(ann, "new{i}", "A4").status())
    expect statuses.sorted() == [200, 409, 409]
    expect save_tuning(ann, "pure", "D4").status() == 200
    expect ann.get("/tunings").int_at("tunings.size") == 106
    expect save_tuning(sign_up("bo"), "new0", "A4").status() == 200
  })
}

test "a file is measured against the tuning of mine that its field names" with scenarios {
  with_server(() => {
    ann = sign_up("ann")
    _ = save_tuning(ann, "half_down", "Eb2 Ab2 Db3 Gb3 Bb3 Eb4")
    _ = save_tuning(ann, "ukulele", "G4 C4 E4 A4")
    _ = save_tuning(ann, "bass5", "B0 E1 A1 D2 G2")
    _ = upload(ann, "", [
      sine_file("half_down", 77.7817),
      sine_file("ukulele", 230.0),
      sine_file("ukulele", 220.0),
      sine_file("bass5", 30.8677),
      sine_file("bass", 30.8677),
    ])

    expect answers(ann)
      == ["Eb2 77.7817 0.0", "C4 261.6256 -223.0", "out_of_range", "B0 30.8677 0.0", "out_of_range"]
  })
}

test "a low E in hiss gets the same reading as bass and as a saved copy of it" with scenarios {
  with_server(() => {
    ann = sign_up("ann")
    _ = save_tuning(ann, "my_bass", "G2 D2 A1 E1")
    bytes = Tone { hertz: 41.2034, rate: 44_100, seconds: 1.0, hiss: 800.0 }.sound().file()
    _ = upload(ann, "", [File { field: "bass", bytes }, File { field: "my_bass", bytes }])
    expect answers(ann).all(answer => answer.starts_with("E1 41.2034 "))

    listed = ann.get("/recordings")
    expect listed.json_at("recordings.0.reading") == listed.json_at("recordings.1.reading")
  })
}

test "a string's offset moves its target, at the form's a4_hz" with scenarios {
  with_server(() => {
    ann = sign_up("ann")
    _ = ann.put("/tunings/pure", pure_body)
    files = [sine_file("pure", 196.4444), sine_file("violin", 196.4444), sine_file("pure", 663.0)]
    _ = upload(ann, "", files, a4: ["442"])
    expect answers(ann) == ["G3 196.4456 0.0", "G3 196.8886 -3.9", "E5 663.0172 0.0"]
  })
}

test "the shortest recording that any tuning takes gets its reading" with scenarios {
  with_server(() => {
    ann = sign_up("ann")
    _ = ann.put("/tunings/top", `{"strings":[{"note":"A5","offset":30}]}`)
    bytes = Tone { hertz: 956.4309, harmonics: [4_000.0] }.sound().file()
    files = [16, 17].map(count => File { field: "top", bytes: bytes[..8 + 2 * count] })
    _ = upload(ann, "", files, a4: ["470"])
    expect answers(ann) == ["too_short", "A5 956.4309 0.0"]
  })
}

test "a form that races a change to its tuning gets one version of it, for all of its files"
    with scenarios {
  with_server(() => {
    ann = sign_up("ann")
    _ = save_tuning(ann, "open", "A3")
    files = List.filled(2, File { field: "open", bytes: short_tone(220.0) })
    statuses = simulate(only: [], () => tasks.map_index(3, i => match i {
      0 => upload(ann, "", files).status()
      1 => save_tuning(ann, "open", "B3").status()
      else => ann.delete("/tunings/open").status()
    }))

    expect statuses == [202, 200, 204] or statuses == [400, 200, 204]
    found = answers(ann)
    if statuses[0] == 400 {
      expect found.is_empty()
    } else {
      expect found == ["A3 220.0000 0.0", "A3 220.0000 0.0"]
        or found == ["B3 246.9417 -200.0", "B3 246.9417 -200.0"]
    }
  })
}

test "skip_ms leaves out a thump, and is 0 if it's missing or empty" with scenarios {
  with_server(() => {
    (ann, files) = (sign_up("ann"), [thumped("guitar", 110.0)])
    replies = [
      upload(ann, "", files, skip: ["300"]),
      upload(ann, "", files),
      upload(ann, "", files, skip: [""]),
      upload(ann, "", files, skip: ["0"]),
    ]
    expect replies.map(reply => reply.json_at("recordings.0.skip_ms")) == ["300", "0", "0", "0"]
    expect answers(ann) == ["A2 110.0000 0.0", "no_pitch", "no_pitch", "no_pitch"]

    listed = ann.get("/recordings")
    expect List.filled_by(4, i => listed.int_at("recordings.{i}.skip_ms")) == [300, 0, 0, 0]
    expect ann.get("/recordings/{listed.text_at("recordings.0.id")}").int_at("skip_ms") == 300
  })
}

test "skip_ms applies to every file in its form, and to no other form" with scenarios {
  with_server(() => {
    (ann, bo) = (sign_up("ann"), sign_up("bo"))
    files = [
      File { bytes: sine(430.0).sound().then(sine(440.0).sound()).file() },
      File { bytes: sine(440.0).sound().then(silence(44_100)).file() },
    ]
    statuses = tasks.map_index(2, i => {
      reply = if i == 0 { upload(ann, "", files, skip: ["1000"]) } else { upload(bo, "", files) }
      reply.status()
    })

    expect statuses == [202, 202]
    expect answers(ann) == ["A4 440.0000 0.0", "no_pitch"]
    expect answers(bo) == ["A4 440.0000 -19.3", "A4 440.0000 0.0"]
  })
}

test "a form with a bad skip_ms, or two, is refused whole" with scenarios {
  with_server(() => {
    ann = sign_up("ann")
    long = File { bytes: Tone { ..sine(440.0), seconds: 12.0 }.sound().file() }
    for values in ["10001", "-1", "0.5", "300.0", "0300", "300ms", "300&300", "300&", "&"] {
      reply = upload(ann, "", [long, File {}], skip: values.split('&').list())
      expect reply.status() == 400 and reply.text_at("error") == "bad_skip"
    }

    expect ann.get("/recordings").int_at("recordings.size") == 0
    for sent in ["1", "10000"] {
      expect upload(ann, "", [long], skip: [sent]).json_at("recordings.0.skip_ms") == sent
    }

    expect answers(ann) == ["A4 440.0000 0.0", "A4 440.0000 0.0"]
  })
}

test "a skip_ms that isn't even text is a bad one" with scenarios {
  with_server(() => {
    reply = post_form(sign_up("ann"), [text_part("skip_ms", concat(["300", [0xa0]]))])
    expect reply.status() == 400 and reply.text_at("error") == "bad_skip"
  })
}

// Two periods of a violin's G are 451 samples, and the skip is 44,100.
test "a file that the skip leaves too short is rejected at once, and the others are kept"
    with scenarios {
  with_server(() => {
    ann = sign_up("ann")
    sound = Tone { ..sine(440.0), seconds: 2.0 }.sound()
    files = [22_050, 44_100, 44_550, 44_551].map(count => File { bytes: sound.first(count).file() })
    expect upload(ann, "", files, skip: ["1000"]).body.count(`"reason":"too_short"`) == 3
    expect answers(ann) == ["too_short", "too_short", "too_short", "A4 440.0000 0.0"]
  })
}

test "a tuning may still be named skip_ms, and its files can be skipped" with scenarios {
  with_server(() => {
    (ann, files) = (sign_up("ann"), [thumped("skip_ms", 110.0)])
    expect save_tuning(ann, "skip_ms", "E2 A2").status() == 200
    _ = upload(ann, "", files)
    _ = upload(ann, "", files, skip: ["300"])
    expect answers(ann) == ["no_pitch", "A2 110.0000 0.0"]
  })
}

// This sends thousands of generated requests, and fails if one breaks a rule in state.stet, causes
// a panic or gets a 500.
test "no sequence of requests breaks a rule" (seed: request_search.Seed) with scenarios {
  request_search.run(with_server, seed, set_up_customer)
}
