// Saving a tuning, and measuring a file against it.
import tasks
import server/scenarios { Reply }
import /src/main { with_server }
import /src/sounds { Tone }
import ./client {
  built_in_names, File, answers, save_tuning, short_tone, sign_up, sine_file, thumped, tuning_names,
  upload,
}

const pure_body = `{"strings":[{"note":"G3","offset":-3.9},{"note":"D4","offset":-2},{"note":"A4"},{"note":"E5","offset":2}]}`
const pure_listed = `{"name":"pure","built_in":false,"strings":[{"note":"G3","offset":-3.9},{"note":"D4","offset":-2.0},{"note":"A4","offset":0.0},{"note":"E5","offset":2.0}]}`

fn is_bad_tuning(reply: Reply, saying: Str) -> Bool {
  reply.status() == 400
    and reply.text_at("error") == "bad_tuning"
    and reply.text_at("message").contains(saying)
}

test "a bad tuning is refused with what's wrong, and changes nothing" with scenarios {
  with_server(() => {
    ann = sign_up("ann")
    expect ann.put("/tunings/pure", pure_body).body == pure_listed

    twelve = "B0 C1 D1 E1 F1 G1 A1 B1 C2 D2 E2 A5"
    for spelled in ["", "{twelve} F2"] {
      expect is_bad_tuning(save_tuning(ann, "pure", spelled), "1 to 12")
    }

    for spelled in ["D#2 Eb2", "A4 D4 A4"] {
      expect is_bad_tuning(save_tuning(ann, "pure", spelled), "same note")
    }

    for note in ["Bb0", "A#5", "Cb3", "H2", "g3"] {
      expect is_bad_tuning(save_tuning(ann, "pure", note), "B0 to A5")
    }

    for offset in ["30.1", "-30.1", "1.25", "null", `"2"`, "1e999"] {
      expect is_bad_tuning(ann.put("/tunings/pure", pure_body.replace("-3.9", offset)), "offset")
    }

    expect is_bad_tuning(ann.put("/tunings/pure", pure_body.replace("offset", "ofset")), "ofset")
    for body in [
      "",
      "G3",
      "\{}",
      "[]",
      `{"strings":null}`,
      `{"strings":["G3"]}`,
      `{"strings":[{}]}`,
      `{"strings":[{"note":"G3","note":"A4"}]}`,
      pure_listed,
    ] {
      expect is_bad_tuning(ann.put("/tunings/pure", body), "")
    }

    long = "a_1".repeat(14)
    for name in [
      "violin",
      "class",
      "a4_hz",
      "Pure",
      "5ths",
      "_a",
      "a-b",
      "a%2Fb",
      "%C3%A9",
      long[..41],
    ] {
      expect is_bad_tuning(ann.put("/tunings/{name}", pure_body), "name")
    }

    expect tuning_names(ann) == "{built_in_names} pure"
    expect ann.get("/tunings").json_at("tunings.6") == pure_listed

    expect save_tuning(ann, long[..40], twelve).status() == 200
    expect ann.put("/tunings/a", pure_body.replace("-3.9", "-30").replace(":2}", ":30.0}")).status()
      == 200
  })
}

test "of several that would be the 100th tuning, one is saved, and replacing still works"
    with scenarios {
  with_server(() => {
    ann = sign_up("ann")
    _ = ann.put("/tunings/pure", pure_body)
    for i in 0..98 { _ = save_tuning(ann, "old{i}", "A4") }
    statuses = tasks.map_index(3, i => save_tuning(ann, "new{i}", "A4").status())
    expect statuses.sorted() == [200, 409, 409]
    expect save_tuning(ann, "pure", "D4").status() == 200
    expect ann.get("/tunings").int_at("tunings.size") == 106
    expect save_tuning(sign_up("bo"), "new0", "A4").status() == 200
  })
}

test "a file is measured against the tuning of mine that its field names" with scenarios {
  with_server(() => {
    ann = sign_up("ann")
    _ = save_tuning(ann, "half_down", "Eb2 Ab2 Db3 Gb3 Bb3 Eb4")
    _ = save_tuning(ann, "ukulele", "G4 C4 E4 A4")
    _ = save_tuning(ann, "bass5", "B0 E1 A1 D2 G2")
    _ = upload(ann, "", [
      sine_file("half_down", 77.7817),
      sine_file("ukulele", 230.0),
      sine_file("ukulele", 220.0),
      sine_file("bass5", 30.8677),
      sine_file("bass", 30.8677),
    ])

    expect answers(ann)
      == ["Eb2 77.7817 0.0", "C4 261.6256 -223.0", "out_of_range", "B0 30.8677 0.0", "out_of_range"]
  })
}

test "a low E in hiss gets the same reading as bass and as a saved copy of it" with scenarios {
  with_server(() => {
    ann = sign_up("ann")
    _ = save_tuning(ann, "my_bass", "G2 D2 A1 E1")
    bytes = Tone { hertz: 41.2034, rate: 44_100, seconds: 1.0, hiss: 800.0 }.sound().file()
    _ = upload(ann, "", [File { field: "bass", bytes }, File { field: "my_bass", bytes }])
    expect answers(ann).all(answer => answer.starts_with("E1 41.2034 "))

    listed = ann.get("/recordings")
    expect listed.json_at("recordings.0.reading") == listed.json_at("recordings.1.reading")
  })
}

test "a string's offset moves its target, at the form's a4_hz" with scenarios {
  with_server(() => {
    ann = sign_up("ann")
    _ = ann.put("/tunings/pure", pure_body)
    files = [sine_file("pure", 196.4444), sine_file("violin", 196.4444), sine_file("pure", 663.0)]
    _ = upload(ann, "", files, a4: ["442"])
    expect answers(ann) == ["G3 196.4456 0.0", "G3 196.8886 -3.9", "E5 663.0172 0.0"]
  })
}

test "the shortest recording that any tuning takes gets its reading" with scenarios {
  with_server(() => {
    ann = sign_up("ann")
    _ = ann.put("/tunings/top", `{"strings":[{"note":"A5","offset":30}]}`)
    bytes = Tone { hertz: 956.4309, harmonics: [4_000.0] }.sound().file()
    files = [16, 17].map(count => File { field: "top", bytes: bytes[..8 + 2 * count] })
    _ = upload(ann, "", files, a4: ["470"])
    expect answers(ann) == ["too_short", "A5 956.4309 0.0"]
  })
}

test "a form that races a change to its tuning gets one version of it, for all of its files"
    with scenarios {
  with_server(() => {
    ann = sign_up("ann")
    _ = save_tuning(ann, "open", "A3")
    files = List.filled(2, File { field: "open", bytes: short_tone(220.0) })
    statuses = simulate(only: [], () => tasks.map_index(3, i => match i {
      0 => upload(ann, "", files).status()
      1 => save_tuning(ann, "open", "B3").status()
      else => ann.delete("/tunings/open").status()
    }))

    expect statuses == [202, 200, 204] or statuses == [400, 200, 204]
    found = answers(ann)
    if statuses[0] == 400 {
      expect found.is_empty()
    } else {
      expect found == ["A3 220.0000 0.0", "A3 220.0000 0.0"]
        or found == ["B3 246.9417 -200.0", "B3 246.9417 -200.0"]
    }
  })
}

test "a tuning may still be named skip_ms, and its files can be skipped" with scenarios {
  with_server(() => {
    (ann, files) = (sign_up("ann"), [thumped("skip_ms", 110.0)])
    expect save_tuning(ann, "skip_ms", "E2 A2").status() == 200
    _ = upload(ann, "", files)
    _ = upload(ann, "", files, skip: ["300"])
    expect answers(ann) == ["no_pitch", "A2 110.0000 0.0"]
  })
}
