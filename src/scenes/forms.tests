// What an upload's form may hold: its files, its `a4_hz` and its `skip_ms`.
import tasks
import server/scenarios { anonymous }
import /src/main { with_server }
import /src/sounds { Tone, silence, sine }
import ./client { File, answers, post_form, sign_up, sine_file, text_part, thumped, upload }

test "a form that can't be used is refused whole" with scenarios {
  with_server(() => {
    ann = sign_up("ann")
    expect upload(anonymous(), "", [File {}]).status() == 401
    expect upload(ann, "", []).status() == 400
    expect upload(ann, "c".repeat(101), [File {}]).status() == 400
    expect upload(ann, "", [File {}, File { name: "n".repeat(256) }]).status() == 400
    expect upload(ann, "", [File {}, File { field: "kazoo" }]).text_at("error") == "unknown_tuning"
    expect upload(ann, "", [File {}, File { bytes: List.filled(4_000_001, 0) }]).status() == 413
    expect ann.post("/recordings", "\{}").status() == 415
    expect ann.get("/recordings").int_at("recordings.size") == 0
  })
}

test "a file that's short or malformed is rejected at once, and the others are kept"
    with scenarios {
  with_server(() => {
    files = [File { field: "bass" }, File { bytes: copy "RIFF....".bytes }, File {}]
    reply = upload(sign_up("ann"), "", files)
    expect reply.status() == 202
    expect reply.text_at("recordings.0.status") == "rejected"
    expect reply.text_at("recordings.0.reason") == "too_short"
    expect reply.text_at("recordings.1.reason") == "bad_header"
    expect reply.text_at("recordings.2.status") == "waiting"
  })
}

test "any other text field is ignored, even one that's named for a tuning" with scenarios {
  with_server(() => {
    ann = sign_up("ann")
    file = File { bytes: sounds.pluck(442.0).sound().file() }
    reply = post_form(ann, [file.form_part(), text_part("a4", "442"), text_part("cello", "hello")])
    expect reply.status() == 202 and reply.int_at("recordings.size") == 1
    expect answers(ann) == ["A4 440.0000 7.9"]
  })
}

test "a4_hz applies to every file in its form, and is 440 if it's missing or empty" with scenarios {
  with_server(() => {
    ann = sign_up("ann")
    files = [sine_file("violin", 442.0), sine_file("violin", 440.0), sine_file("cello", 65.7037)]
    expect upload(ann, "", files, a4: ["442"]).body.count(`"a4_hz":442.0,`) == 3
    expect upload(ann, "", files[..1]).json_at("recordings.0.a4_hz") == "440.0"
    expect upload(ann, "", files[..1], a4: [""]).json_at("recordings.0.a4_hz") == "440.0"
    expect answers(ann) == [
      "A4 442.0000 0.0", "A4 442.0000 -7.9", "C2 65.7037 0.0", "A4 440.0000 7.9", "A4 440.0000 7.9",
    ]

    listed = ann.get("/recordings")
    expect List.filled_by(5, i => listed.json_at("recordings.{i}.a4_hz"))
      == ["442.0", "442.0", "442.0", "440.0", "440.0"]
  })
}

test "the nearest note, the range and the shortest recording all follow a4_hz" with scenarios {
  with_server(() => {
    (baroque, modern) = (sign_up("baroque"), sign_up("modern"))
    files = [sine_file("violin", 161.0), sine_file("violin", 720.0), sine_file("violin", 350.0)]
    _ = upload(baroque, "", files, a4: ["415"])
    _ = upload(modern, "", files)
    expect answers(baroque) == ["G3 184.8615 -239.3", "out_of_range", "A4 415.0000 -294.9"]
    expect answers(modern) == ["out_of_range", "E5 659.2551 152.6", "D4 293.6648 303.8"]

    (a4, enough) = each(("415", 478), ("440", 451))
    cut = [enough - 1, enough].map(count => File { bytes: files[2].bytes[..8 + 2 * count] })
    reply = upload(baroque, "", cut, a4: [a4])
    expect reply.text_at("recordings.0.reason") == "too_short"
    expect reply.text_at("recordings.1.status") == "waiting"
  })
}

test "a form with a bad a4_hz, or two, is refused whole" with scenarios {
  with_server(() => {
    ann = sign_up("ann")
    for values in ["389.9", "470.1", "442.25", "442,5", "high", "442&442", "442&", "&"] {
      reply = upload(ann, "", [File {}, File {}], a4: values.split('&').list())
      expect reply.status() == 400 and reply.text_at("error") == "bad_a4"
    }

    expect ann.get("/recordings").int_at("recordings.size") == 0
    for (sent, shown) in [("390", "390.0"), ("415.3", "415.3"), ("470.0", "470.0")] {
      expect upload(ann, "", [File {}], a4: [sent]).json_at("recordings.0.a4_hz") == shown
    }
  })
}

test "an a4_hz that isn't even text is a bad one" with scenarios {
  with_server(() => {
    reply = post_form(sign_up("ann"), [text_part("a4_hz", concat(["442", [0xa0]]))])
    expect reply.status() == 400 and reply.text_at("error") == "bad_a4"
  })
}

test "skip_ms leaves out a thump, and is 0 if it's missing or empty" with scenarios {
  with_server(() => {
    (ann, files) = (sign_up("ann"), [thumped("guitar", 110.0)])
    replies = [
      upload(ann, "", files, skip: ["300"]),
      upload(ann, "", files),
      upload(ann, "", files, skip: [""]),
      upload(ann, "", files, skip: ["0"]),
    ]
    expect replies.map(reply => reply.json_at("recordings.0.skip_ms")) == ["300", "0", "0", "0"]
    expect answers(ann) == ["A2 110.0000 0.0", "no_pitch", "no_pitch", "no_pitch"]

    listed = ann.get("/recordings")
    expect List.filled_by(4, i => listed.int_at("recordings.{i}.skip_ms")) == [300, 0, 0, 0]
    expect ann.get("/recordings/{listed.text_at("recordings.0.id")}").int_at("skip_ms") == 300
  })
}

test "skip_ms applies to every file in its form, and to no other form" with scenarios {
  with_server(() => {
    (ann, bo) = (sign_up("ann"), sign_up("bo"))
    files = [
      File { bytes: sine(430.0).sound().then(sine(440.0).sound()).file() },
      File { bytes: sine(440.0).sound().then(silence(44_100)).file() },
    ]
    statuses = tasks.map_index(2, i => {
      reply = if i == 0 { upload(ann, "", files, skip: ["1000"]) } else { upload(bo, "", files) }
      reply.status()
    })

    expect statuses == [202, 202]
    expect answers(ann) == ["A4 440.0000 0.0", "no_pitch"]
    expect answers(bo) == ["A4 440.0000 -19.3", "A4 440.0000 0.0"]
  })
}

// Two periods of a violin's G are 451 samples, and the skip is 44,100.
test "a file that the skip leaves too short is rejected at once, and the others are kept"
    with scenarios {
  with_server(() => {
    ann = sign_up("ann")
    sound = Tone { ..sine(440.0), seconds: 2.0 }.sound()
    files = [22_050, 44_100, 44_550, 44_551].map(count => File { bytes: sound.first(count).file() })
    expect upload(ann, "", files, skip: ["1000"]).body.count(`"reason":"too_short"`) == 3
    expect answers(ann) == ["too_short", "too_short", "too_short", "A4 440.0000 0.0"]
  })
}

test "a form with a bad skip_ms, or two, is refused whole" with scenarios {
  with_server(() => {
    ann = sign_up("ann")
    long = File { bytes: Tone { ..sine(440.0), seconds: 12.0 }.sound().file() }
    for values in ["10001", "-1", "0.5", "300.0", "0300", "300ms", "300&300", "300&", "&"] {
      reply = upload(ann, "", [long, File {}], skip: values.split('&').list())
      expect reply.status() == 400 and reply.text_at("error") == "bad_skip"
    }

    expect ann.get("/recordings").int_at("recordings.size") == 0
    for sent in ["1", "10000"] {
      expect upload(ann, "", [long], skip: [sent]).json_at("recordings.0.skip_ms") == sent
    }

    expect answers(ann) == ["A4 440.0000 0.0", "A4 440.0000 0.0"]
  })
}

test "a skip_ms that isn't even text is a bad one" with scenarios {
  with_server(() => {
    reply = post_form(sign_up("ann"), [text_part("skip_ms", concat(["300", [0xa0]]))])
    expect reply.status() == 400 and reply.text_at("error") == "bad_skip"
  })
}
