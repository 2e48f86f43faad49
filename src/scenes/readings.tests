// How recordings and their answers are shown, listed and deleted.
import tasks
import server/scenarios { becomes_true, wait }
import /src/main { with_server, with_settings }
import /src/sounds { sine }
import ./client { File, count_with, faint_lower_octave, sheet_rows, short_tone, sign_up, upload }

test "an upload returns before its readings appear" with scenarios {
  with_server(() => {
    ann = sign_up("ann")
    files = [
      File {},
      File { field: "guitar", bytes: short_tone(109.0) },
      File { bytes: faint_lower_octave() },
    ]
    expect upload(ann, "", files).body.count(`"status":"waiting"`) == 3
    expect becomes_true(1s, () => count_with(ann, "waiting") == 0)

    listed = ann.get("/recordings")
    expect listed.text_at("recordings.0.reading.note") == "A4"
    expect listed.json_at("recordings.0.reading.cents") == "8.0"
    expect listed.text_at("recordings.1.reading.note") == "A2"
    expect listed.json_at("recordings.1.reading.cents") == "-15.8"
    expect listed.text_at("recordings.2.reason") == "ambiguous"
    expect not listed.json_at("recordings.2").contains("reading")
  })
}

// Each recording has a pitch of its own, so an answer that went to the wrong one would show.
test "when accounts upload at once, each recording shows its own cents, in JSON and in the sheet"
    with scenarios {
  with_server(() => {
    clients = [sign_up("ann"), sign_up("bo"), sign_up("cy")]
    cents = [[-0.4, 0.0, 31.7], [0.4, -100.0, 9.9], [-12.3, 250.5, -1.0]]
    statuses = simulate(only: [], () => tasks.map_index(3, i => {
      files = cents[i].map(off => File { bytes: short_tone(440.0 * (2.0).pow(off / 1_200.0)) })
      upload(clients[i], "", files).status()
    }))

    expect statuses == [202, 202, 202]
    wait(1s)
    for i, client in clients {
      listed = client.get("/recordings")
      rows = sheet_rows(client)
      expect rows.map(row => row.cents) == cents[i].map(off => off.to_fixed(1))
      for at, row in rows {
        expect listed.json_at("recordings.{at}.reading")
          == "\{\"note\":\"A4\",\"target_hz\":440.0000,\"estimate_hz\":{row.estimate_hz},\"cents\":{row.cents}}"
      }
    }
  })
}

test "an in-tune string with hum or another string under it isn't called a fifth flat"
    with scenarios {
  with_server(() => {
    ann = sign_up("ann")
    _ = upload(ann, "", [
      File { field: "guitar", bytes: sine(110.0).sound().with_sine(50.0, 2_400.0).file() },
      File { field: "violin", bytes: sine(440.0).sound().with_sine(293.6648, 3_000.0).file() },
    ])

    expect becomes_true(1s, () => count_with(ann, "waiting") == 0)
    listed = ann.get("/recordings")
    rows = sheet_rows(ann)
    expect rows.size == 2
    for at, row in rows {
      expect [row.note, row.target_hz, row.estimate_hz, row.cents].join("") == ""
      expect row.status == "rejected" and row.reason == "out_of_range"
      expect listed.json_at("recordings.{at}")
        .ends_with(`"status":"rejected","reason":"out_of_range"}`)
    }
  })
}

test "AMBIGUITY_RATIO sets the ratio" with scenarios {
  with_settings(["AMBIGUITY_RATIO=0.98"], () => {
    ann = sign_up("ann")
    _ = upload(ann, "", [File { bytes: faint_lower_octave() }])
    expect becomes_true(1s, () => count_with(ann, "measured") == 1)
  })
}

test "recordings are listed in the order sent, in pages, and by class" with scenarios {
  with_server(() => {
    (ann, bo) = (sign_up("ann"), sign_up("bo"))
    _ = upload(ann, "Year 5", [File { name: "c" }, File { name: "b" }])
    id = upload(ann, "Year 50", [File { name: "a" }]).text_at("recordings.0.id")
    _ = upload(bo, "Year 5", [File {}])

    first = ann.get("/recordings?limit=2")
    expect first.int_at("recordings.size") == 2 and first.text_at("recordings.0.name") == "c"
    expect ann.get("/recordings?from={first.text_at("next")}").text_at("recordings.0.id") == id
    expect ann.get("/recordings?class=Year+5").int_at("recordings.size") == 2
    expect ann.get("/recordings/{id}").text_at("class") == "Year 50"
    expect bo.get("/recordings/{id}").status() == 404
  })
}

test "a name can be used twice, a page has 1 to 1,000, and a class is matched exactly"
    with scenarios {
  with_server(() => {
    ann = sign_up("ann")
    _ = upload(ann, "Year 5", [File { name: "a.raw" }, File { name: "a.raw" }])
    listed = ann.get("/recordings?limit=1000")
    expect listed.int_at("recordings.size") == 2
    expect listed.text_at("recordings.0.id") != listed.text_at("recordings.1.id")
    for limit in [0, 1_001] { expect ann.get("/recordings?limit={limit}").status() == 400 }

    expect ann.get("/recordings?class=year+5").int_at("recordings.size") == 0
    headings = ann.get("/readings.csv").body.lines()[0]
    expect headings.ends_with(",skip_ms")
    expect ann.get("/readings.csv?class=year+5").body.lines() == [headings]
  })
}

test "when two requests delete a recording during its analysis, one succeeds and it stays gone"
    with scenarios {
  with_server(() => {
    ann = sign_up("ann")
    statuses = simulate(only: [], () => {
      id = upload(ann, "", List.filled(6, File {})).text_at("recordings.5.id")
      tasks.map_index(2, _ => ann.delete("/recordings/{id}").status())
    })

    expect statuses.has(204) and statuses.has(404)
    wait(1s)
    expect ann.get("/recordings").int_at("recordings.size") == 5
      and count_with(ann, "measured") == 5
  })
}
