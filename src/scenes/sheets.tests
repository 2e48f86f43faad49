// A sheet's rows and columns.
import csv
import server/scenarios { wait }
import /src/main { with_server }
import /src/sounds
import ./client {
  File, SheetRow, answers, faint_lower_octave, save_tuning, sheet_rows, short_tone, sign_up,
  sine_file, upload,
}

test "a class's sheet has its readings and rejections, and nobody else's" with scenarios {
  with_server(() => {
    (ann, bo) = (sign_up("ann"), sign_up("bo"))
    _ = upload(ann, "Year 5/6", [
      File { field: "guitar", name: "Zoë, low A", bytes: short_tone(109.0) },
      File { name: "=1+1", bytes: faint_lower_octave() },
    ])

    _ = upload(ann, "Year 7", [File {}])
    _ = upload(bo, "Year 5/6", [File {}])
    wait(1s)

    reply = ann.get("/readings.csv?class=Year+5%2F6")
    expect reply.header("content-type") == "text/csv; charset=utf-8"
    expect csv.decode<SheetRow>(reply.body, ',') == [
      SheetRow {
        class: "Year 5/6",
        name: "Zoë, low A",
        status: "measured",
        note: "A2",
        target_hz: "110.0000",
        estimate_hz: ann.get("/recordings").json_at("recordings.0.reading.estimate_hz"),
        cents: "-15.8",
        reason: "",
      },
      SheetRow {
        class: "Year 5/6",
        name: "'=1+1",
        status: "rejected",
        note: "",
        target_hz: "",
        estimate_hz: "",
        cents: "",
        reason: "ambiguous",
      },
    ]

    expect sheet_rows(ann).size == 3
    expect csv.decode<SheetRow>(ann.get("/readings.csv?class=Year").body, ',').is_empty()
  })
}

test "a4_hz has a column in the sheet, in a rejected row too" with scenarios {
  with_server(() => {
    ann = sign_up("ann")
    _ = upload(ann, "", [sine_file("violin", 415.3), File { bytes: [] }], a4: ["415.3"])
    wait(1s)
    lines = ann.get("/readings.csv").body.lines().map(line => Text(line))
    expect lines[0].ends_with(",cents,reason,a4_hz,skip_ms")
    expect lines[1].ends_with(",0.0,,415.3,0") and lines[2].ends_with(",bad_header,415.3,0")
  })
}

test "skip_ms is the sheet's last column, and a skip doesn't hide a malformed file" with scenarios {
  with_server(() => {
    (ann, good) = (sign_up("ann"), sounds.after_thump(110.0).file())
    copies: List<List<u8>> = [good, concat(["RIFF", good[4..]]), good[..good.size - 1]]
    _ = upload(ann, "", copies.map(bytes => File { field: "guitar", bytes }), skip: ["300"])
    expect answers(ann) == ["A2 110.0000 0.0", "bad_header", "partial_sample"]

    lines = ann.get("/readings.csv").body.lines().map(line => Text(line))
    expect lines.size == 4 and lines[0].ends_with(",reason,a4_hz,skip_ms")
    expect lines[1..].all(line => line.ends_with(",440.0,300"))
  })
}

data TuningCell is csv.Csv { tuning: Text }

test "a sheet marks a tuning's name only if a spreadsheet would convert it" with scenarios {
  with_server(() => {
    ann = sign_up("ann")
    for name in ["true", "bass5"] { _ = save_tuning(ann, name, "A4") }
    _ = upload(ann, "", [File { field: "true" }, File { field: "bass5" }, File {}])
    rows = csv.decode<TuningCell>(ann.get("/readings.csv").body, ',')
    expect rows.map(row => row.tuning) == ["'true", "bass5", "violin"]
  })
}
