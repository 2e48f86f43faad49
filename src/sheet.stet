// The route that downloads a class's readings as a sheet.
import csv
import server/http { Request, Response, SignedIn }
import server/sheets
import server/verbs { Verbs }
import ./access
import ./recordings { View }
import ./state { ClassName, database }

pub fn add_routes(edit router: http.Router<Text>) { router.read("GET /readings.csv", download) }

data Wanted is http.Query { class: ClassName? }

const header: List<Text> = [
  "class", "name", "tuning", "uploaded_at", "status", "note", "target_hz", "estimate_hz", "cents",
  "reason", "a4_hz", "skip_ms",
]

fn download(caller: SignedIn<Text>, request: Request, wanted: Wanted) -> Response {
  database.read(request, state => {
    viewer = access.viewer_for(caller)

    // People choose the first three columns, so a spreadsheet mustn't run them or take them for
    // dates.
    var sheet = csv.Writer.for_people(',', [:words, :words, :words])
    sheet.write_row(header)
    for row in state.recordings.all_with_key(it => it.class, viewer.class_key(wanted.class)) {
      recording =
        access.read_recording(viewer, row.value()) else panic("a row is under its owner's key")
      sheet.write_row(cells_of(recordings.view_of(row.key().1, recording)))
    }

    sheets.download("readings.csv", sheet)
  })
}

fn cells_of(view: View) -> List<Text> {
  // Each figure is the reading's own, under its heading. A row with no reading has none.
  claim result.size == header.size
  claim every column in 0..header.size {
    (header[column] != "a4_hz" or result[column] == "{view.a4_hz}")
      and (header[column] != "skip_ms" or result[column] == "{view.skip_ms}")
  }

  claim every column in 0..header.size {
    match view.reading {
      some(shown) => (header[column] != "note" or result[column] == shown.note)
        and (header[column] != "target_hz" or result[column] == "{shown.target_hz}")
        and (header[column] != "estimate_hz" or result[column] == "{shown.estimate_hz}")
        and (header[column] != "cents" or result[column] == "{shown.cents}")
      none => header[column] is not ("note" | "target_hz" | "estimate_hz" | "cents")
        or result[column] == ""
    }
  }

  about: List<Text> = [
    view.class else "",
    view.name,
    view.tuning,
    "{view.uploaded_at}",
    view.status,
  ]
  reading: List<Text> = match view.reading {
    some(shown) => [shown.note, "{shown.target_hz}", "{shown.estimate_hz}", "{shown.cents}"]
    none => ["", "", "", ""]
  }

  about + reading + [view.reason else "", "{view.a4_hz}", "{view.skip_ms}"]
}
