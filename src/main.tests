// A scene runs the real server on a simulated network, disk and clock. This file starts it for
// those in scenes/, which has a file for each subject. The tests here are about the whole server.
import server/request_search
import server/scenarios { becomes_true, start }
import server/verbs { Verbs }
import ./scenes/client { File, count_with, set_up_customer, sheet_rows, sign_up, upload }
import ./sounds { sine }

pub fn with_settings(variables: [Str], scene: fn()) {
  scenarios.run(main, settings: variables, scene)
}

pub fn with_server(scene: fn()) { with_settings(["WORKERS=2"], scene) }

pub fn with_stopped_server(scene: fn()) { scenarios.run(main, autostart: false, scene) }

// This sends thousands of generated requests, and fails if one breaks a rule in state.stet, causes
// a panic or gets a 500.
test "no sequence of requests breaks a rule" (seed: request_search.Seed) with scenarios {
  request_search.run(with_server, seed, set_up_customer)
}

// Stands in for a release from before `out_of_range`. It has no queue, so a recording waits until
// the test has it measured at 150 Hz. test/upgrade.py opens the data of real releases.
fn release_before_out_of_range() {
  with slots.Slots = slots.SlotTable.new(), saved_state.Store = saved_state_disk.open(database) {
    http.serve("127.0.0.1", scenarios.port, http.Config {}, sign_in, http.coded_errors, router => {
      accounts.add_routes(edit router, :open)
      uploads.add_routes(edit router)
      router.write("POST /measure/:id", measure_at_150_hz)
    }, store: database.upkeep())
  }
}

fn measure_at_150_hz(caller: http.SignedIn<Text>, request: http.Request, id: Str) -> http.Response {
  database.write(request, caller, (state, tx) => {
    state.record_outcome(
      access.writer_for(tx),
      id,
      :measured(sounds.at_440(:violin).reading_of(150)),
    )
    http.empty(204)
  })
}

fn either_release() -> u8 {
  if Env.get("RELEASE") != "before_out_of_range" { return main() }
  release_before_out_of_range() catch e { panic("the stand-in failed: {e}") }
  0
}

test "a stored reading stays however far out it is, and a waiting recording gets today's range"
    with scenarios {
  scenarios.run(either_release, settings: ["RELEASE=before_out_of_range"], () => {
    ann = sign_up("ann")
    file = File { bytes: sine(150.0).sound().file() }
    id = upload(ann, "", [file, file]).text_at("recordings.0.id")
    expect ann.post("/measure/{id}", "").status() == 204

    start(["RELEASE=this"])
    _ = upload(ann, "", [file])
    expect becomes_true(1s, () => count_with(ann, "waiting") == 0)

    stored = `{"note":"G3","target_hz":195.9977,"estimate_hz":150.0000,"cents":-463.0}`
    expect ann.get("/recordings/{id}").json_at("reading") == stored
    expect ann.get("/recordings").json_at("recordings.0.reading") == stored
    rows = sheet_rows(ann)
    expect rows.map(row => "{row.note},{row.cents},{row.reason}")
      == ["G3,-463.0,", ",,out_of_range", ",,out_of_range"]
  })
}
