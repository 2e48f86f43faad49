// What the scenes share: signing in, files to send, uploading them, and reading the answers.
import csv
import json
import server/access_test { Customer }
import server/scenarios { Reply, TestClient, anonymous, as_user, becomes_true }
import /src/sounds { Tone, sine }

pub fn sign_up(name: Str) -> TestClient {
  as_user(name).with_login(anonymous().post("/join", "name={name}&password={name}+password", :form))
}

pub fn log_in(name: Str) -> TestClient {
  as_user(name)
    .with_login(anonymous().post("/login", "name={name}&password={name}+password", :form))
}

// By default, it's a violin's A that's eight cents sharp.
pub data File {
  field: Text = "violin",
  name: Text = "a.raw",
  bytes: List<u8> = short_tone(442.038),
}

pub fn short_tone(hertz: F64) -> List<u8> { Tone { hertz, seconds: 0.04 }.sound().file() }

pub fn faint_lower_octave() -> List<u8> {
  Tone { hertz: 220.0, harmonics: [920.0, 4_000.0] }.sound().file()
}

pub fn sine_file(field: Str, hertz: F64) -> File {
  File { field, bytes: sine(hertz).sound().file() }
}

pub fn thumped(field: Str, hertz: F64) -> File {
  File { field, bytes: sounds.after_thump(hertz).file() }
}

const part_head = "--boundary\r\ncontent-disposition: form-data; name="

pub fn text_part(name: Str, value: [u8]) -> List<u8> {
  concat(["{part_head}\"{name}\"\r\n\r\n", value, "\r\n"])
}

pub fn File.form_part(self) -> List<u8> {
  concat(["{part_head}\"{@field}\"; filename=\"{@name}\"\r\n\r\n", @bytes, "\r\n"])
}

// The boundary is fixed, so that a retry is the same request.
pub fn post_form(client: TestClient, parts: [List<u8>]) -> Reply {
  var body = List<u8>()
  for part in parts { body.extend(part) }
  body.extend("--boundary--\r\n")
  client.with_header("content-type", "multipart/form-data; boundary=boundary")
    .call_with_bytes("POST", "/recordings", body)
}

// Each of `a4` is an `a4_hz` field, and each of `skip` is a `skip_ms` field.
pub fn upload(
  client: TestClient,
  class: Str,
  files: [File],
  a4: [Str] = [],
  skip: [Str] = [],
) -> Reply {
  var parts: List<List<u8>> = [text_part("class", class)]
  for file in files { parts.push(file.form_part()) }
  for value in a4 { parts.push(text_part("a4_hz", value)) }
  for value in skip { parts.push(text_part("skip_ms", value)) }
  post_form(client, parts)
}

pub fn count_with(client: TestClient, status: Str) -> Int {
  client.get("/recordings").body.count("\"status\":\"{status}\"")
}

pub data SheetRow is csv.Csv {
  class: Text,
  name: Text,
  status: Text,
  note: Text,
  target_hz: Text,
  estimate_hz: Text,
  cents: Text,
  reason: Text,
}

pub fn sheet_rows(client: TestClient) -> List<SheetRow> {
  csv.decode<SheetRow>(client.get("/readings.csv").body, ',')
}

// Waits for all of the client's answers, and gives each as its note, target and cents, or its
// reason.
pub fn answers(client: TestClient) -> List<Text> {
  expect becomes_true(1m, () => count_with(client, "waiting") == 0)
  sheet_rows(client).map(row => {
    if row.reason == "" { "{row.note} {row.target_hz} {row.cents}" } else { row.reason }
  })
}

// `spelled` has the notes, with spaces between them.
pub fn save_tuning(client: TestClient, name: Str, spelled: Str) -> Reply {
  strings = spelled.words().map(note => json.object().put("note", note).finish())
  client.put("/tunings/{name}", "\{\"strings\":[{strings.join(",")}]}")
}

pub const built_in_names = "violin viola cello bass guitar guitar_drop_d"

pub fn tuning_names(client: TestClient) -> Text {
  listed = client.get("/tunings")
  List.filled_by(listed.int_at("tunings.size"), i => listed.text_at("tunings.{i}.name")).join(" ")
}

// An account with one of everything, for the tests that find each route by themselves.
pub fn set_up_customer(name: Str) -> Customer {
  (owner, spare) = (sign_up(name), log_in(name))
  expect upload(owner, "{name}-strings", [File { name: "{name}.raw" }]).status() == 202
  expect save_tuning(owner, "{name}_tuning", "G3 A4").status() == 200
  Customer { people: [owner], leavers: [(spare, spare.new_request("POST", "/logout", ""))] }
}
