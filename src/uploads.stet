// The route that takes recordings, as a form with any number of files. Each file's field is named
// for its tuning, so that one form can hold a whole orchestra.
import error { Sentence }
import json { Json }
import multipart
import server/http { Accepted, Reply, Request, Response, SignedIn }
import server/slots
import server/verbs { Verbs }
import ./access { Viewer }
import ./notes { A4 }
import ./raw { SkipMs }
import ./recordings { View }
import ./screening
import ./state { ClassName, database, FileName, Progress, Recording, State }
import ./targets { Targets }
import ./tunings { BuiltIn, Tuning }

// An upload is saved as one change, which may write 64 MiB.
const max_upload_bytes = 64_000_000

// This is 45 seconds at 44.1 kHz. It bounds how long one analysis can keep a worker from others.
const max_file_bytes = 4_000_000

pub fn add_routes(edit router: http.Router<Text>) {
  // The body is copied several times on its way to the disk.
  router.with(
    http.Options { max_body: max_upload_bytes, memory: 8 * max_upload_bytes, cpu: 2s },
    group => { group.write("POST /recordings", upload) },
  )
}

data Uploaded is Json { recordings: List<View> }

// A form's blank input means that there's no class.
fn class_of(form: multipart.Form) -> ClassName? {
  name = try form.fields.get("class")
  if name.is_empty() { return none }
  error.check_field("class", ClassName.of(name), "must have at most 100 bytes")
}

// The text fields that say how all of a form's files are measured. Each case is its field's name.
table Setting | code: Sentence | rule: Sentence {
  a4_hz       | "bad_a4"       | "from 390 to 470 with at most one decimal"
  skip_ms     | "bad_skip"     | "a whole number from 0 to 10000 with no leading zero"
}

fn Setting.refusal(self) -> error.Error {
  error.bad_request("A form may have one {self}, {@rule}.", code: @code)
}

// A setting that's missing or blank has its default. One that's sent twice is refused.
fn Setting.value_in<T>(self, form: multipart.Form, parse: fn(Str) -> T?, take default: T) -> T {
  match form.fields.get_all(@name) {
    [] | [""] => default
    [text] => parse(text) else fail @refusal()
    else => fail @refusal()
  }
}

fn a4_of(form: multipart.Form) -> A4 {
  Setting.a4_hz.value_in<A4>(form, notes.read_a4, default: notes.standard_a4)
}

fn skip_of(form: multipart.Form) -> SkipMs {
  Setting.skip_ms.value_in<SkipMs>(form, raw.read_skip_ms, default: 0)
}

// The library refuses a field that isn't UTF-8 before we see it.
fn read_form(form: http.Later<multipart.Form>) -> multipart.Form {
  form.read() catch e {
    if e.status == 400 and Setting.from_name(error.field_of(e)) is some(setting) {
      fail setting.refusal()
    }

    fail e
  }
}

// Someone else's tuning is as unknown as one that nobody has.
pub fn tuning_named(state: State, viewer: Viewer, name: Str) -> Tuning {
  claim match BuiltIn.from_name(name) {
    some(built_in) => succeeds and result == built_in.tuning()
    none => if access.saved_tuning(state, viewer, name) is some(own) {
      succeeds and result == own
    } else {
      fails
    }
  }

  if BuiltIn.from_name(name) is some(built_in) { return built_in.tuning() }
  access.saved_tuning(state, viewer, name) else fail error.bad_request(
    "A file's field must be named for a tuning, such as violin.",
    code: "unknown_tuning",
  )
}

// Fails at a mistake in the form. A mistake in the file only rejects that recording, so that one
// pupil's doesn't cost a class its upload.
fn recording_of(
  file: multipart.UploadedFile,
  targets: Targets,
  a4: A4,
  skip_ms: SkipMs,
  class: ClassName?,
  now: Moment,
) -> Recording {
  claim if succeeds { result.tuning == file.header.field_name and result.a4 == a4 }
  claim if succeeds { result.skip_ms == skip_ms }

  // Only a file that's fit to analyze waits, and a short one is rejected here and now.
  claim if succeeds and raw.is_well_formed(file.content) {
    if screening.has_two_periods(file.content, targets, skip_ms) {
      result.progress == :waiting(targets)
    } else {
      result.progress is :answered(:rejected(:too_short))
    }
  }

  claim if succeeds and not raw.is_well_formed(file.content) {
    result.progress is :answered(:rejected(_))
  }

  name = FileName.of(file.header.client_file_name)
    else fail error.bad_request("A file's name must have at most 255 bytes.")
  bytes = file.content.size
  if bytes > max_file_bytes {
    fail error.new(413, "A recording must have at most 4,000,000 bytes.")
  }

  var progress = Progress.waiting(targets)
  _ = screening.screen(file.content, targets, skip_ms) catch reason {
    progress = :answered(:rejected(reason))
  }

  Recording {
    name,
    class,
    tuning: file.header.field_name,
    a4,
    skip_ms,
    bytes,
    uploaded_at: now,
    progress,
  }
}

// The store saves changes in the order that they come, and the largest form takes it most of a
// second. So forms take turns here first, with one at a time from each account. There's room for a
// luthier's beside the largest, but not for two of those, which could run out of memory.
const max_saving_bytes = max_upload_bytes * 3 / 2

// The whole body has arrived by now, so a slow client can't hold a turn.
fn upload(
  caller: SignedIn<Text>,
  request: Request,
  body: http.Body,
  form: http.Later<multipart.Form>,
) -> Response {
  slots.run_when_free_by_size(
    "uploads",
    body.bytes.size,
    max_saving_bytes,
    25s,
    max_per_tenant: 1,
    () => save(caller, request, read_form(form)),
  ) else fail error.unavailable("an upload didn't get its turn", code: "busy")
}

fn save(caller: SignedIn<Text>, request: Request, form: multipart.Form) -> Response {
  // Each recording is saved as it was screened, with its own file.
  claim before State.save_upload(_, _, _, saved, audio) {
    any recording_of(its_file, _, _, _, _, _) returned screened {
      screened == saved and audio == its_file.content
    }
  }

  // Its targets are those of the tuning that its own field names, at the form's A4.
  claim before recording_of(its_file, its_targets, its_a4, _, _, _) {
    a4_of(_) returned its_a4 and any tuning_named(_, _, name) returned tuning {
      name == its_file.header.field_name and its_targets == tuning.targets(its_a4)
    }
  }

  // Every file gets the form's skip.
  claim before recording_of(_, _, _, its_skip, _, _) { skip_of(_) returned its_skip }

  (class, a4, skip_ms) = (class_of(form), a4_of(form), skip_of(form))
  if form.files.is_empty() { fail error.bad_request("The form has no recordings.") }

  database.write(request, caller, (state, tx) => {
    viewer = access.writer_for(tx)
    var views = List<View>()
    spec before = state
    for file in form.files {
      invariant state.keeps_audio_since(before, viewer)

      id = tx.new_id()
      targets = tuning_named(state, viewer, file.header.field_name).targets(a4)
      recording = recording_of(file, targets, a4, skip_ms, class, tx.now)
      views.push(recordings.view_of(id, recording))
      state.save_upload(viewer, id, recording, file.content)
    }

    Accepted(Uploaded { recordings: views }).respond()
  })
}
