// The route that takes recordings, as a form with any number of files.
import error
import json { Json }
import multipart
import server/http { Accepted, Reply, Request, Response, SignedIn }
import server/private_rows { Private }
import server/verbs { Verbs }
import ./access
import ./state { ClassName, database, FileName, Recording }

const max_upload_bytes = 64_000_000

pub fn add_routes(edit router: http.Router<Text>) {
  router.with(http.Options { max_body: max_upload_bytes }, group => {
    group.write("POST /recordings", upload)
  })
}

data Receipt is Json { id: Text, name: Text }
data Uploaded is Json { recordings: List<Receipt> }

// A form's blank input means that there's no class.
fn class_of(form: multipart.Form) -> ClassName? {
  name = try form.fields.get("class")
  if name.is_empty() { return none }
  error.check_field("class", ClassName.of(name), "must have at most 100 bytes")
}

fn name_of(file: multipart.UploadedFile) -> FileName {
  FileName.of(file.header.client_file_name)
    else fail error.bad_request("A file's name must have at most 255 bytes.")
}

fn upload(caller: SignedIn<Text>, request: Request, form: multipart.Form) -> Response {
  class = class_of(form)
  if form.files.is_empty() { fail error.bad_request("The form has no recordings.") }
  names = form.files.map(file => name_of(file))

  database.write(request, caller, (state, tx) => {
    viewer = access.writer_for(tx)
    var receipts = List<Receipt>()
    for name in names {
      id = tx.new_id()
      recording = Recording { name, class, uploaded_at: tx.now }
      state.recordings.insert(viewer.key(id), Private(tx.user_id, recording))
      receipts.push(Receipt { id, name })
    }

    Accepted(Uploaded { recordings: receipts }).respond()
  })
}
