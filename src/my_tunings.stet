// The routes that save, list and delete a member's own tunings.
import error
import json { Json }
import server/http { Request, Response, SignedIn }
import server/verbs { Verbs }
import ./access
import ./state { database }
import ./tunings { BuiltIn, Name, OpenString, Strings, Tuning }

pub fn add_routes(edit router: http.Router<Text>) {
  router.read("GET /tunings", list)

  // The star lets a name with a slash get as far as being refused like any other bad name.
  router.write("PUT /tunings/:name*", save)
  router.write("DELETE /tunings/:name*", delete)
}

data View is Json { name: Text, built_in: Bool, strings: List<OpenString> }
data Listing is Json { tunings: List<View> }

fn view_of(name: Str, tuning: Tuning, built_in: Bool) -> View {
  View { name, built_in, strings: tuning.strings }
}

fn list(caller: SignedIn<Text>, request: Request) -> Listing {
  database.read(request, state => {
    viewer = access.viewer_for(caller)
    var views = BuiltIn.all.map(it => view_of(it.name, it.tuning(), built_in: true))
    for row in state.tunings.all().under(viewer.customer()) {
      tuning = access.read_tuning(viewer, row.value()) else panic("a row is under its owner's key")
      views.push(view_of(row.key().1, tuning, built_in: false))
    }

    Listing { tunings: views }
  })
}

data Sent is Json { strings: Strings }

fn parse_tuning(body: [u8]) -> Tuning {
  sent = json.decode_strict<Sent>(body)

  // That also takes a decimal in quotes, which this refuses.
  for string in json.parse(body).at("strings").items() { _ = string.at("offset").opt_float() }
  Tuning { strings: sent.strings }
}

fn save(
  caller: SignedIn<Text>,
  request: Request,
  name: http.WithSlashes,
  body: http.Body,
) -> Response {
  valid_name = Name.of(name.text) else fail error.bad_request(
    "A name has 1 to 40 lowercase letters, digits or underscores, and starts with a letter. It can't be a built-in tuning's, class or a4_hz.",
    code: "bad_tuning",
  )
  tuning = parse_tuning(body.bytes) catch e {
    fail e.copy_path_to(error.bad_request(e.reason_as_sentence(), code: "bad_tuning"))
  }

  database.write(request, caller, (state, tx) => {
    state.save_tuning(access.writer_for(tx), valid_name, tuning)
    http.json_of(200, view_of(valid_name, tuning, built_in: false))
  })
}

fn delete(caller: SignedIn<Text>, request: Request, name: http.WithSlashes) -> Response {
  database.write(request, caller, (state, tx) => {
    viewer = access.writer_for(tx)
    _ = error.found(access.saved_tuning(state, viewer, name.text))
    state.tunings.remove(viewer.key(name.text))
    http.empty(204)
  })
}
