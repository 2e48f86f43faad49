// The routes that show a member's recordings and what became of them, and that delete them.
import json { Json }
import server/http { Request, Response, SignedIn }
import server/verbs { Verbs }
import ./access
import ./notes { A4 }
import ./raw { SkipMs }
import ./state { ClassName, database, Recording }
import ./targets { Report }

pub fn add_routes(edit router: http.Router<Text>) {
  router.read("GET /recordings", list)
  router.read("GET /recordings/:id", show)
  router.write("DELETE /recordings/:id", delete)
}

// A recording as its owner sees it.
pub data View {
  id: Text,
  name: Text,
  class: Text?,
  tuning: Text,
  a4_hz: A4,
  skip_ms: SkipMs,
  uploaded_at: Moment,
  status: Text,
  reading: Report?,
  reason: Text?,
}

pub View is Json

pub fn view_of(id: Str, recording: Recording) -> View {
  claim result.tuning == recording.tuning and result.a4_hz == recording.a4
  claim result.skip_ms == recording.skip_ms

  // Only a measured recording shows a pitch, and it's the one that was saved.
  claim (result.reading is not none) == (recording.progress is :answered(:measured(_)))
  claim if recording.progress is :answered(:measured(saved)) and result.reading is some(shown) {
    shown.estimate_hz == saved.estimate
      and shown.target_hz == saved.target.hertz
      and shown.note == saved.target.note
  }

  Recording { name, class, tuning, a4, skip_ms, uploaded_at, progress, .. } = recording
  waiting = View {
    id,
    name,
    class,
    tuning,
    a4_hz: a4,
    skip_ms,
    uploaded_at,
    status: "waiting",
    reading: none,
    reason: none,
  }

  match progress {
    :waiting(_) => waiting
    :answered(:measured(reading)) => View {
      ..waiting,
      status: "measured",
      reading: reading.report(),
    }
    :answered(:rejected(reason)) => View { ..waiting, status: "rejected", reason: reason.name }
  }
}

type PageSize = Int where 1 <= it <= 1_000
data Wanted is http.Query { class: ClassName?, from: Text = "", limit: PageSize = 100 }

data Listing { recordings: List<View>, next: Text? }
Listing is Json

fn list(caller: SignedIn<Text>, request: Request, wanted: Wanted) -> Listing {
  database.read(request, state => {
    viewer = access.viewer_for(caller)
    rows = state.recordings.all_with_key(it => it.class, viewer.class_key(wanted.class))
    page = rows.page(wanted.from, wanted.limit, ((_, id), stored) => {
      view_of(id, try access.read_recording(viewer, stored))
    })

    Listing { recordings: page.items, next: page.next }
  })
}

fn show(caller: SignedIn<Text>, request: Request, id: Str) -> View {
  database.read(
    request,
    state => view_of(id, access.recording(state, access.viewer_for(caller), id)),
  )
}

fn delete(caller: SignedIn<Text>, request: Request, id: Str) -> Response {
  database.write(request, caller, (state, tx) => {
    viewer = access.writer_for(tx)
    _ = access.recording(state, viewer, id)  // This fails unless the viewer has such a recording.
    state.remove_recording(viewer.key(id))
    http.empty(204)
  })
}
