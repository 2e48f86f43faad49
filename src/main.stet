// A service that tells how far each recorded string is from its note. NOTES.md lists what must
// always hold, and README.md says how each of those rules is checked.

import cores
import settings
import system
import server/auth
import server/config
import server/http
import server/members
import server/private_rows
import server/saved_state
import server/saved_state_disk
import server/slots
import ./access
import ./accounts
import ./my_tunings
import ./peaks
import ./privacy
import ./queue { Analyses, Queued }
import ./recordings
import ./sheet
import ./state { database }
import ./uploads

// A saved row can only be read for its owner, or to be analyzed. That takes this claim and
// those in access.stet. It trusts sign-in, and doesn't hide keys, counts or indexes.
claim never uses private_rows.read_as except [
  access.viewer_for,
  access.writer_for,
  access.to_analyze,
]

// No other route may skip the join code.
claim never uses members.sign_up_by_name except [accounts.join]

fn add_routes(edit router: http.Router<Text>, joining: accounts.Joining, analysis: queue.Settings) {
  accounts.add_routes(edit router, joining)
  my_tunings.add_routes(edit router)
  recordings.add_routes(edit router)
  sheet.add_routes(edit router)
  uploads.add_routes(edit router)
  queue.add_tasks(edit router, analysis)
  router.health("/healthz", () => true)
}

fn sign_in(request: http.SignInRequest) -> auth.SignIn<Text> {
  members.identify_caller(request, database.members())
}

fn analysis_settings() -> queue.Settings {
  ratio = settings.parsed(
    "AMBIGUITY_RATIO",
    peaks.read_ratio,
    "a number from 0.94 to 1, with up to three places",
  )

  // By default, the analysis leaves half of the cores for requests.
  workers = settings.int("WORKERS", 1, 256) else cores.count().ceil_div(2)
  queue.Settings { workers, ratio: ratio else peaks.default_ratio }
}

// HOSTS lists the names that the server answers to, and DATA is the folder for its data.
fn main() {
  system.private_file_modes()  // so that this machine's other users can't read what it saves
  host = settings.host("HOST") else "127.0.0.1"
  port = settings.port("PORT") else 8080
  joining = accounts.read_joining()
  analysis = analysis_settings()

  http_config = http.Config {
    max_body: 65_536,
    logged_params: ["id"],  // The log shows each write's :id, so it mustn't be a secret.
  }

  // Check the settings first, since opening the data may upgrade it, and that can't be undone.
  http_config.validate(host)
  with slots.Slots = slots.SlotTable.new(),
      saved_state.Store = saved_state_disk.open(database),
      Analyses = queue.new(),
      Queued = queue.QueuedIds {} {
    // Up to four cores serve requests. They share what's provided above, and each has its own
    // copy of anything that's created inside this call.
    cores.each(config.core_count(port), _ => {
      http.serve(
        host,
        port,
        http_config,
        sign_in,
        http.coded_errors,
        router => add_routes(edit router, joining, analysis),
        store: database.upkeep(),
      )
    })
  }
}
