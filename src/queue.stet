// Analyzes the waiting recordings in the background, with their owners taking turns.
//
// The store says what's waiting, and the queue in memory only decides whose turn it is. One task
// feeds it from the store, so an upload has nothing to do after its save, and a restart needs no
// recovery of its own.
import cores
import error
import runtime
import sha256
import system
import tasks
import server/http
import server/rules
import server/saved_state { Operator }
import server/store
import server/work_queue
import ./access
import ./analysis
import ./peaks { Ratio }
import ./state { database, State }

pub data Job { owner: Text, id: Text }

pub locked port Analyses = work_queue.Queue<Job, ()>

// It needs no limit of its own, since each job stands for a stored recording.
pub fn new() -> work_queue.Queue<Job, ()> { work_queue.new(system.no_limit) }

// The recordings whose jobs haven't started, so that none is in the queue twice.
pub data QueuedIds { ids: Set<Text> = Set() }

pub locked port Queued = QueuedIds { add, remove, clear }

// Returns false if it's there already.
fn QueuedIds.add(edit self, id: Str) -> Bool { @ids.add(id) }

fn QueuedIds.remove(edit self, id: Str) { @ids.swap_remove(id) }

fn QueuedIds.clear(edit self) { @ids = Set() }

pub data Settings { workers: Int, ratio: Ratio }

pub fn add_tasks(edit router: http.Router<Text>, settings: Settings) {
  router.background(() => feed())
  database.background(edit router, operator => {
    tasks.each_index(settings.workers, _ => {
      work_queue.worker(Analyses, job => {
        Queued.remove(job.id)
        run(job, operator, settings.ratio)
      })
    })
  })
}

const retry_interval = 30s
const batch_size = 100

// Queues the waiting recordings in the order of their ids, which is the order of their saves.
fn feed() {
  var last_seen = "", retry_at = Clock.monotonic() + retry_interval
  while tasks.yield_now() {
    batch = database.state().waiting_after(last_seen, batch_size)
    for (owner, id) in batch {
      runtime.set_tenant(tenant_of(owner))
      if Queued.add(id) { work_queue.add(Analyses, Job { owner, id }) }
      last_seen = id
    }

    // A job that failed, as on a bad disk, has left its recording waiting. So go around again.
    if batch.size < batch_size and Clock.monotonic() >= retry_at {
      (last_seen, retry_at) = ("", Clock.monotonic() + retry_interval)

      // A job that was lost before it started, as for lack of memory, has left its id behind.
      if Analyses.waiting() == 0 { Queued.clear() }
    }

    news = database.watch(state => not state.waiting_after(last_seen, 1).is_empty())
    _ = news.key.wait_until(retry_interval, () => news.is_due())
  }
}

// The queue tells owners apart by a number, of which 0 means nobody.
fn tenant_of(owner: Str) -> Int {
  hash = sha256.sha256(owner).le64(0) else panic("a hash has 32 bytes")
  Int(hash >> 2) + 1
}

// It's safe to run a job twice, since only a waiting recording takes an outcome.
fn run(job: Job, operator: Operator, ratio: Ratio) {
  // What's saved is the analysis of this recording's own audio, targets and skip, at the
  // configured ratio.
  claim before State.record_outcome(_, _, id, outcome) {
    id == job.id
      and any access.to_analyze(_, _, read_key) returned some((its_targets, its_skip, its_audio)) {
        read_key == (job.owner, job.id)
          and any analysis.analyze(file, used_targets, used_ratio, used_skip) returned answer {
            file == its_audio.bytes
              and used_targets == its_targets
              and used_ratio == ratio
              and used_skip == its_skip
              and answer == outcome
          }
      }
  }

  key = (job.owner, job.id)
  found = store.read_state(database.state(), state => access.to_analyze(state, operator, key))
  (targets, skip_ms, audio) = found else return
  outcome = cores.compute(() => analysis.analyze(audio.bytes, targets, ratio, skip_ms))
    else fail error.unavailable("the analysis was canceled")

  database.change(rules.no_caller(), (state, tx) => {
    tx.act_for(operator, job.owner)
    tx.allow_when_full()  // This frees the audio's space.
    state.record_outcome(access.writer_for(tx), job.id, outcome)
  })
}
