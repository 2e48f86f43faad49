// Accounts take turns, so an orchestra doesn't stall a single check. The scripts in test/ check
// that on the built server too, with the largest uploads.
import tasks
import server/scenarios { becomes_true, kill, set_disk_fault, start, wait }
import /src/main { with_server }
import ./client { File, count_with, sign_up, upload }

// Computing takes no simulated time, so a slow disk stands in for a slow analysis.
test "an orchestra doesn't stall a luthier's check, even across a restart" with scenarios {
  with_server(() => {
    (school, luthier) = (sign_up("school"), sign_up("luthier"))
    set_disk_fault(:slow(100ms))
    expect upload(school, "Orchestra", List.filled(100, File {})).status() == 202
    expect upload(luthier, "", [File {}]).status() == 202
    if each(false, true) {
      kill()
      start([])
    }

    expect becomes_true(30s, () => count_with(luthier, "measured") == 1)
    expect count_with(school, "waiting") >= 85
    expect becomes_true(1m, () => count_with(school, "measured") == 100)
  })
}

// The orchestra takes minutes, so the queue is never empty while the luthier waits.
test "after any outage, a luthier's check doesn't wait for an orchestra that came later"
    with scenarios {
  set_time_limit(120s)
  with_server(() => {
    (school, luthier) = (sign_up("school"), sign_up("luthier"))
    set_disk_fault(:slow(100ms))
    _ = upload(luthier, "", List.filled(each(4, 6), File {}))
    set_disk_fault(:full)
    wait(each(1s, 5s, 29s, 31s, 10m))
    expect count_with(luthier, "waiting") > 0

    // After a full disk, the store takes a moment to accept writes again.
    set_disk_fault(:slow(3s))
    expect becomes_true(20s, () => upload(school, "", List.filled(100, File {})).status() == 202)
    if each(false, true) {
      kill()
      set_disk_fault(:ok)  // It couldn't start in time on a disk that slow.
      start([])
      set_disk_fault(:slow(3s))
    }

    expect becomes_true(90s, () => count_with(luthier, "waiting") == 0)
    expect count_with(school, "waiting") >= 50
  })
}

test "a form that doesn't get its turn in time is refused, and isn't saved" with scenarios {
  with_server(() => {
    school = sign_up("school")
    set_disk_fault(:slow(1s))
    replies = tasks.map_index(40, _ => upload(school, "", [File {}]))
    set_disk_fault(:ok)

    refused = replies.filter(reply => reply.status() != 202)
    expect not refused.is_empty() and refused.all(reply => reply.status() == 503)
    expect refused[0].text_at("error") == "busy"
    expect school.get("/recordings").int_at("recordings.size") == 40 - refused.size
  })
}
