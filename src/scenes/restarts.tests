// What was accepted outlasts a restart, a crash or a bad disk, and still gets its answer.
import tasks
import server/scenarios {
  Reply, TestClient, becomes_true, consistently, kill, set_disk_fault, start, wait,
}
import /src/main { with_server }
import ./client {
  built_in_names, File, answers, count_with, save_tuning, sign_up, sine_file, thumped, tuning_names,
  upload,
}

test "an upload is saved once for each idempotency key, and survives a crash" with scenarios {
  with_server(() => {
    ann = sign_up("ann").with_header("idempotency-key", "k")
    expect upload(ann, "", [File {}, File {}]).status() == 202

    // The library doesn't keep the response to a form with files, so it only says that it's done.
    expect upload(ann, "", [File {}, File {}]).text_at("error") == "already_done"

    kill()
    start([])
    expect ann.get("/recordings").int_at("recordings.size") == 2
  })
}

fn upload_pair(client: TestClient, number: Int) -> Reply {
  upload(client.with_header("idempotency-key", "key-{number}"), "", [File {}, File {}])
}

// This runs many times, each with a different fault: a crash, a power loss, a full disk or a failed
// sync, at each write and sync in turn.
test "whatever fails, each accepted recording gets its reading, and a retry doesn't add another"
    with scenarios {
  set_time_limit(5m)
  with_server(() => {
    ann = sign_up("ann")
    replies = simulate(() => {
      sent = tasks.map_index(2, i => upload_pair(ann, i))
      wait(1s)
      sent
    })

    saved = ann.get("/recordings")
    for reply in replies {
      if reply.end is :status(202) { expect saved.contains(reply.text_at("recordings.1.id")) }
    }

    for i in 0..2 {
      retry = upload_pair(ann, i)
      expect retry.status() == 202 or retry.text_at("error") == "already_done"
    }

    expect becomes_true(2m, () => count_with(ann, "waiting") == 0)
    expect count_with(ann, "measured") == 4
  })
}

test "a reading that couldn't be saved is made again, with no restart" with scenarios {
  with_server(() => {
    ann = sign_up("ann")
    set_disk_fault(:slow(100ms))
    _ = upload(ann, "", List.filled(10, File {}))
    set_disk_fault(:full)
    expect consistently(5s, () => count_with(ann, "waiting") > 0)
    set_disk_fault(:ok)
    expect becomes_true(2m, () => count_with(ann, "measured") == 10)
  })
}

// The slow disk and the twenty files in front keep the two that matter waiting.
test "a waiting recording keeps its targets when its tuning is replaced and deleted"
    with scenarios {
  with_server(() => {
    ann = sign_up("ann")
    _ = save_tuning(ann, "open", "D2 A2 D3 G3 A3 D4")
    set_disk_fault(:slow(100ms))
    _ = upload(ann, "", List.filled(20, File {}))

    files = [sine_file("open", 221.0)]
    first = upload(ann, "", files, a4: ["442"]).text_at("recordings.0.id")
    expect save_tuning(ann, "open", "D2 G2 D3 G3 B3 D4").status() == 200
    second = upload(ann, "", files, a4: ["442"]).text_at("recordings.0.id")
    expect ann.delete("/tunings/open").status() == 204
    expect [first, second].all(id => ann.get("/recordings/{id}").text_at("status") == "waiting")

    kill()
    start([])
    expect answers(ann)[20..] == ["A3 221.0000 0.0", "B3 248.0641 -200.0"]
    expect [first, second].all(id => ann.get("/recordings/{id}").text_at("tuning") == "open")
    third = upload(ann, "", files, a4: ["442"])
    expect third.status() == 400 and third.text_at("error") == "unknown_tuning"
  })
}

// The slow disk and the twenty files in front keep the one that matters waiting.
test "a waiting recording keeps its skip_ms across a restart" with scenarios {
  with_server(() => {
    ann = sign_up("ann")
    _ = save_tuning(ann, "half_down", "Eb2 Ab2 Db3 Gb3 Bb3 Eb4")
    set_disk_fault(:slow(100ms))
    _ = upload(ann, "", List.filled(20, File {}))
    reply = upload(ann, "", [thumped("half_down", 104.2981)], a4: ["442"], skip: ["300"])
    path = "/recordings/{reply.text_at("recordings.0.id")}"
    expect ann.get(path).text_at("status") == "waiting"

    kill()
    start([])
    expect answers(ann)[20..] == ["Ab2 104.2981 0.0"]
    expect ann.get(path).int_at("skip_ms") == 300
  })
}

test "my tunings are listed by name after the built-in six, and outlast a restart" with scenarios {
  with_server(() => {
    ann = sign_up("ann")
    expect save_tuning(ann, "half_down", "Eb2 Ab2 Db3 Gb3 Bb3 Eb4").status() == 200
    expect save_tuning(ann, "ukulele", "G4 C4 E4 A4").status() == 200
    expect save_tuning(ann, "bass5", "B0 E1 A1 D2 G2").status() == 200
    kill()
    start([])

    expect tuning_names(ann) == "{built_in_names} bass5 half_down ukulele"
    listed = ann.get("/tunings")
    expect listed.json_at("tunings.0")
      .starts_with(`{"name":"violin","built_in":true,"strings":[{"note":"G3","offset":0.0},`)
    expect listed.json_at("tunings.8")
      .starts_with(`{"name":"ukulele","built_in":false,"strings":[{"note":"G4","offset":0.0},`)

    expect ann.delete("/tunings/half_down").status() == 204
    expect ann.delete("/tunings/half_down").status() == 404
    expect ann.delete("/tunings/violin").status() == 404
    expect tuning_names(ann) == "{built_in_names} bass5 ukulele"
  })
}
