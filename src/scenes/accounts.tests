// Joining with a code and without one, and leaving.
import json
import tasks
import server/scenarios {
  Reply, anonymous, as_user, checkpoint, count_files_containing, count_writes_containing, day,
  run_command, set_disk_fault, start, wait,
}
import /src/main { with_server, with_settings, with_stopped_server }
import ./client { File, log_in, short_tone, sign_up, upload }

const join_code = "rosin-and-horsehair"

fn join_with(name: Str, code: Str) -> Reply {
  body = json.object().put("name", name).put("password", "{name} password").put("code", code)
  anonymous().post("/join", body.finish())
}

fn is_bad_code(reply: Reply) -> Bool {
  reply.status() == 403 and reply.text_at("error") == "bad_code"
}

fn can_log_in(name: Str) -> Bool {
  anonymous().post("/login", "name={name}&password={name}+password", :form).status() == 200
}

test "once a join code is set, a new account needs it, and an old one doesn't" with scenarios {
  with_server(() => {
    since = checkpoint()
    _ = sign_up("school")
    start(["JOIN_CODE={join_code}"])
    expect upload(log_in("school"), "", [File {}]).status() == 202

    refused = [
      anonymous().post("/join", `{"name":"shop","password":"shop password"}`),
      join_with("shop", ""),
      join_with("shop", "Rosin-and-horsehair"),
      join_with("school", "Rosin-and-horsehair"),
    ]
    expect refused.all(reply => is_bad_code(reply) and reply.body == refused[0].body)
    expect not can_log_in("shop")

    (joined, taken) = (join_with("shop", join_code), join_with("school", join_code))
    expect taken.status() == 409 and taken.text_at("error") == "taken"
    shop = as_user("shop").with_login(joined)

    start(["JOIN_CODE=sixteen-letters!"])
    expect is_bad_code(join_with("bench", join_code))
    expect upload(shop, "", [File {}]).status() == 202 and can_log_in("shop")
    expect anonymous()
        .post("/join", "name=bench&password=bench+password&code=sixteen-letters%21", :form)
        .status()
      == 200

    expect [refused[0], joined, taken].all(reply => not reply.contains(join_code))
    expect since.was_logged("POST /join") and since.places_reached(join_code).is_empty()
    expect not since.output().contains(join_code) and count_writes_containing(join_code) == 0
  })
}

test "nothing but the exact code gets an account, whatever else is wrong with the body"
    with scenarios {
  with_settings(["JOIN_CODE={join_code}"], () => {
    since = checkpoint()
    for code in [join_code[1..], join_code[..16], "{join_code} ", " {join_code}", "{join_code}\0"] {
      expect is_bad_code(join_with("shop", code))
    }

    for value in ["null", "true", "7", "[\"{join_code}\"]", join_code] {
      body = "\{\"name\":\"shop\",\"password\":\"shop password\",\"code\":{value}}"
      expect is_bad_code(anonymous().post("/join", body))
    }

    login = "name=shop&password=shop+password"
    expect is_bad_code(anonymous().post("/join?code={join_code}", login, :form))
    expect is_bad_code(anonymous().post("/join", login, :text))
    expect is_bad_code(anonymous().post("/join", "\{}"))
    expect not can_log_in("shop") and since.places_reached(join_code).is_empty()
  })
}

test "with no join code set, one that's sent is ignored" with scenarios {
  with_server(() => expect join_with("shop", "anything").status() == 200 and can_log_in("shop"))
}

test "when several join under one name at once, only one who has the code gets it" with scenarios {
  with_settings(["JOIN_CODE={join_code}"], () => {
    codes = ["wrong", join_code, "", join_code]
    statuses =
      simulate(only: [], () => tasks.map_index(4, i => join_with("shop", codes[i]).status()))
    expect statuses == [403, 200, 403, 409] or statuses == [403, 409, 403, 200]
  })
}

test "a join code of under 16 bytes stops the server, and isn't shown" with scenarios {
  with_stopped_server(() => {
    code = each("", "fifteen-letters")
    ended = run_command("JOIN_CODE={code}")
    expect ended.exit_code == 2 and ended.stderr.contains("JOIN_CODE")
    expect not (ended.stdout + ended.stderr).contains("fifteen")

    // It's counted in bytes, and not in letters.
    start(["JOIN_CODE=éééééééé"])
    expect join_with("shop", "éééééééé").status() == 200
  })
}

test "an old session needs the password to delete the account" with scenarios {
  with_server(() => {
    ann = sign_up("ann")
    wait(day)
    expect ann.delete("/me").status() == 403
    expect ann.call("DELETE", "/me", `{"password":"ann password"}`).status() == 204
  })
}

test "an account that leaves with a backlog takes its recordings with it" with scenarios {
  with_server(() => {
    school = sign_up("school")
    set_disk_fault(:slow(100ms))
    file = File { name: "a pupil's name", bytes: concat([short_tone(440.0), "her sounds"]) }
    _ = upload(school, "", List.filled(50, file))
    traces = ["a pupil's name", "her sounds"]
    expect traces.all(text => count_files_containing(text) > 0)

    // The store erases removed rows from its files within a day.
    expect school.delete("/me").status() == 204
    set_disk_fault(:ok)
    wait(day * 2)
    expect traces.all(text => count_files_containing(text) == 0)
  })
}
