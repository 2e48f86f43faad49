// Nobody can see, use or change another account's recordings or tunings. The first three tests
// find each route by themselves.
import server/access_test
import server/scenarios { anonymous, count_files_containing, day, wait }
import server/two_worlds
import /src/main { with_server }
import ./client {
  built_in_names, File, answers, save_tuning, set_up_customer, sign_up, sine_file, tuning_names,
  upload,
}

test "each route keeps customers apart" with scenarios {
  set_time_limit(5m)
  access_test.run(with_server, set_up_customer)
}

// This runs in two worlds, and Ann uploads in only one. Then Bo and a guest try every route, and
// the test fails if they're sent anything different.
test "nobody else can tell that Ann has uploaded a recording" with scenarios {
  two_worlds.run(with_server, worlds => {
    (ann, bo) = (set_up_customer("ann").people[0], set_up_customer("bo").people[0])
    _ = worlds.secretly(owner: ann, outsiders: [bo, anonymous()], () => upload(ann, "bo-strings", [
      File {},
    ]))
  })
}

test "nobody else can tell that Ann has saved a tuning" with scenarios {
  two_worlds.run(with_server, worlds => {
    (ann, bo) = (set_up_customer("ann").people[0], set_up_customer("bo").people[0])
    _ = worlds.secretly(
      owner: ann,
      outsiders: [bo, anonymous()],
      () => save_tuning(ann, "bo_tuning", "D4"),
    )
  })
}

test "my tunings need sign-in, are mine alone, and go with my account" with scenarios {
  with_server(() => {
    (school, shop) = (sign_up("school"), sign_up("shop"))
    saved = save_tuning(school, "half_down", "Eb2 Ab2 Db3 Gb3 Bb3 Eb4").body
    expect anonymous().get("/tunings").status() == 401
    expect save_tuning(anonymous(), "half_down", "A4").status() == 401
    expect anonymous().delete("/tunings/half_down").status() == 401

    expect tuning_names(shop) == built_in_names
    deleted = shop.delete("/tunings/half_down")
    expect deleted.status() == 404 and deleted.body == shop.delete("/tunings/nobodys").body
    expect save_tuning(shop, "half_down", "Eb2").status() == 200
    expect school.get("/tunings").json_at("tunings.6") == saved

    _ = save_tuning(school, "the_heads_own", "A4")
    expect count_files_containing("the_heads_own") > 0
    expect school.delete("/me").status() == 204
    expect tuning_names(sign_up("school")) == built_in_names
    expect tuning_names(shop) == "{built_in_names} half_down"
    wait(day * 2)
    expect count_files_containing("the_heads_own") == 0
  })
}

test "someone else's tuning is as unknown to an upload as one that nobody has" with scenarios {
  with_server(() => {
    (school, shop) = (sign_up("school"), sign_up("shop"))
    _ = save_tuning(school, "half_down", "Eb2 Ab2 Db3 Gb3 Bb3 Eb4")
    refused = upload(shop, "", [File {}, File { field: "half_down" }])
    expect refused.status() == 400 and refused.text_at("error") == "unknown_tuning"
    expect refused.body == upload(shop, "", [File { field: "nobodys" }]).body

    _ = save_tuning(shop, "half_down", "D#2")
    for client in [school, shop] { _ = upload(client, "", [sine_file("half_down", 77.7817)]) }
    expect answers(school) == ["Eb2 77.7817 0.0"] and answers(shop) == ["D#2 77.7817 0.0"]
  })
}
