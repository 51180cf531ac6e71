import tasks
import server/scenarios { anonymous, checkpoint, power_loss, start }
import ./scene { opened, post_events, searched, site, with_server }

with scenarios

fn a_retry() -> List<Text> {
  [searched("v1", 0, "whanau", 0), searched("v1", 5, "whānau", 1), opened("v1", 7, "whānau")]
}

test "whatever fails, a batch is saved whole and once, and stays saved if it was accepted" {
  with_server(() => {
    first = simulate(() => post_events(a_retry()))
    second = post_events(a_retry())
    if second.body != `{"recorded":0,"repeated":3}` {
      expect first.end is not :status(200) and second.body == `{"recorded":3,"repeated":0}`
    }

    power_loss()
    start([])
    expect post_events(a_retry()).body == `{"recorded":0,"repeated":3}`
  })
}

test "overlapping batches that arrive together store each event once" {
  with_server(() => {
    counts = simulate(only: [], () => {
      tasks.map_index(2, i => post_events(a_retry()[i..i + 2]).int_at("recorded"))
    })

    expect counts.sum() == 3
    expect post_events(a_retry()).int_at("repeated") == 3
  })
}

test "a batch with a bad event saves nothing, and the reply says which it was" {
  with_server(() => {
    for (field, bad) in [
      ("query", searched("v1", 9, " ", 0)),
      ("query", searched("v1", 9, "ā".repeat(201), 0)),
      ("results", searched("v1", 9, "kai", -1)),
      ("visit", opened("", 9, "kai")),
      ("at", opened("v1", 9, "kai").replace("03-01", "02-30")),
    ] {
      reply = post_events(a_retry() + [bad])
      expect reply.status() == 400 and reply.text_at("field") == "events[3].{field}"
    }

    expect post_events(a_retry()).int_at("recorded") == 3
  })
}

test "a stranger can't post events" {
  with_server(() => {
    expect anonymous().post("/events", `{"events":[]}`).status() == 401
  })
}

test "what visitors type stays out of the log" {
  with_server(() => {
    since = checkpoint()
    expect post_events(a_retry()).status() == 200
    expect post_events([searched("v1", 0, "whanau".repeat(50), 0)]).status() == 400
    expect since.places_reached("whanau").is_empty()
  })
}
