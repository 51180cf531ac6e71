import tasks
import server/scenarios { kill, start }
import ./scene { editor, with_server }

with scenarios

test "two editors who change different rules at once both keep their change" {
  with_server(() => {
    patches = [`{"min_visits":5}`, `{"endings":["tia"]}`]
    statuses = simulate(only: [], () => {
      tasks.map_index(2, i => editor().patch("/rules", patches[i]).status())
    })

    expect statuses == [200, 200]
    kill()
    start([])
    expect editor().get("/rules").body
      == `{"macrons":true,"doubled_letters":true,"endings":["tia"],"typos":true,"retry_seconds":60,"min_visits":5}`
  })
}

test "a bad rule changes nothing" {
  with_server(() => {
    before = editor().get("/rules").body
    for patch in [
      `{"min_visits":2}`,
      `{"retry_seconds":0}`,
      `{"endings":[""]}`,
      `{"macron":false}`,
    ] {
      expect editor().patch("/rules", patch).status() == 400
    }

    expect editor().get("/rules").body == before
  })
}
