import json
import tasks
import server/saved_state
import server/saved_state_disk
import server/scenarios { kill, start }
import ./scene { add_headwords, editor, post_visits, tokens, with_server }
import ./main
import ./access

with scenarios

test "two editors who change different rules at once both keep their change" {
  with_server(() => {
    patches = [`{"min_visits":5}`, `{"endings":["tia"]}`]
    statuses = simulate(only: [], () => {
      tasks.map_index(2, i => editor().patch("/rules", patches[i]).status())
    })

    expect statuses == [200, 200]
    kill()
    start([])
    expect editor().get("/rules").body
      == `{"macrons":true,"doubled_letters":true,"endings":["tia"],"typos":true,"retry_seconds":60,"min_visits":5}`
  })
}

test "a bad rule changes nothing" {
  with_server(() => {
    before = editor().get("/rules").body
    for patch in [
      `{"min_visits":2}`,
      `{"retry_seconds":0}`,
      `{"endings":[""]}`,
      `{"macron":false}`,
    ] {
      expect editor().patch("/rules", patch).status() == 400
    }

    expect editor().get("/rules").body == before
  })
}

test "an ending that's written with a hyphen comes off" {
  with_server(() => {
    add_headwords(["kōrero"])
    expect editor().patch("/rules", `{"endings":["-tia","-hia"]}`).status() == 200
    expect editor().get("/rules").json_at("endings") == `["-tia","-hia"]`

    post_visits([(4, "kōrerohia?"), (3, "kōrerotia? kōrero >kōrero")])
    expect editor().get("/missing-words").int_at("total") == 0
    suggested = editor().get("/cross-references")
    expect suggested.int_at("total") == 1
    expect suggested.contains(`"spelling":"kōrerotia","headword":"kōrero","visits":3`)
    expect editor().get("/unconfirmed-spellings").json_at("items")
      == `[{"spelling":"kōrerohia","visits":4,"gave_up":4,"matches":["kōrero"],`
        + `"led_to":[],"opened_instead":[]}]`
  })
}

test "an ending that isn't letters is named, and no rule changes" {
  with_server(() => {
    before = editor().get("/rules").body
    for ending in ["(-hia)", "-", "--hia", "hi-a", "-hia, -ngia", "hia-", "- hia", "–hia", " "] {
      patch = json.object().put("min_visits", 5).put("endings", ["tia", ending]).finish()
      reply = editor().patch("/rules", patch)
      expect reply.status() == 400 and reply.text_at("field") == "endings[1]"
      expect editor().get("/rules").body == before
    }
  })
}

table Piece | text: Str  | letters: Str? {
  plain     | "tia"      | "tia"
  capitals  | "NGĀ"      | "ngā"
  combining | "o\u{304}" | "ō"
  invisible | "\u{ad}"   | ""
  hyphen    | "-"        | none
  dash      | "\u{2011}" | none
  comma     | ","        | none
  digit     | "1"        | none
  two_words | "hia ngia" | none
}

type Pieces = List<Piece> where it.size <= 3

test "an ending is accepted just if it's letters after any hyphen, and then those come off" (
  has_hyphen: Bool,
  is_padded: Bool,
  pieces: Pieces,
) {
  written = (if has_hyphen { [Piece.hyphen] } else { [] }) + pieces
  ending = "{if is_padded { " " } else { "" }}{written.map(piece => piece.text).join("")}"
  seen = written.filter(piece => piece is not :invisible)
  rest = if seen.first() is some(:hyphen) { seen[1..] } else { seen[..] }
  with_server(() => {
    reply = editor().patch("/rules", json.object().put("endings", [ending]).finish())
    if rest.is_empty() or rest.any(piece => piece.letters is none) {
      expect reply.status() == 400 and reply.text_at("field") == "endings[0]"
    } else {
      expect reply.status() == 200 and reply.text_at("endings.0") == ending
      add_headwords(["tiki"])
      query = "tiki{rest.filter_map(piece => piece.letters).join("")}"
      post_visits([(1, "{query}?")])
      expect editor().get("/unconfirmed-spellings").json_at("items").contains(`"matches":["tiki"]`)
    }
  })
}

fn either_build() -> u8 {
  if Env.get("BUILD") == "new" { return main.main() }
  old_build() catch _ { return 1 }
  0
}

// Stands in for the builds that saved any ending.
fn old_build() {
  known = access.Tokens.from_env()
  with saved_state.Store = saved_state_disk.open(database) {
    http.serve(
      "127.0.0.1",
      8090,
      http.Config { staff_role: access.editor_role },
      request => known.sign_in(request),
      http.coded_errors,
      router => router.write("PUT /rules", save_unchecked),
      store: database.upkeep(),
    )
  }
}

fn save_unchecked(editor: Editor, request: Request, policy: Policy) -> Response {
  database.write(request, editor, (state, _) => {
    state.policy = policy
    http.empty(204)
  })
}

test "endings that are already saved lose their hyphen, and bad ones block no other change" {
  scenarios.run(either_build, settings: tokens, () => {
    endings = `["(-hia)","-","-tia"]`
    expect editor().put("/rules", `{"endings":` + endings + "}").status() == 204
    kill()
    start(["BUILD=new"])

    add_headwords(["kōrero"])
    post_visits([(1, "kōrerotia?")])
    expect editor().get("/unconfirmed-spellings").text_at("items.0.matches.0") == "kōrero"

    expect editor().patch("/rules", `{"min_visits":5}`).int_at("min_visits") == 5
    expect editor().get("/rules").json_at("endings") == endings
    expect editor().patch("/rules", `{"endings":` + endings + "}").text_at("field") == "endings[0]"
  })
}
