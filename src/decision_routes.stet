// The routes by which editors answer the lists.
import error
import json { Json }
import server/http { Request, Response }
import server/verbs { Verbs }
import ./access { Editor }
import ./decision { Decided, Decision }
import ./paging { Wanted }
import ./state { Clash, State, database }
import ./typed { Typed, normalize }

pub fn add_routes(edit router: http.Router<Text>) {
  router.read("GET /decisions", list)

  // The longest batch takes over 7 MB, if its characters are sent as escapes.
  router.with(http.Options { max_body: 8 << 20 }, large => large.write("POST /decisions", save))
}

type Kind = refer | write | ignore | clear

data Listed is Json {
  spelling: Text,
  decision: Kind,
  headwords: List<Text>??,  // It's left out unless the decision is `refer`.
  editor: Text,
  at: Moment,
  in_force: Bool,
}

data Page { decisions: List<Listed>, next: Text? }
Page is Json { writes_null = true }

fn list(_: Editor, request: Request, wanted: Wanted) -> Page {
  database.read(request, state => {
    page = state.decisions.all().page(wanted.cursor, wanted.limit, (spelling, decided) => {
      some(show(spelling, decided, state))
    })

    Page { decisions: page.items, next: page.next }
  })
}

fn show(spelling: Str, decided: Decided, state: State) -> Listed {
  Decided { decision, editor, at, inherited: _ } = decided
  Listed {
    spelling,
    decision: match decision {
      :refer(_) => :refer
      :write => :write
      :ignore => :ignore
    },
    headwords: if decision is :refer(headwords) { some(some(headwords)) } else { none },
    editor,
    at,
    in_force: decision.is_in_force(spelling, text => state.headwords.has(text)),
  }
}

type Headwords = List<Typed> where 1 <= it.size <= 5, "must have one to five headwords"
data Sent { spelling: Typed, decision: Kind, headwords: Headwords? }

type SentDecisions = List<Sent> where it.size <= 500, "must have at most 500 decisions"
data Batch is Json { decisions: SentDecisions }
data Saved is Json { saved: Int }

// A batch is saved whole or not at all.
fn save(editor: Editor, request: Request, batch: Batch) -> Response {
  changes = request.compute(() => read_changes(batch.decisions))
  database.write(request, editor, (state, tx) => {
    state.decide(changes, tx.user_id, tx.now) catch Clash(clash) { fail conflict(clash) }
    http.json_of(200, Saved { saved: changes.size })
  })
}

// Returns each spelling with its new decision, or with none if it's to be cleared.
fn read_changes(batch: [Sent]) -> List<(Text, Decision?)> {
  var changes = List<(Text, Decision?)>(), spellings = Set<Text>()
  for index, sent in batch {
    spelling = normalize(sent.spelling)
    if not spellings.add(spelling) { fail bad("decisions[{index}].spelling", "is given twice") }
    changes.push((spelling, sent.to_decision("decisions[{index}].headwords")))
  }

  changes
}

fn Sent.to_decision(self, field: Str) -> Decision? {
  match (@decision, @headwords) {
    (:refer, some(headwords)) => :refer(read_headwords(headwords, field))
    (:refer, none) => fail bad(field, "is needed with `refer`")
    (_, some(_)) => fail bad(field, "is only for `refer`")
    (:write, none) => :write
    (:ignore, none) => :ignore
    (:clear, none) => none
  }
}

fn read_headwords(sent: [Typed], field: Str) -> List<Text> {
  headwords = sent.map(headword => normalize(headword))
  for place, headword in headwords {
    if headwords[..place].has(headword) { fail bad("{field}[{place}]", "is given twice") }
  }

  headwords
}

fn bad(field: Str, reason: error.Sentence) -> error.Error {
  error.with_field(error.bad_request(reason), field)
}

fn conflict(clash: Clash) -> error.Error {
  match clash {
    :is_headword(index) => error.with_field(
      error.conflict("is already a headword", code: "is_headword"),
      "decisions[{index}].spelling",
    )
    :unknown_headword(index, place) => error.with_field(
      error.conflict("isn't one of our headwords", code: "unknown_headword"),
      "decisions[{index}].headwords[{place}]",
    )
  }
}
