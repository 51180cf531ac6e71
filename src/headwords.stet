// The routes by which editors say which entries the dictionary has.
import error
import json { Json }
import server/http { Request, Response }
import server/verbs { Verbs }
import ./access { Editor }
import ./paging { Wanted }
import ./state { Uncorrectable, database }
import ./typed { Typed, normalize }

pub fn add_routes(edit router: http.Router<Text>) {
  router.read("GET /headwords", list)
  router.write("POST /headwords", add)
  router.write("PATCH /headwords/:headword*", correct)
  router.write("DELETE /headwords/:headword*", remove)
}

data Page { headwords: List<Text>, next: Text? }
Page is Json { writes_null = true }

fn list(_: Editor, request: Request, wanted: Wanted) -> Page {
  database.read(request, state => {
    page = state.headwords.all().page(wanted.cursor, wanted.limit, (word, _) => some(copy word))
    Page { headwords: page.items, next: page.next }
  })
}

type Batch = List<Typed> where it.size <= 5000, "must have at most 5000 headwords"
data NewHeadwords is Json { headwords: Batch }
data Added is Json { added: Int, total: Int }

fn add(editor: Editor, request: Request, new: NewHeadwords) -> Response {
  spellings = request.compute(() => new.headwords.map(headword => normalize(headword)))
  database.write(request, editor, (state, tx) => {
    added = state.add_headwords(spellings, tx.now)
    http.json_of(200, Added { added, total: state.headwords.size() })
  })
}

data NewSpelling is Json { spelling: Typed }
data Corrected is Json { headword: Text }

fn correct(
  editor: Editor,
  request: Request,
  headword: http.WithSlashes,
  new: NewSpelling,
) -> Response {
  from = normalize(headword.text)
  to = normalize(new.spelling)
  database.write(request, editor, (state, tx) => {
    state.correct_headword(from, to, tx.user_id, tx.now) catch Uncorrectable(why) {
      fail refusal(why)
    }

    http.json_of(200, Corrected { headword: to })
  })
}

fn refusal(why: Uncorrectable) -> error.Error {
  match why {
    :no_such_headword => error.not_found()
    :spelling_taken =>
      error.with_field(error.conflict("is already a headword", code: "is_headword"), "spelling")
  }
}

fn remove(editor: Editor, request: Request, headword: http.WithSlashes) -> Response {
  spelling = normalize(headword.text)
  database.write(request, editor, (state, _) => {
    if not state.remove_headword(spelling) { fail error.not_found() }
    http.empty(204)
  })
}
