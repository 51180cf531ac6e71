// The routes by which editors say which entries the dictionary has.
import error
import json { Json }
import server/http { Request, Response }
import server/verbs { Verbs }
import ./access { Editor }
import ./paging { Wanted }
import ./state { database }
import ./typed { Typed, normalize }

pub fn add_routes(edit router: http.Router<Text>) {
  router.read("GET /headwords", list)
  router.write("POST /headwords", add)
  router.write("DELETE /headwords/:headword*", remove)
}

data Page { headwords: List<Text>, next: Text? }
Page is Json { writes_null = true }

fn list(_: Editor, request: Request, wanted: Wanted) -> Page {
  database.read(request, state => {
    page = state.headwords.all().page(wanted.cursor, wanted.limit, (word, _) => some(copy word))
    Page { headwords: page.items, next: page.next }
  })
}

type Batch = List<Typed> where it.size <= 5000, "must have at most 5000 headwords"
data NewHeadwords is Json { headwords: Batch }
data Added is Json { added: Int, total: Int }

fn add(editor: Editor, request: Request, new: NewHeadwords) -> Response {
  spellings = request.compute(() => new.headwords.map(headword => normalize(headword)))
  database.write(request, editor, (state, tx) => {
    added = state.add_headwords(spellings, tx.now)
    http.json_of(200, Added { added, total: state.headwords.size() })
  })
}

fn remove(editor: Editor, request: Request, headword: http.WithSlashes) -> Response {
  spelling = normalize(headword.text)
  database.write(request, editor, (state, _) => {
    if not state.remove_headword(spelling) { fail error.not_found() }
    http.empty(204)
  })
}
