// The routes by which editors read and change their rules.
import server/http { Request, Response }
import server/verbs { Verbs }
import ./access { Editor }
import ./policy { Policy }
import ./state { database }

pub fn add_routes(edit router: http.Router<Text>) {
  router.read("GET /rules", show)
  router.write("PATCH /rules", change)
}

fn show(_: Editor, request: Request) -> Policy { database.read(request, state => state.policy) }

fn change(editor: Editor, request: Request, patch: http.Patch<Policy>) -> Response {
  database.write(request, editor, (state, _) => {
    // allow(mass-assignment): every field of a Policy is for the editors to set.
    state.policy = patch.applied_to(state.policy)
    http.json_of(200, state.policy)
  })
}
