// The routes by which editors read and change their rules.
import error
import unicode
import server/http { Request, Response }
import server/verbs { Verbs }
import ./access { Editor }
import ./policy { Policy, without_hyphen }
import ./state { database }

pub fn add_routes(edit router: http.Router<Text>) {
  router.read("GET /rules", show)
  router.write("PATCH /rules", change)
}

fn show(_: Editor, request: Request) -> Policy { database.read(request, state => state.policy) }

fn change(editor: Editor, request: Request, patch: http.Patch<Policy>) -> Response {
  // Only the endings that are sent are checked, so a bad one that's saved doesn't block a change.
  // allow(mass-assignment): this Policy isn't stored.
  check_endings(patch.applied_to(Policy { endings: [] }).endings)

  database.write(request, editor, (state, _) => {
    // allow(mass-assignment): every field of a Policy is for the editors to set.
    state.policy = patch.applied_to(state.policy)
    http.json_of(200, state.policy)
  })
}

fn check_endings(endings: [Text]) {
  for index, ending in endings {
    letters = without_hyphen(ending)
    if letters.is_empty() or not letters.chars.all(c => unicode.is_letter(c)) {
      unfit = error.bad_request("must be one or more letters, with at most a hyphen before them")
      fail error.with_field(unfit, "endings[{index}]")
    }
  }
}
