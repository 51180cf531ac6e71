// The route that gives the site the cross-references that editors chose to publish.
import codec
import json { Json }
import server/http { Request, SignedIn }
import server/verbs { Verbs }
import ./paging { Wanted }
import ./state { State, database }

pub fn add_routes(edit router: http.Router<Text>) { router.read("GET /redirects", list) }

data Redirect { spelling: Text, headword: Text }

data Page { redirects: List<Redirect>, next: Text? }
Page is Json { writes_null = true }

fn list(_: SignedIn<Text>, request: Request, wanted: Wanted) -> Page {
  database.read(request, state => page_of(state, wanted))
}

fn page_of(state: State, wanted: Wanted) -> Page {
  // The site gets only what an editor chose, from a spelling that isn't a headword to one that is.
  claim every redirect in result.redirects { state.redirects(redirect.spelling, redirect.headword) }

  // As with the headwords, a cursor that we didn't make gets the first page.
  previous = from_cursor(wanted.cursor) else Redirect { spelling: "", headword: "" }
  var redirects = following(state, previous, wanted.limit + 1)
  has_more = redirects.size > wanted.limit
  redirects.truncate(wanted.limit)
  Page {
    redirects,
    next: if has_more { redirects.last().map(last => last.cursor()) } else { none },
  }
}

// Returns the redirects that come after `previous`, in order, and stops once it has enough.
fn following(state: State, previous: Redirect, enough: Int) -> List<Redirect> {
  claim every redirect in result { state.redirects(redirect.spelling, redirect.headword) }

  var found = List<Redirect>()
  for row in state.decisions.all().from(previous.spelling) {
    spelling = row.key()
    if state.headwords.has(spelling) { continue }
    for headword in row.value().decision.headwords().sorted() {
      is_sent = spelling == previous.spelling and headword <= previous.headword
      if state.headwords.has(headword) and not is_sent {
        found.push(Redirect { spelling, headword })
      }
    }

    if found.size >= enough { break }
  }

  found
}

// The store's own cursors name a row, but a page may end partway through a decision's headwords.
// Normalized text has no line breaks.
fn Redirect.cursor(self) -> Text { codec.base64_url("{@spelling}\n{@headword}") }

fn from_cursor(cursor: Str) -> Redirect? {
  text = try (try codec.from_base64(cursor)).into_text()
  (spelling, headword) = text.cut('\n')
  Redirect { spelling, headword: try headword }
}
