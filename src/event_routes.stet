// The route by which the dictionary's site says what its visitors did.
part privacy

import error
import json { Json }
import server/http { Request, Response, SignedIn }
import server/verbs { Verbs }
import ./event { Event }
import ./state { State, VisitIsFull, database }
import ./typed { Typed, normalize }

pub fn add_routes(edit router: http.Router<Text>) { router.write("POST /events", record) }

type VisitId = Text where 1 <= it.size <= 100, "must have 1 to 100 bytes"
type ResultCount = Int where it >= 0

data SentSearch { visit: VisitId, at: Moment, query: Typed, results: ResultCount }
data SentOpen { visit: VisitId, at: Moment, headword: Typed }

type Sent = search(SentSearch) | open(SentOpen)
Sent is Json { tag = :member("type") }

fn Sent.visit_and_event(self) -> (Text, Event) {
  match self {
    :search(SentSearch { visit, at, query, results }) =>
      (visit, Event { at, action: :searched(normalize(query), results) })
    :open(SentOpen { visit, at, headword }) =>
      (visit, Event { at, action: :opened(normalize(headword)) })
  }
}

type SentEvents = List<Sent> where it.size <= 1000, "must have at most 1000 events"
data Batch is Json { events: SentEvents }
data Receipt is Json { recorded: Int, repeated: Int }

// A batch is saved whole or not at all.
fn record(caller: SignedIn<Text>, request: Request, batch: Batch) -> Response {
  events = request.compute(() => batch.events.map(sent => sent.visit_and_event()))
  database.write(request, caller, (state, _) => http.json_of(200, accept(edit state, events)))
}

fn accept(edit state: State, events: [(Text, Event)]) -> Receipt {
  // The site only gets a receipt for events that are all stored.
  claim if succeeds {
    every (visit, event) in events { state.has_event(visit, event) }
  }

  claim if succeeds {
    result.recorded == (old state).count_new(events)
      and result.recorded + result.repeated == events.size
  }

  recorded = state.record(events) catch VisitIsFull { event_index } {
    full = error.conflict("its visit has too many events", code: "visit_full")
    fail error.with_field(full, "events[{event_index}]")
  }

  Receipt { recorded, repeated: events.size - recorded }
}
