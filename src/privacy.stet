// Proves what a reply to the site can't give away. Nothing calls this code.
part of event_routes

type Outcome = accepted(Receipt) | refused(error.Error)

fn outcome(edit state: State, events: [(Text, Event)]) -> Outcome {
  :accepted(accept(edit state, events) catch refusal { return :refused(refusal) })
}

// The site learns only whether the very events that it sends are stored, and whether their visits
// are full. Any two stores that agree on those give it the same receipt, or the same refusal.
pub fn reveals_no_other_search(
  edit one: State,
  edit other: State,
  events: [(Text, Event)],
) -> ProofOnly<Bool> fails nothing {
  claim if agree_on(old one, old other, events) { result }

  proof agreement_is_enough(one, other, events)
  first = outcome(edit one, events)
  second = outcome(edit other, events)
  proof_only(identical(first, second))
}

spec fn agree_on(one: State, other: State, events: [(Text, Event)]) -> Bool {
  every (visit, event) in events {
    one.has_event(visit, event) == other.has_event(visit, event)
      and one.visit_size(visit) == other.visit_size(visit)
  }
}

proof fn agreement_is_enough(one: State, other: State, events: [(Text, Event)]) {
  claim if agree_on(one, other, events) {
    one.count_new(events) == other.count_new(events)
      and every i in 0..events.size { one.overfills(events, i) == other.overfills(events, i) }
  }
}
