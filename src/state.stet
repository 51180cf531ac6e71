// The stored data. Only what happened is stored, and the lists are worked out when they're read, so
// a new headword, a decision, a changed rule or a late event applies to the whole history at once.
import server/saved_state { Tx }
import server/store
import ./access { editor_role }
import ./decision { Decided, Decision, Decisions, correct_refers, is_carried_over, respelled }
import ./event { Action, Event }
import ./former_spelling { FormerSpellings }
import ./move { Move }
import ./period { Period }
import ./policy { Policy }

// An entry that was saved before there was `is_corrected` counts as added under its present
// spelling.
pub data Headword { added_at: Moment, is_corrected: Bool = false }

// An event's visit, its time, and how many of that visit's events arrived before it, which orders
// those with the same time.
type EventKey = (Text, Moment, Int)

data EventIndexes { failed_at: store.Index<Moment> }

EventIndexes is store.Indexes<EventKey, Action> {
  fn add_keys(edit self, key: EventKey, action: Action) {
    if action is :searched(_, 0) { @failed_at.add(key.1) }
  }
}

pub type State {
  // The key is the normalized spelling, which keeps its macrons.
  pub headwords: store.Table<Text, Headword> = store.Table(),
  pub policy: Policy = Policy {},
  pub readonly decisions: Decisions = store.Table(),
  former_spellings: FormerSpellings = store.Table(),
  events: store.Table<EventKey, Action, store.OnDisk, EventIndexes> = store.Table(),
}

pub State is store.Tables

pub fn State.new() -> State { State {} }

pub const database = saved_state.Database<State>.new()

pub State is saved_state.Stored {
  fn rules(before: State, after: State, edit tx: Tx) {
    State { decisions, events, former_spellings, headwords, policy } = after

    same_dictionary = headwords.all_changes(before.headwords, (_, _, _) => false)
      and former_spellings.all_changes(before.former_spellings, (_, _, _) => false)
      and policy == before.policy
    by_editor = tx.keeps_rule(
      "only an editor changes the headwords or the rules",
      same_dictionary or tx.role >= editor_role,
    )
    proved require by_editor

    // Marking a refer as inherited changes nothing that its editor decided.
    editors_own = decisions.all_changes(before.decisions, (_, was, new) => {
      tx.role >= editor_role
        and (new is none
          or new?.editor == tx.user_id
          or (new?.decision == was?.decision and new?.editor == was?.editor and new?.at == was?.at))
    })

    decided_by_editor =
      tx.keeps_rule("only an editor changes a decision, and in their own name", editors_own)
    proved require decided_by_editor

    only_added = events.all_old_rows(before.events, _ => false)
    kept_events = tx.keeps_rule("a stored event is never changed or removed", only_added)
    proved require kept_events

    // No route stores an event twice.
    if not tx.skips_proof {
      proved require if before.has_no_repeats() { after.has_no_repeats() }
    }
  }
}

// Returns how many of them were new.
pub fn State.add_headwords(edit self, spellings: [Text], now: Moment) -> Int {
  // Each is stored exactly as it's spelled, however like another it is.
  claim every text: Text {
    @has_headword(text) == ((old self).has_headword(text) or spellings.has(text))
  }

  // A new headword gets the openings of its spelling from now on, and takes no other entry's.
  claim every text: Text {
    every at: Moment {
      is_taken = spellings.has(text) and not (old self).has_headword(text) and at >= now
      @entry_opened(text, at) == if is_taken { text } else { (old self).entry_opened(text, at) }
    }
  }

  // All that leads to a new headword is its own.
  claim every text: Text { @is_corrected(text) == (old self).is_corrected(text) }

  size_before = @headwords.size()
  for spelling in spellings {
    if @headwords.has(spelling) { continue }
    @headwords.insert(spelling, Headword { added_at: now })
    former_spelling.reclaim(edit @former_spellings, spelling, now)
  }

  @headwords.size() - size_before
}

// Returns false if there's no such headword.
pub fn State.remove_headword(edit self, spelling: Str) -> Bool {
  // Only that very spelling is removed.
  claim identical(self, State { ..old self, headwords: @headwords })
  claim result == (old self).has_headword(spelling)
  claim every text: Text {
    @has_headword(text) == ((old self).has_headword(text) and text != spelling)
  }

  if not @headwords.has(spelling) { return false }
  @headwords.remove(spelling)
  true
}

pub type Uncorrectable = no_such_headword | spelling_taken

// Gives the entry that's spelled `from` the spelling `to`.
pub fn State.correct_headword(edit self, from: Text, to: Text, editor: Str, now: Moment) {
  // It's refused just if there's no such entry, or it would be merged with another.
  claim succeeds
    == ((old self).has_headword(from) and (to == from or not (old self).has_headword(to)))
  claim if fails or to == from { identical(self, old self) }
  claim identical(@events, old @events) and @policy == old @policy

  claim if succeeds {
    every text: Text {
      @has_headword(text) == (text == to or ((old self).has_headword(text) and text != from))
    }
  }

  claim if succeeds and to != from {
    every text: Text {
      @is_corrected(text) == (text == to or ((old self).is_corrected(text) and text != from))
    }
  }

  spec expected = Move { from, to, is_first: not (old self).is_corrected(from) }

  claim if succeeds and to != from {
    every text: Text {
      if text == from and expected.is_first {
        @decisions.row(text) is none
      } else {
        is_carried_over(@decisions.row(text), (old @decisions).row(text), expected, editor, now)
      }
    }
  }

  // Adding an entry finished with any decision about its spelling, so none comes back into force.
  claim if succeeds and not (old self).is_corrected(from) {
    not @is_to_write(from) and not @dismisses(from)
  }

  // No entry loses a redirect of its own, except one from the new spelling itself.
  claim if succeeds {
    every spelling: Text {
      every headword: Text {
        if (old self).owns_redirect(spelling, headword) and spelling != to {
          @owns_redirect(spelling, respelled(headword, from, to))
        }
      }
    }
  }

  // Nor does it come to own any other `refer`.
  claim if succeeds {
    every spelling: Text {
      if @owns_refer(spelling, to) { (old self).owns_refer(spelling, from) }
    }
  }

  // The entry keeps its own openings, and gets those of its new spelling from now on. Any other
  // counts for the same spelling as before, and doesn't become the entry's own.
  claim if succeeds and to != from {
    every text: Text {
      every at: Moment {
        is_own = (text == to and at >= now) or (old self).owns_opening(text, at, from)
        @owns_opening(text, at, to) == is_own
          and @entry_opened(text, at) == if is_own { to } else { (old self).entry_opened(text, at) }
      }
    }
  }

  // No other entry gains or loses anything, but for a cleared decision and the new spelling's
  // openings from now on.
  claim every other: Text {
    other == from or other == to or every text: Text {
      (@owns_refer(text, other) == (old self).owns_refer(text, other)
          or (text == from and expected.is_first))
        and every at: Moment {
          @owns_opening(text, at, other) == (old self).owns_opening(text, at, other)
            or (text == to and at >= now)
        }
    }
  }

  entry = @headwords.get(from) else fail Uncorrectable.no_such_headword
  if to == from { return }
  if @headwords.has(to) { fail Uncorrectable.spelling_taken }

  move = Move { from, to, is_first: not entry.is_corrected }
  @headwords.remove(from)
  @headwords.insert(to, Headword { ..entry, is_corrected: true })
  if move.is_first { @decisions.remove(from) }
  correct_refers(edit @decisions, move, editor, now)
  former_spelling.hand_over(edit @former_spellings, move)
  former_spelling.reclaim(edit @former_spellings, to, now)
}

// Why the change at `index` of a batch can't be made. `place` is among its headwords.
pub type Clash = is_headword(index: Int) | unknown_headword(index: Int, place: Int)

// Gives each spelling its decision, or forgets the one that it has if that's none.
pub fn State.decide(edit self, changes: [(Text, Decision?)], editor: Str, now: Moment) {
  claim identical(self, State { ..old self, decisions: @decisions })

  // A batch is refused just if one of its decisions doesn't fit the headwords, and nothing changes.
  claim succeeds == every (spelling, decision) in changes { (old self).allows(spelling, decision) }
  claim if fails { identical(self, old self) }

  // A decision replaces that very spelling's, and clearing leaves no trace of it.
  claim if succeeds {
    every text: Text {
      @decisions.row(text) == (old self).decided_after(changes, text, editor, now)
    }
  }

  for index, (spelling, change) in changes {
    decision = change else continue
    if @headwords.has(spelling) { fail Clash.is_headword(index) }
    if decision.headwords().find_where(headword => not @headwords.has(headword)) is some(place) {
      fail Clash.unknown_headword(index, place)
    }
  }

  for (spelling, change) in changes {
    if change is some(decision) {
      @decisions.put(spelling, Decided { decision, editor, at: now })
    } else {
      @decisions.remove(spelling)
    }
  }
}

const max_events_per_visit = 5000

pub data VisitIsFull { event_index: Int }

// Stores each event under its visit, unless it's there already, and returns how many were new.
pub fn State.record(edit self, batch: [(Text, Event)]) -> Int {
  claim @keeps_events_of(old self)

  // Searches change nothing that the redirects are made from.
  claim identical(self, State { ..old self, events: @events })

  // Every event of an accepted batch is stored, none twice, and nothing else is.
  claim if succeeds { @holds_just(batch, old self) }
  claim if (old self).has_no_repeats() { @has_no_repeats() }

  // The count is of those that weren't stored before, or sent earlier in the batch.
  claim if succeeds { result == (old self).count_new(batch) }

  // A batch is refused just if an event would overfill its visit, and the first of those is named.
  claim if succeeds { (old self).has_room_for(batch, batch.size) }
  claim if fails VisitIsFull { event_index } {
    (old self).has_room_for(batch, event_index) and (old self).overfills(batch, event_index)
  }

  // This saves reading the same rows for each event, if a visit has many at one time.
  var known = Map<(Text, Moment), Set<Action>>()
  var recorded = 0
  for event_index, (visit, event) in batch {
    invariant @keeps_events_of(old self)
    invariant @holds_just(batch[..event_index], old self)
    invariant if (old self).has_no_repeats() { @has_no_repeats() }
    invariant recorded == range_list(0, event_index).count(i => (old self).is_new(batch, i))
    invariant (old self).has_room_for(batch, event_index)
    invariant every id: Text {
      @visit_size(id) == (old self).size_after(id, batch, event_index)
    }

    invariant every instant, actions in known { @has_actions(instant, actions) }

    instant: (Text, Moment) = (visit, event.at)
    edit actions = known.get_or_insert_by(instant, () => @actions_at(instant))
    prove actions.has(event.action) == @has_event(visit, event)
    prove actions.has(event.action) != (old self).is_new(batch, event_index)
    if not actions.add(event.action) { continue }

    arrival = @events.count_under(visit)
    if arrival >= max_events_per_visit { fail VisitIsFull { event_index } }
    @add_event(visit, event, arrival)
    recorded += 1
  }

  recorded
}

fn State.actions_at(self, instant: (Text, Moment)) -> Set<Action> {
  claim @has_actions(instant, result)

  actions = @events.all().under(instant).values()
  prove every action in actions {
    any key: EventKey {
      key.0 == instant.0 and key.1 == instant.1 and @events.row(key) == action
    }
  }

  prove every key: EventKey {
    if key.0 == instant.0 and key.1 == instant.1 and @events.row(key) is some(action) {
      actions.has(action) and @has_event(instant.0, Event { at: instant.1, action })
    }
  }

  Set.of(actions)
}

fn State.add_event(edit self, visit: Text, event: Event, arrival: Int) {
  claim @keeps_events_of(old self)
  claim every other_visit: Text {
    every other: Event {
      @has_event(other_visit, other)
        == ((old self).has_event(other_visit, other) or (other_visit == visit and other == event))
    }
  }

  claim every id: Text {
    @visit_size(id) == (old self).visit_size(id) + if id == visit { 1 } else { 0 }
  }

  claim if (old self).has_no_repeats() and not (old self).has_event(visit, event) {
    @has_no_repeats()
  }

  @events.insert((visit, event.at, arrival), event.action)
}

// Returns a visit's events in the order that they happened, with each opened entry as it's spelled
// now.
pub fn State.events_of(self, visit: Str) -> List<Event> {
  claim every event: Event { result.has(event) == @shows_event(visit, event) }

  rows = @events.all().under(visit).to_list()
  events = rows.map(((key, action)) => @as_spelled_now(Event { at: key.1, action }))
  prove every (key, action) in rows { key.0 == visit and @events.row(key) == action }

  events
}

fn State.as_spelled_now(self, take event: Event) -> Event {
  claim result == @shown(old event)

  :opened(spelling) = event.action else return event
  former = @former_spellings.get(spelling) else return event
  Event { at: event.at, action: :opened(former.headword_at(event.at)) }
}

pub fn State.visits_with_failures(self, period: Period) -> List<Text> {
  claim result.all_distinct(visit => visit)

  var visits = Set<Text>()
  for row in @events.all_by(it => it.failed_at).from(period.start()).before(period.end()) {
    visits.add(row.key().0)
  }

  visits.keys().sorted()
}

// The terms that the claims use.

pub spec fn State.has_headword(self, text: Text) -> Bool { @headwords.row(text) is not none }

// The spelling has a `refer` or an `ignore` that's in force.
pub spec fn State.dismisses(self, text: Text) -> Bool {
  not @has_headword(text) and match @decisions.row(text)?.decision {
    some(:ignore) => true
    some(:refer(headwords)) => any headword in headwords { @has_headword(headword) }
    some(:write) | none => false
  }
}

pub spec fn State.is_to_write(self, text: Text) -> Bool {
  not @has_headword(text) and @decisions.row(text)?.decision is some(:write)
}

pub spec fn State.redirects(self, spelling: Text, headword: Text) -> Bool {
  @decisions.row(spelling)?.decision is some(:refer(chosen))
    and chosen.has(headword)
    and not @has_headword(spelling)
    and @has_headword(headword)
}

// The entry has been corrected since it was added.
spec fn State.is_corrected(self, headword: Text) -> Bool {
  @headwords.row(headword)?.is_corrected == true
}

// The spelling has a `refer` that names the entry, and that it didn't inherit with its spelling.
spec fn State.owns_refer(self, spelling: Text, headword: Text) -> Bool {
  @decisions.row(spelling) is some(decided)
    and decided.decision is :refer(named)
    and named.has(headword)
    and not (@is_corrected(headword) and decided.inherited.has(headword))
}

spec fn State.owns_redirect(self, spelling: Text, headword: Text) -> Bool {
  @redirects(spelling, headword) and @owns_refer(spelling, headword)
}

// An opening of that spelling at that time counts for the entry, which didn't inherit it.
spec fn State.owns_opening(self, spelling: Text, at: Moment, headword: Text) -> Bool {
  target = former_spelling.target_of(@former_spellings, spelling, at)
  target.headword == headword and not (@is_corrected(headword) and target.is_inherited)
}

spec fn State.allows(self, spelling: Text, change: Decision?) -> Bool {
  match change {
    none => true
    some(:write | :ignore) => not @has_headword(spelling)
    some(:refer(headwords)) => not @has_headword(spelling)
      and every headword in headwords { @has_headword(headword) }
  }
}

spec fn State.decided_after(
  self,
  changes: [(Text, Decision?)],
  text: Text,
  editor: Text,
  at: Moment,
) -> Decided? {
  last = changes.last() else return @decisions.row(text)
  if last.0 != text {
    return @decided_after(changes[..changes.size - 1], text, editor, at)
  }

  Decided { decision: try last.1, editor, at }
}

pub spec fn State.has_event(self, visit: Text, event: Event) -> Bool {
  opaque
  any arrival: Int { @events.row((visit, event.at, arrival)) == event.action }
}

// How the entry that had this spelling at that time is spelled now.
pub spec fn State.entry_opened(self, spelling: Text, at: Moment) -> Text {
  former_spelling.target_of(@former_spellings, spelling, at).headword
}

// What the lists take an event for. A search stays as it was typed.
spec fn State.shown(self, event: Event) -> Event {
  match event.action {
    :searched(_, _) => event
    :opened(spelling) => Event { at: event.at, action: :opened(@entry_opened(spelling, event.at)) }
  }
}

pub spec fn State.shows_event(self, visit: Text, event: Event) -> Bool {
  any stored: Event { @has_event(visit, stored) and @shown(stored) == event }
}

// No two rows have the same visit, time and action.
spec fn State.has_no_repeats(self) -> Bool {
  opaque
  every key: EventKey {
    every arrival: Int {
      if @events.row(key) is some(action) and @events.row((key.0, key.1, arrival)) == action {
        arrival == key.2
      }
    }
  }
}

pub proof fn new_state_has_no_repeats() { claim State {}.has_no_repeats() }

spec fn State.keeps_events_of(self, earlier: State) -> Bool {
  every key: EventKey {
    if earlier.events.row(key) is some(action) { @events.row(key) == action }
  }
}

spec fn State.holds_just(self, batch: [(Text, Event)], earlier: State) -> Bool {
  every visit: Text {
    every event: Event {
      @has_event(visit, event) == (earlier.has_event(visit, event) or batch.has((visit, event)))
    }
  }
}

spec fn State.has_actions(self, instant: (Text, Moment), actions: Set<Action>) -> Bool {
  every event: Event {
    if event.at == instant.1 { actions.has(event.action) == @has_event(instant.0, event) }
  }
}

// The event at `index` isn't stored, and doesn't come earlier in its batch.
pub spec fn State.is_new(self, batch: [(Text, Event)], index: Int) -> Bool {
  batch.get(index) is some(sent) and not @has_event(sent.0, sent.1) and not batch[..index].has(sent)
}

pub spec fn State.count_new(self, batch: [(Text, Event)]) -> Int {
  range_list(0, batch.size).count(index => @is_new(batch, index))
}

pub spec fn State.visit_size(self, visit: Text) -> Int { @events.count_in(:under(visit)) }

// How many events a visit has, once the new ones among a batch's first `count` are stored.
pub spec fn State.size_after(self, visit: Text, batch: [(Text, Event)], count: Int) -> Int {
  @visit_size(visit)
    + range_list(0, count).count(index => @is_new(batch, index) and batch.get(index)?.0 == visit)
}

pub spec fn State.overfills(self, batch: [(Text, Event)], index: Int) -> Bool {
  @is_new(batch, index) and @size_after(batch[index].0, batch, index) >= 5000
}

spec fn State.has_room_for(self, batch: [(Text, Event)], count: Int) -> Bool {
  every index in 0..count { not @overfills(batch, index) }
}
