// The stored data. Only what happened is stored, and the lists are worked out when they're read, so
// a new headword, a decision, a changed rule or a late event applies to the whole history at once.
part state/headwords, state/decisions
part state/corrections, state/correction_terms
part state/events, state/event_terms

import server/saved_state { Tx }
import server/store
import ./access { editor_role }
import ./decision { Decided, Decision, Decisions }
import ./event { Action, Event }
import ./former_spelling { FormerSpelling, FormerSpellings, Target, target_of }
import ./period { Period }
import ./policy { Policy }

pub type State {
  // The key is the normalized spelling, which keeps its macrons.
  pub headwords: store.Table<Text, Headword> = store.Table(),
  pub policy: Policy = Policy {},
  pub readonly decisions: Decisions = store.Table(),
  former_spellings: FormerSpellings = store.Table(),
  events: store.Table<EventKey, Action, store.OnDisk, EventIndexes> = store.Table(),
}

pub State is store.Tables

pub fn State.new() -> State { State {} }

pub const database = saved_state.Database<State>.new()

pub State is saved_state.Stored {
  fn rules(before: State, after: State, edit tx: Tx) {
    State { decisions, events, former_spellings, headwords, policy } = after

    same_dictionary = headwords.all_changes(before.headwords, (_, _, _) => false)
      and former_spellings.all_changes(before.former_spellings, (_, _, _) => false)
      and policy == before.policy
    by_editor = tx.keeps_rule(
      "only an editor changes the headwords or the rules",
      same_dictionary or tx.role >= editor_role,
    )
    proved require by_editor

    // Marking a refer as inherited changes nothing that its editor decided.
    editors_own = decisions.all_changes(before.decisions, (_, was, new) => {
      tx.role >= editor_role
        and (new is none
          or new?.editor == tx.user_id
          or (new?.decision == was?.decision and new?.editor == was?.editor and new?.at == was?.at))
    })

    decided_by_editor =
      tx.keeps_rule("only an editor changes a decision, and in their own name", editors_own)
    proved require decided_by_editor

    only_added = events.all_old_rows(before.events, _ => false)
    kept_events = tx.keeps_rule("a stored event is never changed or removed", only_added)
    proved require kept_events

    // No route stores an event twice.
    if not tx.skips_proof {
      proved require if before.has_no_repeats() { after.has_no_repeats() }
    }
  }
}
