# Notes

There are no open questions.

## What must always hold
1. Two headwords that differ only by a macron are never merged. Neither is offered as a misspelling of the other, and evidence for one never counts for the other.
2. A chain of retries counts as one attempt, also when the visitor rubs letters out to retype the word, or changes one in place to reach a like spelling. There are two exceptions. Typing on from what's left of a longer word to a different one starts a new attempt, even if it looks like a change in place, as *whakap*, *whaka*, *whakat* does between *whakapono* and *whakatika*. And with `macrons` off, skipped keys can part a retyping.
3. A half-typed search is never a missing word, an unconfirmed spelling or evidence for a cross-reference. Nor is what's in the box during a change in place. README.md's limits give the pieces of words that aren't recognized as half typed.
4. A cross-reference is suggested only with evidence from several separate visits.
5. We're never told to write a word that we already have, or to point to an entry that we don't have.
6. A search that the service accepted is never lost or removed, and sending it again never counts it twice.
7. Only editors can see what people searched for, read their decisions, or change the headwords, the rules and the decisions. The site is told only the redirects, and whether the events that it sends are repeats, or would overfill a visit.
8. Someone who gives up on a missing word and types a different one still counts toward the first, even if they type through a like spelling on the way, as from *kaute* through *koute* to *kouteka*. The exceptions are:
   - The first search that leaves the word is spelled like it, or like what was left of it.
   - They reach a like spelling, and then pause, respell it, rub it out or open a like entry. That's a retry, whatever they type next.
   - The first word is taken for half typed, as in README.md's limits.
   - An editor's decision sets the attempt aside, or counts it for a word to write.
9. Rubbing a finished search right out changes no row. One that was itself reached by rubbing out isn't finished unless the visitor pauses at it, or opens an entry from it. The exception is that with `macrons` off, rubbing out can show a key that the site had skipped, and so join a retyping that was parted.
10. An ending means the same with or without its hyphen.
11. The site gets only redirects that an editor chose, each from a spelling that isn't a headword to one that is. Searches never change them.
12. A decision is about its very spelling, and never changes how searches are linked, or which are half typed. Clearing it leaves the lists as if it had never been made.
13. A correction of a headword is saved whole or not at all, and survives a restart. The entry loses none of its own redirects, except one from the new spelling itself, and keeps no other entry's redirects or evidence once it no longer has that one's spelling.

## Other rules

### Spellings
- Queries and headwords are stored in lower case, with their spacing tidied and invisible characters removed. So entries that differ only by case are one headword.
- Two dots over a vowel are compared as a macron.
- An ending is tidied like a query, and then loses one plain hyphen from its start. So *- tia* is refused, and so is any other kind of dash.
- An ending that's already saved may be anything, and is taken literally apart from that hyphen. It blocks no other change to the rules, but is refused if it's sent again.
- An ending comes off only if it leaves at least three letters, and the last is a vowel. It may share that vowel, as in *tiki* + *ina*, unless the vowel is the whole ending.
- A typo is one slip in either word as it's typed, or with its doubled letters merged. The five letters that it needs are counted with them merged.
- Spaces, digits and punctuation don't count toward a typo's five letters or a stem's three.

### Attempts
- An event with the same visit, time and contents as another is a repeat. Different events with the same time keep the order in which they arrived.
- A pause is measured from the search before, so a chain of retries may last longer than `retry_seconds`.
- Opening an entry ends an attempt. It counts only if the latest search had results, however long ago that was, and only the first ten entries do.
- Rubbing out a search and typing on is a retry only if the longest search that the visitor types on to, or an entry that they then quickly open, is spelled like the whole of the first. Each search in between has to repeat or begin one of the two, with no long pause or entry on the way. So a second slip, as in *whskapapa*, *wh*, *whe*, *wh*, *whakapapa*, leaves the first a missing word.
- In a change in place, the middle search is half typed whichever of the three had results, but the same text still counts where it's searched for in another way. Any opened entry parts the three, even one after a failed search.
- A change in place goes by the searches as they're stored, so a vowel with its macron is one character, and a word of one letter takes its space with it.
- A search is half typed if it's the beginning of a longer one in its attempt, whichever came first. That goes by its letters as stored, or by the rules for macrons and doubled letters. Where those rules make the two the same, as with *kaaka* and *kaakaa*, the shorter is a respelling if it had results.
- A search is *passed* if it's reached by rubbing out, and the next different search in its attempt rubs out more. It isn't a respelling that worked, and if it failed it's half typed, even when the longer search was in the attempt before. Rubbing out goes by the letters as stored, so *po* after *pō* is a respelling.
- In a retyping, a search that's reached by rubbing out takes the place of neither the first word nor the longest search.

### Lists
- A failed spelling is evidence for each opened headword that's spelled like it. If there's none, but the search that they were opened from was spelled like it and wasn't half typed, it's evidence for the first one opened. An entry that isn't among the editors' headwords gets no evidence.
- A search that failed, and then ended its attempt by working unchanged, isn't counted, even if it's a word to write.
- An attempt with no successful retry counts once, for its last whole failed search. That's unconfirmed if the rules match it with a headword, or if the attempt ended with results for a like spelling. Otherwise it's missing.
- An unconfirmed spelling's `visits`, `gave_up` and `opened_instead` also cover the attempts at that very spelling that were judged missing. Those stay on the missing words too, and never make an unconfirmed row by themselves.
- Missing spellings that match, and join no word to write, share a row that's named for the commonest. A typo alone never joins rows.
- An attempt's `opened_instead` is the first entry that it opened, or else the first of an attempt that quickly followed it.
- Ties go to the row with more attempts, or for unconfirmed spellings more that gave up, and then by Unicode order.
- A row shows at most five retries, from different visits, and the ten commonest spellings and entries opened instead. No list shows a visit's id.
- An attempt belongs to the UTC day of its first failed search, by the site's clock. One that's dated in the future is stored, and is listed when that day comes.

### Decisions
- A request's form is checked first, so a 400 comes before a 404, and that before a 409. Of a spelling or a headword that's given twice in a batch of decisions, once tidied, the second is named.
- `saved` is the size of the batch, so it counts a `clear` that had nothing to forget.
- A `headwords` that's null is taken as left out. An empty one is refused with any decision.
- A decision that's saved again gets a new `editor` and `at`, even if it's the same. Its `headwords` stay in the order that they were sent, deleted ones included.
- What would have counted for a referred or ignored spelling passes to no other. Others in its attempts keep their evidence, so it may still show as the search that one was `found_by`, or as an entry that was opened instead.
- An attempt with whole failed searches for words to write counts once, for the last of them, and for nothing else.
- A word to write has a row only if an attempt in the period counts for it, and is among that row's `spellings` only if it's one of the ten commonest.
- A missing spelling that matches several words to write joins the first in Unicode order. One that joins any has no say in how the remaining spellings are grouped.

### Corrections
- A correction changes each of the entry's own `refer`s, in force or not. If one also names a deleted headword with the new spelling, that's dropped from it for good, so that none is named twice.
- A correction moves no decision to another spelling. One about the new spelling is kept out of force, and comes back into force if the entry is corrected again.
- An entry's old spellings count for its latest one even if that's deleted, so adding it again brings all of its evidence back.
- What an entry inherits with a spelling is a deleted headword's evidence, a `refer` that named that headword, and earlier openings that were no entry's. Everything else is its own, including a `refer` that named both, or was saved since.
- An inherited `refer` keeps its `editor` and `at`, and is still inherited after another of its headwords is corrected.
- An entry that's added owns all that its spelling has then, even what a deleted entry had only inherited.
