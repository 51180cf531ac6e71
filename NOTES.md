# Notes

## Open questions
- **Is it a change in place if the visitor was rubbing out a longer word?** No, if they type on from the end of what's left. Someone who gives up on *whakapono* for *whakatika* passes *whakap*, *whaka*, *whakat*, which fit the rule for a change in place. Joining those would lose *whakapono*, and any other word that's rubbed out to four or more letters and typed on from. So rule 8 wins, and *whakat* starts a new attempt. Neither *whakap* nor *whaka* is listed.
- **Does an entry that no search found part a change in place?** Yes, any opened entry does, even after a failed search. Elsewhere such an entry is ignored, and it could be here too.
- **Is a beginning half typed if a pause or an entry parts it from the longer search?** Not if the visitor stops at it, since it may be a word that they wanted. *roroh* counts as missing if they wait over `retry_seconds` before typing on to *rorohiko*. So does *whakapap*, if they read the entry for *whakapapa* and rub out just one letter. Dropping those would also drop *kiri* before *kiriata*, and *tuhi* after *tuhia*.
- **Does a second slip while retyping count?** It leaves the first a missing word, as in *whskapapa*, *wh*, *whe*, *wh*, *whakapapa*.
- **If an attempt's last failed search has since been written, do its earlier ones count?** No. Someone who tried *kēkē* and then *keke* counts for nothing once *keke* is a headword. They could count toward *kēkē* as unconfirmed, but so would every mended typo of a new entry.
- **Should editors be able to drop a flood of searches?** They can't, and it's left to the site to limit its visitors. README.md says how large a flood stops the lists for its day.
- **Has someone arrived at a like spelling if they type on past it, into a different word?** No, unless they then open the like entry. Someone who rubs out *kaute* and passes *koute* on the way to *kouteka* counts toward both words. But if the first search that leaves the old word is already like it, or like what was left of it, that's a plain retry. So *marai*, *mara*, *maram*, *maramataka* is one attempt, since it can't be told from a slip that was mended at once.
- **When a word is retyped, does the pause before opening its entry count?** Yes. If it's over `retry_seconds`, the entry counts for the latest search, but doesn't join that to the one that was rubbed out.
- **Does a receipt let the site see searches?** Only ones that it already knows. `repeated` confirms an event if its visit, time and contents are all sent again, and a 409 says that a visit is full. Nothing else about the stored searches reaches the site.

## What must always hold
1. Two headwords that differ only by a macron are never merged. Neither is offered as a misspelling of the other, and evidence for one never counts for the other.
2. A chain of retries counts as one attempt, also when the visitor rubbed out letters to make the retry.
3. A half-typed search is never a missing word, an unconfirmed spelling or evidence for a cross-reference.
4. A cross-reference is suggested only with evidence from several separate visits.
5. We're never told to write a word that we already have, or to point to an entry that we don't have.
6. A search that the service accepted is never lost, and sending it again never counts it twice.
7. Only editors can see what people searched for, or change the headwords and the rules. The site is told only whether the events that it sends are repeats, or would overfill a visit.
8. Someone who gives up on a missing word and types a different one still counts toward the first, unless the first search that leaves it is spelled like it, or like what was left of it. README.md gives the cases in which the first is taken for half typed.
9. Changing one letter in place, to reach a like spelling, is one attempt, and what's in the box in between reaches no list. The first open question gives the one case in which rule 8 parts the attempt.
10. An ending means the same with or without its hyphen.

## Other rules
- Queries and headwords are stored in lower case, with their spacing tidied and invisible characters removed. So entries that differ only by case are one headword.
- Two dots over a vowel are compared as a macron.
- An ending is tidied like a query, and then loses one plain hyphen from its start. What's left of one that's sent has to be letters, so *- tia* is refused, and so is any other kind of dash.
- An ending that's already saved may be anything, and is taken literally apart from that hyphen. It blocks no other change to the rules, but is refused if it's sent again.
- An ending comes off only if it leaves at least three letters, and the last is a vowel. It may share that vowel, as in *tiki* + *ina*, unless the vowel is the whole ending.
- A typo is one slip in either word as it's typed, or with its doubled letters merged. The five letters that it needs are counted with them merged.
- No search is ever removed.
- An event with the same visit, time and contents as another is a repeat. Different events with the same time keep the order in which they arrived.
- A retry is a quick search in the same visit that respells, extends or shortens the word. The pause is measured from the search before, so a chain may last longer.
- Rubbing out a search and typing on is a retry if it arrives at a search, or opens an entry, that's spelled like the whole of the first. Each search in between has to repeat or begin one of the two, with no pause over `retry_seconds` and no entry opened on the way.
- A change in place is three searches in a row, with no pause over `retry_seconds` and no entry opened between them. The second is the first with one character rubbed out, the third has one typed in that place, and the first and third are the same or alike. They're in one attempt and the second is half typed, whichever had results. The same text still counts where it's searched for in another way.
- A change in place goes by the searches as they're stored, so a vowel with its macron is one character, and a word of one letter takes its space with it.
- Opening an entry ends an attempt. It counts only if the latest search had results, however long ago that was, and only the first ten entries do.
- A search is half typed if it's the beginning of a longer one in its attempt, whichever came first. That goes by its letters as stored, or by the rules for macrons and doubled letters. Where those rules make the two the same, as with *kaaka* and *kaakaa*, the shorter is half typed if it failed, and a respelling if it had results.
- An attempt's first search is also half typed if it failed, its letters begin the visit's search before it, and the attempt rubs out more of it. So rubbing out a word after an entry or a pause lists none of its beginnings.
- A failed spelling is evidence for each opened headword that's spelled like it. If there's none, but the search that they were opened from was spelled like it and wasn't half typed, it's evidence for the first one opened.
- The editors' list decides what's a headword. Opening an entry that isn't on it is no evidence for a cross-reference.
- A search that failed, and then ended its attempt by working unchanged, isn't counted. Here and in the next rule, it makes no difference if the last search is then rubbed out.
- An attempt with no successful retry counts once, for its last whole failed search. That's unconfirmed if the rules match it with a headword, or if the attempt ended with results for a like spelling. Otherwise it's missing.
- An unconfirmed spelling's `visits`, `gave_up` and `opened_instead` also cover the attempts at that very spelling that were judged missing. Those stay on the missing words too, and never make an unconfirmed row by themselves.
- Missing spellings that match by the rules share a row, named for the commonest. A typo alone never joins rows.
- A spelling that has a suggested cross-reference is left off the other two lists.
- Ties in a list go to the row with more attempts, or for unconfirmed spellings more that gave up, and then by Unicode order.
- A row shows at most five retries, from different visits, ten spellings and ten entries opened instead. No list shows a visit's id.
- An attempt belongs to the UTC day of its first failed search, by the site's clock. One that's dated in the future is stored, and is listed when that day comes.
- A change to the rules or the headwords applies to past searches too.
