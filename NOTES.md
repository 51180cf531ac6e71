# Notes

## Open questions
- **How many visits are "several"?** Three. Editors can raise that, and can't lower it.
- **How quick is a quick retry?** Within 60 seconds of the search before. Editors can change that.
- **Is every quick search a retry?** No, it has to look like the same word. Otherwise someone who gave up and looked up another word would hide a missing one.
- **What about a failed spelling that matches a headword, but has too little evidence?** It could be a misspelling or a word of its own, as *kēkē* is beside *keke*. It goes on a third list, of unconfirmed spellings.
- **How long should searches be kept?** The spec doesn't say, so none is removed.

## What must always hold
1. Two headwords that differ only by a macron are never merged. Neither is offered as a misspelling of the other, and evidence for one never counts for the other.
2. A chain of retries counts as one attempt.
3. The half-typed beginning of a longer search is never counted as a missing word.
4. A cross-reference is suggested only with evidence from several separate visits.
5. We're never told to write a word that we already have, or to point to an entry that we don't have.
6. A search that the service accepted is never lost, and sending it again never counts it twice.
7. Only editors can see what people searched for, or change the headwords and the rules.
