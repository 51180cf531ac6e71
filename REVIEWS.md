# Reviews

## 2027-01-08, at d354e52

One bug was found. Everything below was seen in the built server, with the usual rules. `word?` is a failed search, `word` is one with results, and `>word` opens an entry. Steps are a second apart, and `+N` is a pause of N seconds.

### Bug: a word that's given up for a different one is lost

**Input.** With the headword *mātauranga*, three visits fail to find *tatau*, and then type another word, which the site posts key by key:

    tatau? m ma mat? mata? matau? mataur? mataura? matauran? mataurang? matauranga? mātauranga >mātauranga

**Right answer.** *tatau* is a missing word with 3 visits, beside the cross-reference from *matauranga* to *mātauranga*. Rule 8 of NOTES.md says that the first word still counts unless the first search that leaves it is spelled like it, and that search is *m*. The two words aren't alike. *matau* is like *tatau*, but NOTES.md says that "passing through a like spelling isn't arriving, unless the visitor then opens the like entry".

**What it did.** It gave the cross-reference, and *tatau* was on no list.

It happens too with no headwords and one visit, where both words should be missing:

| Visit | The only missing word |
|-|-|
| `hanga? m mā mān? māng? mānga? māngai?` | *māngai* |
| `kaute? k ko kou? kout? koute? koutek?` | *koutek*. One more key makes NOTES.md's *kouteka*, and then both count |
| *pōwhiri* and then *kōwhiringa*, failing at each key | *kōwhiringa* |

Rubbing the first word out key by key gives the same answer. `tatau? mātauranga?`, sent as two whole searches, does count *tatau*. It's uncommon: it lost the first word in 5 of the 5,670 pairs that were tried.

### For the owner to decide

README.md or NOTES.md allows each of these, but they could mislead an editor. The worst come first.

1. **Undoing a correction can leave one entry with another's redirects and evidence.** Start with *kaka* and *kākā*, three visits of `kaakaa? kākā >kākā`, and *kaaka* referred to *kākā*. Delete *kākā*, correct *kaka* to *kākā* and back, and add *kākā* again. The site now sends *kaaka* to *kaka*, and *kaakaa* is suggested for *kaka*, which nobody opened. The evidence also moves if *kākā* was only on the site, and hadn't yet been added here. Should rule 1 cover this?
2. **A correction revives a decision that was finished with.** Mark *ropu* as `write`, add it, and correct it to *rōpū*. *ropu* is a missing word again, and three visits of `ropu? rōpū >rōpū` add to that row and suggest nothing. If *ropu* was once referred to *marae*, the site gets that redirect back at once, though the ticket says "the old spelling gets no redirect unless we decide on one". Should a correction clear it?
3. **One stray key replaces the word that was wanted.** `rorohiko? rorohiko]? rorohiko?` lists only *rorohiko]*. If that's ignored as junk, nothing is listed, even with *rorohiko* marked `write`. Should the search that a visitor comes back to, and stops on, count as whole?
4. **Rule 8's exception loses everyday words.** Typed key by key, *kāinga* is lost before *kaiako*, *matua* before *mātaki*, and *tangi* before *tangata*. That was 11 of the 5,670 pairs.
5. **An unrelated entry can be suggested, however much later it's opened.** Three visits of `marai? marae +86000 >whare` suggest *marai* for *whare*.
6. **A flood stops the lists for any period that has its day.** After 70 full visits of different four-byte searches, `GET /missing-words` got a 507. No route can drop those visits.
7. **Pieces of words are listed as missing.** Besides README.md's *whakp*, *roroh* and *tne*, a macron key that shows in the box, as in `m m¯? mā māo māor māori >māori`, lists *m¯*. Deleting from the front, as in `aroha >aroha roha? oha? ha? a`, lists three words.
8. **A try at a headword hides the tries before it.** `kēkē? keke?` counts for nothing once *keke* is a headword, though *kēkē* is still lacking.

Two limits aren't in README.md, and no likely input meets them. A full batch of 200-character texts can get a 413, as 5,000 headwords of *ā* do when they're sent as JSON escapes. A headword such as *a/../b*, or a lone U+FFFD, can be added, but its plain path won't correct or delete it.

### What else was tried, and held

- About 75 visits written by hand, on macrons, doubled letters, endings, typos, phrases, changes in place and the edge of `retry_seconds`. The pairs above came from 76 words, each typed after another, with and without rubbing out.
- Corrections that swap two entries, go back, clash, or meet a decision about either spelling.
- Headwords with slashes, dots, percent signs and odd Unicode. Times from the year 1 to 9999, bad dates, pages and rules, a full visit, and paging through 1,000 redirects.
- The routes as the site, with a wrong token and with none.
- One batch from eight callers at once, eight corrections of one entry at once, and six kills during corrections and posts.
- A second server on the same data, data behind a link, and each data file cut to half its size.
- 60,000 made-up headwords and 300,000 visits, with 1.5 million events. The three lists, read at once, took 14 s, and a post during them took 1 s.
