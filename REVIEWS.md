# Reviews

The three bugs below have since been fixed, and so have the first review's points 1 and 2. The owner settled the other points as the program has them, and README.md gives them as limits.

## 2027-01-08, at d354e52

One bug was found. Everything below was seen in the built server, with the usual rules. `word?` is a failed search, `word` is one with results, and `>word` opens an entry. Steps are a second apart, and `+N` is a pause of N seconds.

### Bug: a word that's given up for a different one is lost

**Input.** With the headword *mātauranga*, three visits fail to find *tatau*, and then type another word, which the site posts key by key:

    tatau? m ma mat? mata? matau? mataur? mataura? matauran? mataurang? matauranga? mātauranga >mātauranga

**Right answer.** *tatau* is a missing word with 3 visits, beside the cross-reference from *matauranga* to *mātauranga*. Rule 8 of NOTES.md says that the first word still counts unless the first search that leaves it is spelled like it, and that search is *m*. The two words aren't alike. *matau* is like *tatau*, but NOTES.md says that "passing through a like spelling isn't arriving, unless the visitor then opens the like entry".

**What it did.** It gave the cross-reference, and *tatau* was on no list.

It happens too with no headwords and one visit, where both words should be missing:

| Visit | The only missing word |
|-|-|
| `hanga? m mā mān? māng? mānga? māngai?` | *māngai* |
| `kaute? k ko kou? kout? koute? koutek?` | *koutek*. One more key makes NOTES.md's *kouteka*, and then both count |
| *pōwhiri* and then *kōwhiringa*, failing at each key | *kōwhiringa* |

Rubbing the first word out key by key gives the same answer. `tatau? mātauranga?`, sent as two whole searches, does count *tatau*. It's uncommon: it lost the first word in 5 of the 5,670 pairs that were tried.

### For the owner to decide

README.md or NOTES.md allows each of these, but they could mislead an editor. The worst come first.

1. **Undoing a correction can leave one entry with another's redirects and evidence.** Start with *kaka* and *kākā*, three visits of `kaakaa? kākā >kākā`, and *kaaka* referred to *kākā*. Delete *kākā*, correct *kaka* to *kākā* and back, and add *kākā* again. The site now sends *kaaka* to *kaka*, and *kaakaa* is suggested for *kaka*, which nobody opened. The evidence also moves if *kākā* was only on the site, and hadn't yet been added here. Should rule 1 cover this?
2. **A correction revives a decision that was finished with.** Mark *ropu* as `write`, add it, and correct it to *rōpū*. *ropu* is a missing word again, and three visits of `ropu? rōpū >rōpū` add to that row and suggest nothing. If *ropu* was once referred to *marae*, the site gets that redirect back at once, though the ticket says "the old spelling gets no redirect unless we decide on one". Should a correction clear it?
3. **One stray key replaces the word that was wanted.** `rorohiko? rorohiko]? rorohiko?` lists only *rorohiko]*. If that's ignored as junk, nothing is listed, even with *rorohiko* marked `write`. Should the search that a visitor comes back to, and stops on, count as whole?
4. **Rule 8's exception loses everyday words.** Typed key by key, *kāinga* is lost before *kaiako*, *matua* before *mātaki*, and *tangi* before *tangata*. That was 11 of the 5,670 pairs.
5. **An unrelated entry can be suggested, however much later it's opened.** Three visits of `marai? marae +86000 >whare` suggest *marai* for *whare*.
6. **A flood stops the lists for any period that has its day.** After 70 full visits of different four-byte searches, `GET /missing-words` got a 507. No route can drop those visits.
7. **Pieces of words are listed as missing.** Besides README.md's *whakp*, *roroh* and *tne*, a macron key that shows in the box, as in `m m¯? mā māo māor māori >māori`, lists *m¯*. Deleting from the front, as in `aroha >aroha roha? oha? ha? a`, lists three words.
8. **A try at a headword hides the tries before it.** `kēkē? keke?` counts for nothing once *keke* is a headword, though *kēkē* is still lacking.

Two limits aren't in README.md, and no likely input meets them. A full batch of 200-character texts can get a 413, as 5,000 headwords of *ā* do when they're sent as JSON escapes. A headword such as *a/../b*, or a lone U+FFFD, can be added, but its plain path won't correct or delete it.

### What else was tried, and held

- About 75 visits written by hand, on macrons, doubled letters, endings, typos, phrases, changes in place and the edge of `retry_seconds`. The pairs above came from 76 words, each typed after another, with and without rubbing out.
- Corrections that swap two entries, go back, clash, or meet a decision about either spelling.
- Headwords with slashes, dots, percent signs and odd Unicode. Times from the year 1 to 9999, bad dates, pages and rules, a full visit, and paging through 1,000 redirects.
- The routes as the site, with a wrong token and with none.
- One batch from eight callers at once, eight corrections of one entry at once, and six kills during corrections and posts.
- A second server on the same data, data behind a link, and each data file cut to half its size.
- 60,000 made-up headwords and 300,000 visits, with 1.5 million events. The three lists, read at once, took 14 s, and a post during them took 1 s.

## 2027-01-09, at 07bd8c3

Two more bugs were found, by looking where the review above didn't. The code hasn't changed since, so its bug is still open. Everything below was seen in the built server, with the usual rules, and visits are written in the same way.

### Bug: rubbing out a word that ends in a doubled vowel takes it off the missing words

**Input.** The only headword is *pounamu*. The site posts each key, and has results for the beginning of any headword. Three visits look for *pō*, spelled with a doubled vowel, and then rub it out:

    p po poo? po p

**Right answer.** *poo* is a missing word with 3 visits, as it is after `p po poo?`, and as *pō* is after `p pō? p`. NOTES.md says, of whether an attempt is missing or unconfirmed, that "it makes no difference if the last search is then rubbed out". README.md says that "rubbing a finished search right out changes no row". NOTES.md does let *po* be a respelling of *poo*, but these visitors only passed it on the way to *p*.

**What it did.** There were no missing words. *poo* was an unconfirmed spelling, with no `matches` and no `led_to`.

| Headword | Visits | Without rubbing out | With it |
|-|-|-|-|
| *whakamahi* | 3 of `whakamaa? whakama whakam whaka whak wha wh w` | Missing | Unconfirmed |
| *pounamu* | 5 of `p po poo? po p`, and 2 of `p pō? p` | A missing word with 7 visits | One with 2, and 5 unconfirmed |
| *kākā* | 3 of `kaakaa? kaakaa kaaka kaak kaa ka k` | No row, since it worked when repeated | Unconfirmed, with `gave_up` 3 |

### Bug: a space counts as one of the five letters that a typo needs

**Input.** With the headword *ia rā* (every day), three visits fail to find *ia wā* (every time), and settle for the other:

    "ia wā"? "ia rā" >"ia rā"

**Right answer.** *ia wā* is a missing word with 3 visits, and *ia rā* was opened instead. README.md allows a typo of one letter only "in a word of five or more", and NOTES.md speaks of "the five letters that it needs". Each of these has four in all. `iawā? iarā >iarā` and `kete? keke >keke` are judged rightly.

**What it did.** It suggested a cross-reference from *ia wā* to *ia rā*, and there were no missing words. It did the same from *ā mua* to *i mua*. With no headwords, `"ia wā"? "ia rā"?` lists only *ia rā*, so the first is lost, against rule 8.

### For the owner to decide

README.md or NOTES.md allows each of these, or leaves it open. The worst come first.

1. **One stray search can split a word's row, and change the ranking.** 50 visits of `kōrero?` and 40 of `kōrerotia?` make one row of 90, above *waea* with 60. After one visit of `kōreroti?`, *waea* is first, *kōrero* has 50 and *kōrerotia* has 41. Real words do it too: one visit each for *whakamā* and *whakamātia* parts *whakamanatia* from *whakamana*. Should a spelling that matches several rows join the busiest?
2. **Three retries hide a word that many more wanted.** With 100 visits of `marara?` and three of `marara? marama >marama`, *marara* isn't missing. Its one row is a cross-reference that's ranked by 3 visits, though it does show `gave_up` 100.
3. **Typing on from a retry that worked throws its evidence away.** Three visits of `whanau? whānau "whānau whānui" >whānau` reach no list. Without the phrase, they make a cross-reference.
4. **A search that's posted twice breaks a change in place.** `tane? tne? tne? tāne >tāne` lists *tne* as missing, and gives *tane* no evidence. A site that posts at each key could send that whenever a macron takes two keys.
5. **Short words lose their protection in a phrase.** `"te kete"? "te keke" >"te keke"` is evidence for a cross-reference, and *te mā* shares a row with *te manga*. Without *te*, each pair stays apart. Should the least number of letters, for a typo or a stem, apply to each word?
6. **Sending an old list of headwords again spoils a correction.** Correct *ropu* to *rōpū*, add *ropu* by mistake, and delete it. Later visits of `roopuu? ropu >ropu` are no longer evidence for *rōpū*.
7. **Spacing, punctuation and other accents make an existing word look missing.** With no retry, *whare kai*, *kiaora*, *kia ora!* and *mâori* are missing words, though we have *wharekai*, *kia ora* and *māori*.

### What else was tried, and held

- 4,800 generated visits, typed key by key, under all eight settings of `macrons`, `doubled_letters` and `typos`. Sending the events twice and shuffled, or repeating the last search, changed no row's spellings or visits. Rubbing out changed one, by the first bug.
- 5,600 more, with keys skipped or repeated, against the word that each visitor meant. Only the shortest of those that differed were read. They were README.md's limits, or words that had results because they begin a headword.
- Data from the builds of 12e711a, ed308c6 and 33ef8f5, each killed with 20,000 visits stored. It opened with the same rows and could be corrected. Each older build then refused to start, and did no harm.
- Files that couldn't grow. Posts got a 507, and after a kill there were just the accepted visits.
- Nulls, unknown fields, repeated keys and wrong types in rules and events. Visit ids that begin one another, and an attempt that crosses midnight in three time zones.
- Two editors changing different rules at once, a site with an editor's name and `Idempotency-Key`, and a cursor after a restart and after its headword was deleted.
- 200,000 visits typed key by key, with random ids and 9.9 million events. The missing words took 35 s, and the server's memory peaked at about 420 MB.
