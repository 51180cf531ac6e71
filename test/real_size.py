#!/usr/bin/env python3
"""Runs the built server on a busy site's traffic, and on the largest input that each route takes.

Each check starts its own server on fresh data. VISITS sets how much traffic there is.
"""
import contextlib
import datetime
import hashlib
import itertools
import json
import os
import random
import subprocess
import tempfile
import time
import timeit
import urllib.error
import urllib.parse
import urllib.request

VISITS = int(os.environ.get("VISITS", 30_000))
SITE, EDITOR = "site-token-for-tests", "editor-token-for-tests"
START = datetime.datetime.now(datetime.timezone.utc).replace(microsecond=0) - datetime.timedelta(days=30)
LISTS = ["/missing-words", "/cross-references", "/unconfirmed-spellings"]

SYLLABLES = [consonant + vowel for consonant in "hkmnprtw" for vowel in "aeiou"]
ROOTS = ["".join(parts) for parts in itertools.product(SYLLABLES, repeat=3)]
LONG = "pa" * 100
WIDE = "𠀀𠀁" * 98  # letters of the most bytes that a search can have, with room for four more
DAYS = itertools.count()


@contextlib.contextmanager
def fresh_server():
    folder = os.path.join(tempfile.mkdtemp(dir="."), "data")
    settings = {"DATA": folder, "SITE_TOKENS": f"site:{SITE}", "EDITOR_TOKENS": f"hine:{EDITOR}"}
    process = subprocess.Popen([os.environ["PROGRAM"]], env=os.environ | settings, stdout=subprocess.PIPE)
    try:
        assert process.stdout.readline().startswith(b"ready")
        yield
    finally:
        process.terminate()
        process.wait(30)


def call(method, path, body=None, token=EDITOR, status=200, escapes=False):
    data = None if body is None else json.dumps(body, ensure_ascii=escapes).encode()
    headers = {"authorization": f"Bearer {token}", "content-type": "application/json"}
    request = urllib.request.Request(os.environ["URL"] + path, data, headers, method=method)
    try:
        reply = urllib.request.urlopen(request, timeout=150)
    except urllib.error.HTTPError as refusal:
        reply = refusal
    text = reply.read()
    assert reply.status == status, (method, path, reply.status, text)
    return json.loads(text) if status != 204 else None


def batches(items, size):
    items = iter(items)
    while batch := list(itertools.islice(items, size)):
        yield batch


def event(kind, visit, second, **fields):
    at = START + datetime.timedelta(seconds=second)
    return {"type": kind, "visit": visit, "at": at.isoformat(), **fields}


def post_events(events, status=200):
    for batch in batches(events, 1000):
        reply = call("POST", "/events", {"events": batch}, SITE, status)
    return reply


def read_lists():
    for path in LISTS:
        began = time.monotonic()
        page = call("GET", path + "?limit=500")
        print(f"{path}: {page['total']} rows in {time.monotonic() - began:.1f} s", flush=True)
        yield page


def post_on_own_day(failures, found_by=None, opened=()):
    """Posts a visit that has a day to itself, and returns the path that lists just that day."""
    steps = [("search", {"query": query, "results": 0}) for query in failures]
    steps += [("search", {"query": found_by, "results": 1})] if found_by else []
    steps += [("open", {"headword": headword}) for headword in opened]

    # The steps are a microsecond apart. At one instant, a search that comes twice is stored once.
    day = next(DAYS)
    events = [event(kind, str(day), day * 86400 + place / 1e6, **fields)
              for place, (kind, fields) in enumerate(steps)]
    post_events(events)
    date = events[0]["at"][:10]
    return f"/missing-words?from={date}&to={date}"


def seconds_to_get(path):
    return min(timeit.repeat(lambda: call("GET", path), number=1, repeat=3))


def check_cost(name, measure, measure_usual, most, tries=5):
    """Takes the two in turn, and tries again if it has to, since a busy machine can slow either."""
    usual = fastest = float("inf")
    for _ in range(tries):
        usual = min(usual, measure_usual())
        fastest = min(fastest, measure())
        if fastest <= most * usual:
            break
    print(f"{name}: {fastest / usual:.2f} times as long as usual", flush=True)
    assert fastest <= most * usual, name


def traffic():
    """Each of 3000 spellings gets the same number of visits, and a third go on each list."""
    for number in range(VISITS):
        visit = hashlib.sha256(str(number).encode()).hexdigest()[:32]
        root = ROOTS[number % 3000]
        query = [f"pū{root}ko", f"whaa{root}", f"wha{root}"][number % 3]
        yield event("search", visit, number, query=query[:4], results=0)
        yield event("search", visit, number + 1, query=query, results=0)
        if number % 3 == 1:
            yield event("search", visit, number + 5, query=f"whā{root}", results=1)
            yield event("open", visit, number + 9, headword=f"whā{root}")


def post_busy_site():
    for batch in batches(ROOTS, 5000):
        call("POST", "/headwords", {"headwords": [f"whā{root}" for root in batch]})
    post_events(traffic())


def check_busy_site():
    post_busy_site()
    for page in read_lists():
        assert page["total"] == 1000
        assert {row["visits"] for row in page["items"]} == {VISITS // 3000}


def reflected(size):
    """Counts so that each number differs from the last in one digit, which makes it a retry."""
    numbers = [0]
    for place in (1, 10, 100, 1000):
        numbers = [digit * place + n for digit in range(10) for n in numbers[::(-1) ** digit]]
    return numbers[:size]


def check_largest_requests():
    def longest(number):
        return "kāpu" * 48 + f"{number:08}"

    call("PATCH", "/rules", {"endings": ["kāpu" * 48 + "ko" + root for root in ROOTS[:100]]})
    call("POST", "/headwords", {"headwords": [longest(10_000 + number) for number in range(5000)]})
    assert len(call("GET", "/headwords?limit=1000")["headwords"]) == 1000

    def chain(visit, size):
        return [event("search", visit, 0, query=longest(n), results=0) for n in reflected(size)]

    # Two full visits, each a single attempt with every event at the same instant.
    failing, succeeding = "f" * 100, "s" * 100
    post_events(chain(failing, 5000))
    searches = chain(succeeding, 2500)
    searches[-1]["results"] = 2500
    post_events(searches)
    post_events(event("open", succeeding, 0, headword=longest(10_000 + n)) for n in range(2500))

    extra = [event("open", visit, 1, headword="kai") for visit in ("another", failing)]
    assert post_events(extra, status=409)["field"] == "events[1]"
    assert post_events(extra[:1]) == {"recorded": 1, "repeated": 0}

    missing, suggested, unconfirmed = read_lists()
    assert [row["attempts"] for row in missing["items"]] == [1]
    # 20 failed searches are a typo away from the first ten entries, and 25 from the last search.
    assert (suggested["total"], unconfirmed["total"]) == (0, 45)


def check_longest_retyping():
    """Full visits of the longest searches, which linking has to look ahead through."""
    def post_visit(visit, queries):
        post_events(event("search", visit, second, query=query, results=0)
                    for second, query in enumerate(queries))

    typo, word = "ri" + "kapu" * 49 + "ko", "ro" + "kapu" * 49 + "ko"
    beginnings = [text[:size] for text in (typo, word) for size in range(1, 200)]
    post_visit("retypes", [typo, *itertools.islice(itertools.cycle(beginnings), 4998), word])
    post_visit("wavers", [typo, word] * 2500)

    missing, suggested, unconfirmed = read_lists()
    assert [(row["word"], row["attempts"]) for row in missing["items"]] == [(word, 2)]
    assert (suggested["total"], unconfirmed["total"]) == (0, 0)


def check_repeated_search():
    """A script that repeats one search to the end of a few visits doesn't stop the lists."""
    call("POST", "/headwords", {"headwords": ["kai"]})
    for visit in map(str, range(25)):
        post_events([
            *(event("search", visit, second, query=WIDE + "ko", results=0) for second in range(4998)),
            event("search", visit, 4998, query=WIDE + "ka", results=1),
            event("open", visit, 4999, headword="kai"),
        ])

    assert [row["visits"] for row in call("GET", "/cross-references")["items"]] == [25]


def check_cost_of_judging():
    """However a long attempt goes and ends, it costs about as much as that many short ones."""
    call("POST", "/headwords", {"headwords": ["kai", WIDE + "ka"]})
    size = 4998
    usual = seconds_to_get(post_on_own_day(f"{n:04}{WIDE[4:]}{n:04}" for n in range(size)))
    attempts = {
        "repeats": [WIDE + "ko"] * size,
        "typos": [f"{WIDE}{n:04}" for n in reflected(size)],
        "typos with few letters": [f"{'😀😁' * 95}kapuk{n:04}" for n in reflected(size)],
        "half typed": [WIDE + "k"] * (size - 1) + [WIDE + "ko"],
        "rubbed out": [WIDE + "ko"] + [WIDE + "k"] * (size - 1),
    }
    for name, failures in attempts.items():
        shortened = failures[-1][:-1]
        like = shortened + "e"
        for ending in [(), (like,), (shortened,), (like, ["kai"]), (like, [WIDE + "ka"])]:
            path = post_on_own_day(failures, *ending)
            check_cost(name, lambda: seconds_to_get(path), lambda: usual, most=15, tries=1)


def post_full_visit(searches, opened=()):
    """Cycles through the failed searches, and leaves just room to find and open any entries."""
    room = 5000 - (1 + len(opened) if opened else 0)
    failures = itertools.islice(itertools.cycle(searches), room)
    return post_on_own_day(failures, opened[0] if opened else None, opened)


def check_cost_of_full_visits():
    """A full visit costs at most three times as much as one that repeats a search of that size."""
    repeated = post_full_visit([LONG])

    def check_against_repeated(name, path, most=3):
        check_cost(name, lambda: seconds_to_get(path), lambda: seconds_to_get(repeated), most)

    alternating = post_full_visit([LONG, LONG[:-1] + "o"])
    assert [(row["visits"], row["attempts"]) for row in call("GET", alternating)["items"]] == [(1, 1)]
    check_against_repeated("two in turn", alternating)

    doubled = "paa" + LONG[4:]
    entries = [doubled[:-1] + letter for letter in "bcdefghijk"]
    call("POST", "/headwords", {"headwords": entries})
    for likeness, pair, opened in [
        ("alike", [LONG, LONG[:-1] + "o"], []),
        ("unlike", [LONG, "ko" + LONG[2:-2] + "ko"], []),
        ("like ten entries", [doubled, doubled[:-1] + "o"], entries),
    ]:
        for order, searches in ways_to_mix(*pair).items():
            # README.md gives this as a limit: 5,000 spellings make 50,000 pieces of evidence.
            most = 12 if opened and order == "with any macrons" else 3
            check_against_repeated(f"{likeness}, {order}", post_full_visit(searches, opened), most)


def ways_to_mix(first, second):
    """Ways to fill a visit from two words, so that where a retyping ends is hard to tell."""
    rng = random.Random(1)
    turns = [first, second] * 2500

    def with_macrons(word):
        return "".join(rng.choice("aā") if letter == "a" else letter for letter in word)

    return {
        "in turn": turns,
        "at random": rng.choices(turns, k=5000),
        "with any macrons": map(with_macrons, turns),
        "partly typed": [word[:rng.choice([200, 200, 198, 190])] for word in turns],
        "ever shorter": [word[:200 - place // 26] for place, word in enumerate(turns)],
        "then typed out": [first, second[:1]] * 2390 + [second[:size] for size in range(1, 201)],
        "with a letter out": [first, first[:197] + first[198:], second, second[:-1]],
        "doubled and rubbed out": [text for word in (first, second) for text in (word[2:] + word[-1], word[2:])],
        "all different": [f"{word[:-8]}{place:04}{place:04}" for place, word in enumerate(turns)],
    }


def decide(decisions):
    for batch in batches(decisions, 500):
        assert call("POST", "/decisions", {"decisions": batch}, escapes=True) == {"saved": len(batch)}


def read_pages(name, token=EDITOR):
    cursor = ""
    while cursor is not None:
        page = call("GET", f"/{name}?limit=1000&cursor={cursor}", token=token)
        yield from page[name]
        cursor = page["next"]


def post_largest_decisions():
    """Full batches of the longest decisions, with every wide character sent as an escape."""
    headwords = [WIDE + "😀😁😀" + last for last in "😅😄😃😂😆"]
    call("POST", "/headwords", {"headwords": headwords})
    spellings = [f"{WIDE}{number:04}" for number in range(1500)]
    decide({"spelling": spelling, "decision": "refer", "headwords": headwords} for spelling in spellings)
    return spellings, headwords


def check_largest_decisions():
    spellings, headwords = post_largest_decisions()
    listed = [(row["spelling"], row["headwords"]) for row in read_pages("decisions")]
    assert listed == [(spelling, headwords) for spelling in spellings]
    published = [(row["spelling"], row["headword"]) for row in read_pages("redirects", SITE)]
    assert published == sorted(itertools.product(spellings, headwords))


def correct(headword, spelling):
    path = "/headwords/" + urllib.parse.quote(headword, safe="")
    assert call("PATCH", path, {"spelling": spelling}, escapes=True) == {"headword": spelling}


def check_largest_correction():
    """All of the longest decisions name the longest headword, which gets another such spelling."""
    post_largest_decisions()
    before = list(read_pages("redirects", SITE))
    old, new = before[0]["headword"], WIDE + "😀😁😀😁"
    correct(old, new)
    assert list(read_pages("redirects", SITE)) == [
        row | {"headword": new} if row["headword"] == old else row for row in before
    ]


def check_largest_inheritance():
    """Another entry takes the spelling that all of the longest decisions name, and then gives it up."""
    _, headwords = post_largest_decisions()
    deleted, other = WIDE + "😀😁😀😁", WIDE + "😁😁😁😁"
    correct(min(headwords), deleted)
    before = list(read_pages("redirects", SITE))
    call("DELETE", "/headwords/" + urllib.parse.quote(deleted), status=204)
    call("POST", "/headwords", {"headwords": [other]})
    correct(other, deleted)
    assert list(read_pages("redirects", SITE)) == before
    correct(deleted, other)
    assert list(read_pages("redirects", SITE)) == [row for row in before if row["headword"] != deleted]


def check_busy_corrections():
    """Every entry that the busy site's visitors opened is corrected, and keeps its evidence."""
    def suggestions():
        pages = [call("GET", f"/cross-references?limit=500&offset={offset}") for offset in (0, 500)]
        return [row for page in pages for row in page["items"]]

    post_busy_site()
    before = suggestions()
    for row in before:
        correct(row["headword"], row["headword"] + "nui")
    assert suggestions() == [row | {"headword": row["headword"] + "nui"} for row in before]


def list_with_decisions(name, path, decisions):
    """Returns the list under these decisions, which mustn't slow it much, or leave a trace once cleared."""
    undecided, decided = call("GET", path), None

    def seconds_with_decisions():
        nonlocal decided
        decide(decisions)
        seconds, decided = seconds_to_get(path), call("GET", path)
        decide({"spelling": sent["spelling"], "decision": "clear"} for sent in decisions)
        return seconds

    check_cost(f"{name}, with decisions", seconds_with_decisions, lambda: seconds_to_get(path), most=1.5)
    assert call("GET", path) == undecided
    return decided


def many_decisions():
    """Of these 20,000, some are about spellings in the busy site's traffic."""
    for number, root in enumerate(ROOTS[:10_000]):
        yield {"spelling": f"pū{root}ko", "decision": "write" if number % 2 else "ignore"}
        yield {"spelling": f"whaa{root}", "decision": "refer", "headwords": ["whāhahaha"]}


def check_busy_decisions():
    post_busy_site()
    page = list_with_decisions("a busy site", "/missing-words?limit=500", list(many_decisions()))
    assert page["total"] == 500 and all(row["to_write"] for row in page["items"])


def check_quiet_decisions():
    """With few searches and headwords, reading every decision would be most of a list's work."""
    call("POST", "/headwords", {"headwords": ["whāhahaha"]})
    post_events(itertools.islice(traffic(), 1000))
    list_with_decisions("a quiet site", "/missing-words", list(many_decisions()))


def check_like_words_to_write():
    """20,000 words to write all match one another, and as many other spellings."""
    spellings = sorted(map("".join, itertools.islice(itertools.product(["pa", "pā"], repeat=16), 40_000)))
    post_events(event("search", str(n), n, query=query, results=0) for n, query in enumerate(spellings))
    decisions = [{"spelling": spelling, "decision": "write"} for spelling in spellings[1::2]]
    page = list_with_decisions("like words to write", "/missing-words", decisions)
    assert page["total"] == 20_000
    assert (page["items"][0]["word"], page["items"][0]["visits"]) == (spellings[1], 20_001)


for check in [
    check_busy_site,
    check_busy_decisions,
    check_busy_corrections,
    check_quiet_decisions,
    check_like_words_to_write,
    check_largest_decisions,
    check_largest_correction,
    check_largest_inheritance,
    check_largest_requests,
    check_longest_retyping,
    check_cost_of_judging,
    check_repeated_search,
    check_cost_of_full_visits,
]:
    with fresh_server():
        check()
