#!/usr/bin/env python3
"""Runs many real importers at once and kills some, while readers check every page that they get."""
import json
import os
import random
import re
import subprocess
import threading
from concurrent.futures import ThreadPoolExecutor

PROGRAM = os.environ["PROGRAM"]
ELECTORATE = 1000
PLACES = [(f"S{s}", f"T{t}", f"P{p}") for s in range(5) for t in range(5) for p in range(8)]
rng = random.Random(1)


def run(*args, text=None, codes=(0,)):
    done = subprocess.run([PROGRAM, *args], input=text, capture_output=True, text=True, timeout=120)
    assert done.returncode in codes, (args, done.returncode, done.stderr)
    return done.stdout


def make_report(place, revision):
    status = rng.choice(["partial", "final", "final", "withdrawn"])
    votes = [0, 0] if status == "withdrawn" else [rng.randrange(700), rng.randrange(300)]
    return place, {"revision": revision, "status": status, "votes": votes}


def contents_of(page):
    return [page["report"], *page.get("rivals", [])] if "report" in page else []


def read_tree(*options):
    """Returns the pages that one of the nation's names, once it has checked that they add up."""
    shown = run("show", "site", "--depth", "3", "--json", *options)
    pages = [json.loads(line) for line in shown.splitlines()]
    tree = {tuple(page["region"]["names"]): page for page in pages}
    for region, page in tree.items():
        total = page["total"]
        if page["rows"]:
            children = [tree[region + (name,)] for name in page["rows"]]
            assert [c["version"] for c in children] == [r["version"] for r in page["rows"].values()]
            assert total["votes"] == [sum(c["total"]["votes"][i] for c in children) for i in (0, 1)]
            assert total["outstanding"] == sum(c["total"]["outstanding"] for c in children)
            assert total.get("disputed", 0) == sum(c["total"].get("disputed", 0) for c in children)
        else:
            contents = contents_of(page) or [{"status": "partial", "votes": [0, 0]}]
            counted = [min(content["votes"][i] for content in contents) for i in (0, 1)]
            is_final = all(content["status"] == "final" for content in contents)
            most = max(sum(content["votes"]) for content in contents) if is_final else ELECTORATE
            assert (total["votes"], total["outstanding"]) == (counted, most - sum(counted))
            assert total.get("disputed") == (1 if len(contents) > 1 else None)

        is_secure = abs(total["votes"][0] - total["votes"][1]) > total["outstanding"]
        assert bool(page["lead"] and page["lead"]["is_secure"]) == is_secure

    return tree


def revision_at(tree, place):
    return (tree[place].get("report") or {"revision": 0})["revision"]


def check_pending():
    """The list has just the outstanding votes and the disputes of the version that it names."""
    text = run("pending", "site")
    version = re.match(r"Nation, version (\d+):", text)[1]
    total = json.loads(run("show", "site", "--version", version, "--json"))["total"]
    listed = re.findall(r"([\d,]+) outstanding\n", text)
    assert sum(int(count.replace(",", "")) for count in listed) == total["outstanding"]
    assert text.count(": disputed at") == total.get("disputed", 0)


def expected_at(place, turnout):
    share = (ELECTORATE * turnout + 99) // 100
    ends = [max(sum(c["votes"]), 0 if c["status"] == "final" else share) for c in contents_of(place)]
    return max(ends, default=share) - sum(place["total"]["votes"])


def check_turnout(turnout):
    """The nation's table has the expected votes of the very places that its version leads to."""
    heading, _, *lines = run("show", "site", "--turnout", str(turnout)).splitlines()
    tree = read_tree("--version", heading.split()[-1])
    rows = [sum(expected_at(tree[place], turnout) for place in PLACES if place[0] == state)
            for state in tree[()]["rows"]]
    column = [int(line.split()[-2].replace(",", "")) for line in lines[:len(rows) + 1]]
    assert column == [*rows, sum(rows)]


def keep_reading(stop):
    earlier = read_tree()
    while not stop.is_set():
        tree = read_tree()
        assert all(revision_at(tree, place) >= revision_at(earlier, place) for place in PLACES)
        earlier = tree
        check_pending()
        check_turnout(60)


def import_batch(number, batch, kill_after, codes=(0,)):
    """Returns whether the importer lived to the end."""
    with open(f"{number}.csv", "w") as file:
        print("state,town,place,revision,status,Ada,Bo", file=file)
        for place, report in batch:
            print(*place, report["revision"], report["status"], *report["votes"], sep=",", file=file)

    command = [PROGRAM, "import", "site", f"{number}.csv"]
    importer = subprocess.Popen(command, stdout=subprocess.DEVNULL, stderr=subprocess.PIPE)
    try:
        importer.wait(kill_after)
    except subprocess.TimeoutExpired:
        importer.kill()

    _, errors = importer.communicate()
    assert importer.returncode in (*codes, -9), errors
    return importer.returncode != -9


def import_side_by_side(batches, codes=(0,)):
    """Kills some of the importers, while two readers look on. Returns which ones survived."""
    deadlines = [rng.choice([None, rng.uniform(0, 0.05)]) for _ in batches]
    stop = threading.Event()
    with ThreadPoolExecutor(2) as readers, ThreadPoolExecutor(12) as importers:
        readings = [readers.submit(keep_reading, stop) for _ in range(2)]
        try:
            survived = list(importers.map(
                lambda at: import_batch(at, batches[at], deadlines[at], codes), range(len(batches))))
        finally:
            stop.set()
        for reading in readings:
            reading.result()

    return survived


def has_arrived(tree, batch):
    return all(revision_at(tree, place) >= report["revision"] for place, report in batch)


lines = "".join(f"{','.join(place)},{ELECTORATE}\n" for place in PLACES)
run("init", "site", "-", "-c", "Ada", "-c", "Bo", text="state,town,place,electorate\n" + lines)

# The importers start on what a backup would keep, so they also race to make the empty folders again.
for folder, _, _ in os.walk("site", topdown=False):
    if not os.listdir(folder):
        os.rmdir(folder)

reports = [make_report(place, revision) for place in PLACES for revision in (1, 2, 3)]
newest = dict(reports)
sent = reports + rng.sample(reports, 200)
rng.shuffle(sent)
batches = [sent[at:at + 5] for at in range(0, len(sent), 5)]
survived = import_side_by_side(batches)

tree = read_tree()
assert all(has_arrived(tree, batch) for batch, lived in zip(batches, survived) if lived)

# A killed importer's batch is there in full if any report that only it had is.
run("recover", "site")
assert run("audit", "site").endswith("with 0 climbing and 0 unfinished imports\n")
tree = read_tree()
for batch in batches:
    if any(sent.count(each) == 1 and tree[each[0]].get("report") == each[1] for each in batch):
        assert has_arrived(tree, batch)

# Those that were killed are sent again, and no revision makes a second version.
for number, batch in enumerate(batches):
    assert survived[number] or import_batch(number, batch, None)

tree = read_tree()
assert all(tree[place]["report"] == newest[place] and tree[place]["version"] <= 3 for place in PLACES)
print(f"{survived.count(False)} of {len(batches)} importers were killed;", run("audit", "site"), end="")

# Three feeds now each send their own revision 4 for every place, so importers meet conflicts.
rivals = [make_report(place, 4) for place in PLACES for _ in range(3)]
sent = rivals + rng.sample(rivals, 100)
rng.shuffle(sent)
batches = [sent[at:at + 5] for at in range(0, len(sent), 5)]
survived = import_side_by_side(batches, codes=(0, 4))
run("recover", "site", codes=(0, 4))
for number, batch in enumerate(batches):
    assert survived[number] or import_batch(number, batch, None, codes=(0, 4))

# Each different content is kept, and made one version.
disputed = read_tree()
for place in PLACES:
    expected = {json.dumps(report) for other, report in rivals if other == place}
    assert sorted(map(json.dumps, contents_of(disputed[place]))) == sorted(expected)
    assert disputed[place]["version"] == tree[place]["version"] + len(expected)

check_pending()
check_turnout(60)
assert run("audit", "site").endswith("with 0 climbing and 0 unfinished imports\n")
