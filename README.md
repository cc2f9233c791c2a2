# Totals That Climb the Map

`totals` keeps an election's results in a tree of files: polling places, towns, states and the nation.
Any number of importers can bring reports, corrections and withdrawals at once, and any of them may be
killed. Readers always get tables whose parts add up, and are told whether the lead could still change.
It runs on Linux, on a local disk.

## Try it

Build it with `stet build -o totals`, and put `totals` on your PATH. Then, in an empty folder:

```sh
cat > map.csv <<END
state,town,place,electorate
Ohio,Dayton,North,100
Ohio,Dayton,South,200
Utah,Provo,West,150
END
totals init site map.csv -c Ada -c Bo

totals import site - <<END
state,town,place,revision,status,Ada,Bo
Ohio,Dayton,North,1,final,70,20
Ohio,Dayton,South,1,partial,150,10
Utah,Provo,West,1,final,30,90
Utah,Provo,West,2,withdrawn,,
END
totals show site
```
```
Nation, version 1
       Version  Ada  Bo  Outstanding  Electorate
Ohio         1  220  30           40         300
Utah         1    0   0          150         150
Total           220  30          190         450
Ada leads by 190, with 190 outstanding. The lead could still change.
```

| Command | What it does |
|-|-|
| `totals show site Ohio/Dayton` | Prints a region's latest table, which may be ahead of its parent's row |
| `totals show site --depth 2` | Also prints the very versions that the page names, two levels down |
| `totals show site --version 0 --json` | Prints an earlier version, as a line of JSON for each page |
| `totals show site --turnout 60` | Prints the votes that are still expected if 60% of the electorate votes |
| `totals pending site Ohio` | Lists the places that aren't final or are disputed. It takes `--version` too |
| `totals recover site` | Finishes dead importers' changes, waits for live ones, and carries up whatever is still climbing |
| `totals audit site` | Checks every version of every page against the versions that it names |

A report has all of its place's votes so far, and is `partial`, `final` or `withdrawn`. The highest
revision stands, so it's always safe to send a file again.

When every report that a file has for a place is outdated, `import` says so on standard error:

```
totals: Ohio/Dayton/South is at revision 22, so revision 4 is outdated
```

To get past a mistyped revision, send a higher one, such as 23 here. The largest revision,
9,223,372,036,854,775,807, can't be replaced, so a dispute over it can't be settled.

The exit code is 1 if the input was refused and nothing changed, 2 for a wrong command line, 3 if the
disk failed or the site is damaged, and 4 if a report conflicted with another of the same revision.

**Readers don't sync.** A version that was seen just before a power cut may be taken back, and its number
used again for a different page.

## How many votes are still expected

The outstanding votes include voters who will stay at home. To leave those out, give the turnout that you
expect, as a whole number from 1 to 100:

```sh
totals show site --turnout 60
```
```
Nation, version 1
       Version  Ada  Bo  Expected  Electorate
Ohio         1  220  30         0         300
Utah         1    0   0        90         150
Total           220  30        90         450
Ada leads by 190, with 90 expected at 60% turnout. The lead could still change.
```

A place that isn't final is expected to end with that share of its electorate, rounded up, or with its
report's votes if that's more. Here North is final and South is past 60% already, which leaves West's 90.
A disputed place is expected to end with the most that any of its contents gives.

**A turnout never makes a lead secure.** More people may vote than you expect, so a lead still has to
exceed all the outstanding votes, which are 190 here.

The option works with a region, `--version`, `--depth` and `--json`, where each line gains a last field,
`expected`. It reads down to every place in the region, whatever the depth, so a damaged page anywhere on
the way gives exit code 3 and no output.

## Finding and settling a dispute

Say that two feeds send South's revision 2, and one has the columns swapped:

```sh
totals import site - <<END
state,town,place,revision,status,Ada,Bo
Ohio,Dayton,South,2,final,150,10
Ohio,Dayton,South,2,final,10,150
END
totals show site
```

The import exits with 4, and South keeps both contents. It counts the fewest votes that either gives each
candidate, which is 10 and 10, and the other 140 are outstanding. Every page above it says so:

```
Nation, version 2
       Version  Ada  Bo  Outstanding  Electorate
Ohio         2   80  30          140         300
Utah         1    0   0          150         150
Total            80  30          290         450
Ada leads by 50, with 290 outstanding. The lead could still change.
1 place is disputed.
```

`totals pending site` shows which places to chase, with the most outstanding first:

```
Nation, version 2: 1 of 3 final
Utah/Provo/West: withdrawn at revision 2, 150 outstanding
Ohio/Dayton/South: disputed at revision 2, 140 outstanding
  final: Ada 150, Bo 10
  final: Ada 10, Bo 150
```

Sending either content again settles nothing. Any higher revision does:

```sh
totals import site - <<END
state,town,place,revision,status,Ada,Bo
Ohio,Dayton,South,3,final,150,10
END
totals pending site
```
```
Nation, version 3: 2 of 3 final
Utah/Provo/West: withdrawn at revision 2, 150 outstanding
```

In JSON, a total or a row's tally has `disputed` unless that count is zero. A disputed place has its first
content in `report`, and the others in `rivals`.

**Upgrade every importer and reader of a site together.** A build from before disputes takes any page that
has one for damage, and exits with 3.

## Backups and damage

**Stop the importers before you copy a site, and run `recover` and then `audit` on one that you restore.**
A copy that's made during an import has its pages from different moments.

`recover` reads the whole site, and carries every version that a parent hasn't taken yet up to the nation,
with or without a journal entry. A damaged page or entry gives exit code 3, but the changes that needn't pass
a damaged page still climb. If you delete a damaged entry, send its reports again, since some may not have
reached their places.

A region's latest page is damaged if the region already keeps the version after it, as when an older
`page.json` has been put back. Every command that needs that page exits with 3, and such an import changes
nothing:

```
totals: the page of Nation has gone back to version 1, since version 2 is kept
```

To mend the nation's page, stop the importers and copy its highest `version-N.json` over it. `recover` then
brings it up to date from the states:

```sh
cp "$(ls -v site/nation/version-*.json | tail -1)" site/nation/page.json
totals recover site
totals audit site
```

**A page that went back just one version can't be told that way,** since the page that it replaced wasn't
kept yet. Its number may then be used again for a different page, as it is by that mend. Below the nation,
it's still found if the parent names the lost version.

## Sharing a site among users

Everyone who imports or recovers has to be able to read and write every folder and file of the site,
including those that the others make later. So give them one group, and have each run with `umask 002`:

```sh
chgrp -R desk site && chmod -R g+rwX site
find site -type d -exec chmod g+s {} +
```

Readers only have to read the files and list the folders. An importer passes over a journal slot that it may
not write, but it can't clear away a dead importer's change from one. A page or a mark in `waiting/` that it
may not write fails the import with exit code 3, and `recover` finishes that once the modes are mended.

## How it works

- Each region is a folder, with its latest page in `page.json` and the earlier ones in `version-N.json`.
  A page holds its children's totals and versions, and is replaced by a rename, so readers take no locks.
- An importer saves its reports in a slot of `journal/`, which it keeps locked with flock. It then locks
  each place, town and state in turn, and last the nation, holding one of those locks at a time.
- Each new version leaves a mark in its parent's `waiting/`. Whoever locks the parent next absorbs all the
  marked children in one version, and their own importers find that work done.
- The kernel unlocks a dead importer's slot, and the next `import` or `recover` carries its reports
  again. A page only takes what's newer than it has, so nothing is applied twice.
- A command opens its site's folder once and works through that, so it stays with that site if the folder
  is moved or a link to it is switched.
- A copy of a site needs all of its files, but none of its empty folders. Importers make those as needed.

With 50,000 places on a four-core machine, `init` took 7 s and an import of one report 10 ms. A report
for every place took 118 s from one importer and 26 s from sixteen, and `audit` took 4 s. With two reports
for every place, the site took 830 MB. With every place disputed, `pending` took under a second and 56 MB.
Each version of a disputed place has all of its contents so far, so 3,000 of one revision took 212 MB.
`show --turnout` took 0.4 s and 35 MB for a nation of 50,000 places. `recover` took 0.6 s with nothing to do,
and 4 s with every place climbing.

## What's proved, and what isn't

**Proved:**
- Each candidate's count in a report is the number in the column with their name, and its revision and
  status are those of its line. A file of reports that's refused changes nothing.
- No report that was parsed is dropped. Where several lines have the same revision, status and counts, it's
  only proved that one of them is kept.
- Every page's total is the sum of its rows, for each candidate, the outstanding votes, the electorate and
  the disputed places. An undisputed place's total is its report. No page counts more votes than it has voters.
- A disputed place counts as one dispute, with the fewest votes that any content gives each candidate. The
  rest of its largest content's sum is outstanding if they're all final, and otherwise the rest of its
  electorate is. The same contents give the same total in any order.
- A page is only published as the next version of the one that its importer read, with the same electorate
  and children, and no row going back to an older version. A polling place's next version either brings a
  higher revision, or adds one new content to those that it had.
- A page takes every newer report, new content or newer row that fits its electorate and candidates, unless
  the rows claim over 10^15 disputes. What it has already makes no new version. It takes all of the rows that
  it's offered together, or refuses them all.
- An importer asks for a region's lock, and gets it, before it reads the page that it will replace. Before
  it saves the new one, it finds that page among the old versions, or syncs its folder and adds it there by a
  call that replaces nothing. Publishing only ever saves over a region's latest page. Each row that a parent
  absorbs is the version and total of a page that was read for that child, whose folder was then synced.
- An import only succeeds once each of its reports has been offered to its place, and then that place to
  its town, the town to its state and the state to the nation, in that order and whoever took their marks.
  Whatever was new is published, and last the nation's folder is synced.
- An importer asks for a durable save of all its reports, in a slot where it found no entry after it got
  the lock. Whoever adopts an entry gets the lock first, and takes all the changes that it decodes.
- Pages are only published while a journal entry is being carried, or `recover` is carrying what's still
  climbing. That offers no report to any place, and an import never does it. An entry is only removed after
  its climb has returned and its reports have been checked for conflicts.
- An import that gets to its end works out an exit code of 4 just when one of its own reports has its place's
  revision, but differs from the first content that came for it. So sending that first content again gives
  0, though the place is still disputed.
- An import that gets to its end works out that a place is outdated just when it has reports for that place,
  and all of them were outdated. The message's two numbers are the file's highest revision for that place,
  and the place's own revision at the time. Finishing an abandoned change names no outdated places.
- The lead that's worked out for readers names the candidate with the most votes, and its margin is their
  gap to the nearest rival. It's secure just when that exceeds the outstanding votes. However those fall,
  nobody catches up with a secure leader. A correction, a withdrawal or a new dispute can still undo the
  lead, even one that has been sent but hasn't climbed to that page yet.
- A secure lead would be secure whichever content of each dispute on its page were true. That's proved in
  three steps: for a place's total, from any page's rows to its total, and from a total to its lead. Joining
  them up over a whole map is only tested.
- The outstanding votes and the disputes of the places that `pending` works out add up to those of its page,
  whatever it reads meanwhile, or else it fails. Of the places that it found, it keeps just those that are
  disputed or aren't final, with the most outstanding first.
- The expected votes that are worked out for a place follow the rules above, with or without a dispute. A
  region's are the sum of its rows', and each row's come from a page with that child's name and the row's
  version and total, whatever is read meanwhile, or else it fails.
- A page's expected votes never exceed its outstanding votes, and equal them at 100% turnout.
- A command opens its site's path once, and only reaches the site's files through folders that it has open.
- `show`, `pending` and `audit` only read files. They take no lock and never sleep.
- No index, conversion or sum in this program's own code can panic, apart from counting by ones. The few
  panics that are written out aren't proved unreachable.

**Where the proofs stop:** each is about one process, and the calls that it makes. They don't say what
flock, a rename or a sync does, which file a region's page is kept in, or what other importers do meanwhile.
They begin at the cells that the CSV reader gives, and end before anything is printed or the program exits.

They also don't cover a site that's changed by hand. Move or replace a site whole: nothing notices another
election's files that are copied over it during an import, or its journal beside another election's pages.

**Checked at run time:** a page is checked to add up whenever it's read, and a latest page not to be behind
a version that's kept. `show --depth`, `show --turnout`, `pending` and `audit` check each row and the
candidates against the child's version on disk, as `recover` does, and an importer does so on the way down
to each of its places. The page that they start from isn't checked against its parent.

**Only tested:**
- That the locks keep importers apart, that the journal outlasts a kill or a power cut, and that named
  versions stay on disk. So it's only tested that a dead importer's change is applied exactly once, that a
  successful import's reports stay in the nation's page, and that a reader never gets half a page.
  Simulations kill or pause the program, cut the power and fail the disk at its file operations.
  test/election_night.py does the killing with real processes.
- That the same reports end in the same votes, outstanding votes and disputes on a whole site, whatever
  their order, their repeats and their importers' deaths.
- That `pending` finds and counts every place, even one with nothing outstanding, and the order of its ties.
- That `show --turnout` succeeds on a sound site, even beside importers, and prints nothing on a damaged one.
- That an importer checks the pages above its places before it changes anything, that damage elsewhere
  doesn't stop it, and that it absorbs the children that others have marked.
- That a command changes no other site, wherever in its work its own is moved, replaced or started over.
- That a page that was put back is found, and that other importers, kills and power cuts don't pass for one.
- That `recover` brings every place's latest version to the nation, and all that it can past damage.
- That an importer passes over slots that it may not write. File modes stand in for a second user.
- That a copy without its empty folders works just as the site does. src/copies.tests runs the same
  commands on both.
- Reading CSV, that every line's report is kept and goes to that line's place, the rules for names, the
  first pages' rows, the printed tables, lists and JSON, the wording and order of the messages about conflicts and
  outdated places, the exit code of `recover`, and what `audit` finds and counts.

src/model.tests compares every region with a plain model, for three candidates, with disputes, with deaths,
and with several importers at once.
