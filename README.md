# Totals That Climb the Map

`totals` keeps an election's results in a tree of files: polling places, towns, states and the nation.
Any number of importers can bring reports, corrections and withdrawals at once, and any of them may be
killed. Readers always get tables whose parts add up, and are told whether the lead could still change.
It runs on Linux, on a local disk.

## Try it

Build it with `stet build -o totals`, and put `totals` on your PATH. Then, in an empty folder:

```sh
cat > map.csv <<END
state,town,place,electorate
Ohio,Dayton,North,100
Ohio,Dayton,South,200
Utah,Provo,West,150
END
totals init site map.csv -c Ada -c Bo

totals import site - <<END
state,town,place,revision,status,Ada,Bo
Ohio,Dayton,North,1,final,70,20
Ohio,Dayton,South,1,partial,150,10
Utah,Provo,West,1,final,30,90
Utah,Provo,West,2,withdrawn,,
END
totals show site
```
```
Nation, version 1
       Version  Ada  Bo  Outstanding  Electorate
Ohio         1  220  30           40         300
Utah         1    0   0          150         150
Total           220  30          190         450
Ada leads by 190, with 190 outstanding. The lead could still change.
```

| Command | What it does |
|-|-|
| `totals show site Ohio/Dayton` | Prints a region's latest table, which may be ahead of its parent's row |
| `totals show site --depth 2` | Also prints the very versions that the page names, two levels down |
| `totals show site --version 0 --json` | Prints an earlier version, as a line of JSON for each page |
| `totals recover site` | Finishes the changes of importers that died, and waits for those still at work |
| `totals audit site` | Checks every version of every page against the versions that it names |

A report has all of its place's votes so far, and is `partial`, `final` or `withdrawn`. The highest
revision stands, so it's always safe to send a file again.

The exit code is 1 if the input was refused and nothing changed, 2 for a wrong command line, 3 if the
disk failed or the site is damaged, and 4 if a report conflicted with another of the same revision.

## How it works

- Each region is a folder, with its latest page in `page.json` and the earlier ones in `version-N.json`.
  A page holds its children's totals and versions, and is replaced by a rename, so readers take no locks.
- An importer saves its reports in a slot of `journal/`, which it keeps locked with flock. It then locks
  each place, town and state in turn, and last the nation, holding one of those locks at a time.
- Each new version leaves a mark in its parent's `waiting/`. Whoever locks the parent next absorbs all the
  marked children in one version, and their own importers find that work done.
- The kernel unlocks a dead importer's slot, and the next `import` or `recover` carries its reports
  again. A page only takes what's newer than it has, so nothing is applied twice.

With 50,000 places on a four-core machine, `init` took 7 s and an import of one report 10 ms. A report
for every place took 118 s from one importer and 26 s from sixteen, and `audit` took 4 s. With two reports
for every place, the site took 830 MB.

## What's proved, and what isn't

**Proved:**
- Every page's total is the sum of its rows, for each candidate, the outstanding votes and the electorate.
  A polling place's total is its report. No page counts more votes than it has voters.
- A page is only published as the next version of the one that it replaces, with a higher revision at a
  polling place, and with no row going back to an older version. A newer report or row that fits is always
  taken, and one that a page already has makes no new version.
- Each row that a parent absorbs is the version and total of a page that was read for that child.
- A lead is secure just when it exceeds the outstanding votes. However those fall, nobody catches up with
  a secure leader.
- Pages are only published while a journal entry is being finished, and an entry is only removed once
  its climb has returned.

**Checked at run time:** a page is checked against the first of those rules whenever it's read, and
`show --depth` and `audit` check each row against the child's version on disk.

**Only tested:** that the locks keep importers apart, that a climb reaches the nation, that named versions
stay on disk, and so that a dead importer's change is applied exactly once. Simulations kill the program,
cut the power and fail the disk at its file operations, and compare it with a plain model.
test/election_night.py does the killing with real processes. Reading CSV, the first pages' rows and the
printed tables are only tested too.
