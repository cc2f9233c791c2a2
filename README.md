# Totals That Climb the Map

`totals` adds up an election's results as they come in. It keeps them in a folder, called a site, which has a
page for each polling place, town and state, and one for the nation. Any number of importers can bring reports,
corrections and withdrawals at once, and any of them may be killed. Readers always get tables whose parts add
up, and are told whether the lead could still change. It runs on Linux, on a local disk.

## Try it

Build it with `stet build -o totals`, and put `totals` on your PATH. Then run this in an empty folder. It
starts an election, imports four reports and shows the nation's table.

```sh
cat > map.csv <<END
state,town,place,electorate
Ohio,Dayton,North,100
Ohio,Dayton,South,200
Utah,Provo,West,150
END
totals init site map.csv -c Ada -c Bo

totals import site - <<END
state,town,place,revision,status,Ada,Bo
Ohio,Dayton,North,1,final,70,20
Ohio,Dayton,South,1,partial,150,10
Utah,Provo,West,1,final,30,90
Utah,Provo,West,2,withdrawn,,
END
totals show site
```
```
Nation, version 1
       Version  Ada  Bo  Outstanding  Electorate
Ohio         1  220  30           40         300
Utah         1    0   0          150         150
Total           220  30          190         450
Ada leads by 190, with 190 outstanding. The lead could still change.
```

Each change makes a new version of a page, and each row names the version of the page that it came from.

The outstanding votes are the most that may still come. They are the whole electorate of a place that hasn't
reported or has withdrawn its report, everyone who isn't counted yet where the report is partial, and nobody
where it's final. A lead is secure when it exceeds them. A correction, a withdrawal or a dispute can still
undo it.

| Command | What it does |
|-|-|
| `totals show site Ohio/Dayton` | Prints a region's latest table, which may be ahead of its parent's row |
| `totals show site --depth 2` | Also prints the very versions that the page names, two levels down |
| `totals show site --version 0 --json` | Prints an earlier version, as a line of JSON for each page |
| `totals show site --turnout 60` | Prints the votes that are still expected if 60% of the electorate votes |
| `totals pending site Ohio` | Lists the places that aren't final or are disputed. It takes `--version` too |
| `totals recover site` | Finishes dead importers' changes, waits for live ones, and carries up whatever is still climbing |
| `totals audit site` | Checks every version of every page against the versions that it names |

The exit code is 1 if the input was refused and nothing changed, 2 for a wrong command line, 3 if the
disk failed or the site is damaged, and 4 if a report conflicted with another of the same revision.

## The two kinds of CSV

**A map,** which `init` reads, has a line for each polling place. `state`, `town` and `place` name it, and
`electorate` is how many people may vote there. A site holds one contest, and its map and candidates are fixed
from then on.

**A file of reports,** which `import` reads, has a line for each report, with these columns:

| Column | What it holds |
|-|-|
| `state`, `town`, `place` | These name a place on the map |
| `revision` | This is a whole number, such as a counter or a timestamp. A place's highest revision stands |
| `status` | This is `partial`, `final` or `withdrawn` |
| One for each candidate | This is all of their votes there so far. In a withdrawal it's empty or 0 |

Each kind has a header with just its columns, in any order. It has to end with a newline, so that a file that
was cut off in a number isn't taken for a lower count. One bad line, such as an unknown place or more votes
than voters, refuses the whole file. Give `-` in place of a file's name to read standard input.

It's always safe to send a file again. When every report that a file has for a place is outdated, `import` says
so on standard error:

```
totals: Ohio/Dayton/South is at revision 22, so revision 4 is outdated
```

To get past a mistyped revision, send a higher one, such as 23 here.

## How many votes are still expected

The outstanding votes include voters who will stay at home. To leave those out, give the turnout that you
expect, as a whole number from 1 to 100:

```sh
totals show site --turnout 60
```
```
Nation, version 1
       Version  Ada  Bo  Expected  Electorate
Ohio         1  220  30         0         300
Utah         1    0   0        90         150
Total           220  30        90         450
Ada leads by 190, with 90 expected at 60% turnout. The lead could still change.
```

A final place expects no more votes. Any other is expected to end with that share of its electorate, rounded up,
or with its report's votes if that's more. Here North is final and South is past 60% already, which leaves
West's 90. A disputed place (see below) is expected to end with the most that any of its contents gives.

**A turnout never makes a lead secure.** More people may vote than you expect, so a lead still has to
exceed all the outstanding votes, which are 190 here.

The option works with a region, `--version`, `--depth` and `--json`, where each line gains a last field,
`expected`. It reads down to every place in the region, whatever the depth, so a damaged page anywhere on
the way gives exit code 3 and no output.

## Finding and settling a dispute

Say that two feeds send South's revision 2, and one has the columns swapped:

```sh
totals import site - <<END
state,town,place,revision,status,Ada,Bo
Ohio,Dayton,South,2,final,150,10
Ohio,Dayton,South,2,final,10,150
END
totals show site
```

The import exits with 4, and South is now disputed. It keeps both contents, where a content is a report's
status and votes. It counts the fewest votes that any content gives each candidate, which is 10 and 10. Since
they're all final, the rest of the largest one's votes are outstanding, which is 140. Otherwise the rest of its
electorate would be. Every page above it says so:

```
Nation, version 2
       Version  Ada  Bo  Outstanding  Electorate
Ohio         2   80  30          140         300
Utah         1    0   0          150         150
Total            80  30          290         450
Ada leads by 50, with 290 outstanding. The lead could still change.
1 place is disputed.
```

`totals pending site` shows which places to chase, with the most outstanding first:

```
Nation, version 2: 1 of 3 final
Utah/Provo/West: withdrawn at revision 2, 150 outstanding
Ohio/Dayton/South: disputed at revision 2, 140 outstanding
  final: Ada 150, Bo 10
  final: Ada 10, Bo 150
```

Sending either content again settles nothing. Any higher revision does:

```sh
totals import site - <<END
state,town,place,revision,status,Ada,Bo
Ohio,Dayton,South,3,final,150,10
END
totals pending site
```
```
Nation, version 3: 2 of 3 final
Utah/Provo/West: withdrawn at revision 2, 150 outstanding
```

In JSON, a total or a row's tally has `disputed` unless that count is zero. A disputed place has its first
content in `report`, and the others in `rivals`.

## Backups and damage

**Stop the importers before you copy a site, and run `recover` and then `audit` on one that you restore.**
A copy that's made during an import has its pages from different moments.

`recover` reads the whole site, and carries every version that a parent hasn't taken yet up to the nation,
with or without a journal entry. A damaged page or entry gives exit code 3, but the changes that needn't pass
a damaged page still climb. If you delete a damaged entry, send its reports again, since some may not have
reached their places.

A region's latest page is damaged if the region already keeps the version after it, as when an older
`page.json` has been put back. Every command that needs that page exits with 3, and such an import changes
nothing:

```
totals: the page of Nation has gone back to version 1, since version 2 is kept
```

To mend the nation's page, stop the importers and copy its highest `version-N.json` over it. `recover` then
brings it up to date from the states:

```sh
cp "$(ls -v site/nation/version-*.json | tail -1)" site/nation/page.json
totals recover site
totals audit site
```

## Sharing a site among users

Everyone who imports or recovers has to be able to read and write every folder and file of the site,
including those that the others make later. So give them one group, and have each run with `umask 002`:

```sh
chgrp -R desk site && chmod -R g+rwX site
find site -type d -exec chmod g+s {} +
```

Readers only have to read the files and list the folders. An importer passes over a journal slot that it may
not write, but it can't clear away a dead importer's change from one. A page or a mark in `waiting/` that it
may not write fails the import with exit code 3, and `recover` finishes that once the modes are mended.

## Limits

- After an importer dies, `show` gives the old table, even a secure lead, until the next `import` or `recover`.
- A small import first finishes a dead importer's large one. A suspended importer holds up those that need its
  lock, until it resumes or is killed.
- Readers don't sync. A version that was seen just before a power cut may be taken back, and its number used
  again for a different page.
- Old versions are kept for ever, so a town's history grows with the square of its size if its places are sent
  one by one. For 3,000 places that took 847 MB. A disputed place's grows likewise with its contents, and
  3,000 of one revision took 212 MB.
- The largest revision, 9,223,372,036,854,775,807, can't be replaced, so a dispute over it can't be settled.
- A name such as `Total` or `Nation` can pass for part of a table. A name with one of a few private-use
  characters, such as U+10FE80, can't be given to `show`, and some can't be made by `init`.
- A link inside a site isn't followed, and gives exit code 3. The site's own path may be a link.
- Move or replace a site whole. Nothing notices another election's files that are copied over it during an
  import, or its journal beside another election's pages.
- A page that was put back by just one version is only found if its parent names the lost one, which wasn't kept
  yet. Otherwise that number may be used again for a different page, as it is when the nation's page is mended.
- Upgrade every importer and reader of a site together. A build from before disputes takes any page that has one
  for damage, and exits with 3.

With 50,000 places on a four-core machine, `init` took 7 s and an import of one report 10 ms. A report for
every place took 118 s from one importer and 26 s from sixteen, and `audit` took 4 s. With two reports for
every place, the site took 830 MB. With every place disputed, `pending` took under a second and 56 MB.
`show --turnout` took 0.4 s and 35 MB. `recover` took 0.4 s with nothing to do, and 4 s with every place
climbing.

## How it works

- Each region is a folder, with its latest page in `page.json` and the earlier ones in `version-N.json`.
  A page holds its children's totals and versions, and is replaced by a rename, so readers take no locks.
- An importer saves its reports in a slot of `journal/`, which it keeps locked with flock. It then locks
  each place, town and state in turn, and last the nation, holding one of those locks at a time.
- Each new version leaves a mark in its parent's `waiting/`. Whoever locks the parent next absorbs all the
  marked children in one version, and their own importers find that work done.
- The kernel unlocks a dead importer's slot, and the next `import` or `recover` carries its reports
  again. A page only takes what's newer than it has, so nothing is applied twice.
- A command opens its site's folder once and works through that, so it stays with that site if the folder
  is moved or a link to it is switched.
- A copy of a site needs all of its files, but none of its empty folders. Importers make those as needed.

## What's proved, and what's only tested

Each proof is about one process and the calls that it makes, from the cells of a CSV to just before anything is
printed. None says which file a page is kept in, what a lock, a rename or a sync does, or what other processes
and people do meanwhile. For those there are only tests. Simulations kill or pause the program, cut the power
and fail the disk, src/model.tests compares it with a plain model, and test/election_night.py kills real
processes.

**Totals add up.** It's proved that every total above a polling place is the sum of its page's rows, that no
page counts more votes than voters, and that each row that a parent absorbs is the version and total of a page
that was read for that child. The first pages' rows are only tested, and so is that named versions stay on disk.

**Reports are counted as they were sent.** It's proved that each candidate gets the number in their own column,
that a refused file changes nothing, and that an import only succeeds once it has offered each of its reports to
its place, and each page above that to the next. It's only tested that every line is read and goes to its own
place, and that a successful import's reports stay in the nation's page.

**An older revision never replaces a newer one.** It's proved that a page is only published as the next
version of one that was read after taking its lock, with no row or revision going back. It's only tested that
the locks keep importers apart, and that the same reports give a site the same totals in any order.

**A dead importer's change is applied exactly once.** This is only tested, as is that `recover` brings up
every place's latest version. Three parts are proved: an importer asks for a durable save of all its reports,
a carried entry is only removed after its climb has ended, and what a page has already makes no new version.

**The outstanding votes can't overturn a secure lead.** It's proved that a lead is secure just when its margin
exceeds them, and that however they fall, nobody catches up. That it's secure whichever content of a dispute is
true is proved for one level at a time, and only tested over a whole map.

**Conflicts and outdated places are named.** For an import that gets to its end, it's proved which places it
finds outdated, and that it chooses exit code 4 just when one of its reports has its place's revision but
differs from the first content. The messages are only tested.

**`pending` and `--turnout` agree with their page.** Unless they fail, it's proved that the pending places'
outstanding votes add up to the page's, and that the expected votes follow the rules above, add up and never
exceed the outstanding ones. It's only tested that both succeed on a sound site, and that `pending` finds
every place.

**Readers never wait, and a command stays with its site.** It's proved that `show`, `pending` and `audit` only
read files and take no lock, and that a command opens its site's path at most once. It's only tested that a
reader never gets half a page, and that a site can be moved, copied or shared. File modes stood in for a
second user.

**Damage is reported.** A page is checked to add up whenever it's read, and against its parent's row whenever
a command steps down to it. The page that a command starts from isn't checked against its parent. What those
checks and `audit` find is only tested. It's proved that no index, conversion or sum in this program's own
code can panic, apart from counting by ones, but not that its few written-out panics can't be reached.
