# Reviews

## 2027-01-09, at 69ceb80

Two bugs, and both need the site to be changed by hand. On a site that only `totals` touched, I found no wrong
answer.

**Tried, on the built program:** 40 random elections against a separate model, with 16 importers each, signals,
disputes and a reader that used `--turnout` throughout; a kill and a full disk at each of an import's writes, syncs,
renames, locks and removals; some 30 odd CSV files and 60 odd names; bad turnouts; pages and journal entries cut
short or put back; links, pipes, closed and full outputs, and the program piped into itself; a site replaced
while in use; 50,000 places in one town with 10^15 voters, 3,000 candidates, and 1,500 contents of one revision.
I couldn't cut the power, or try a second user.

### Bug 1: replace a site during an import, and one candidate's votes go to another

Say that a rehearsal's site is replaced by the real one, which lists the candidates in another order.

```sh
{ echo state,town,place,electorate; seq -f 'S,T,P%g,100' 2000; } > map.csv
{ echo state,town,place,revision,status,Ada,Bo; seq -f 'S,T,P%g,1,final,90,10' 2000; } > r.csv
totals init first map.csv -c Ada -c Bo; totals init second map.csv -c Bo -c Ada
ln -s first site; totals import site r.csv &
sleep 0.3; ln -sfn second site; wait $!; echo "exit $?"; totals show site
```

**Right answer:** the import finishes in the site where it began, or fails. Every line gives Ada 90 and Bo 10, so
no page may show Bo ahead. An import that succeeds has all of its reports in the nation's page (NOTES.md, rule 4).

**What it did,** in ten runs of ten: it printed `2000 applied` and exited with 0. `show` then ended like this:

```
Bo leads by 153,600, with 8,000 outstanding. The lead is secure.
```

The reports from before the switch were in neither nation's page. In seven runs `audit site` passed, with 0 climbing
and 0 unfinished imports. In the other three it exited with 3, for a place's missing `version-0.json`.

It also happens with `mv site old; mv new site`, and when the new site's candidates are Cy and Di: Cy gets Ada's
votes. There I also saw a place left with a page of the old election, so that `show --turnout`, `pending` and an
import for that place all exited with 3.

### Bug 2: put back an older page of the nation, and corrections stay lost and old versions are overwritten

Say that the nation's `page.json` is restored from a backup, or from an earlier version.

```sh
printf 'state,town,place,electorate\nOhio,Dayton,North,100\nUtah,Provo,West,150\n' | totals init site - -c Ada -c Bo
send() { printf 'state,town,place,revision,status,Ada,Bo\n%s\n' "$1" | totals import site -; }
send Utah,Provo,West,1,final,140,10; send Utah,Provo,West,2,final,10,140; send Utah,Provo,West,3,final,10,139
cp site/nation/version-1.json site/nation/page.json
totals audit site; totals recover site
send Ohio,Dayton,North,1,partial,50,40; send Ohio,Dayton,North,2,final,50,41
totals show site; totals pending site; totals show site --version 2
```

**Right answer:** `audit` and the imports call it damage, with exit code 3, as they do for any other page that has
gone back (NOTES.md, "as after restoring part of a backup"). Or else the nation catches up, and Bo leads by 120.
Either way, version 2 of the nation stays as it was published, since "old versions are kept for ever".

**What it did:** every command exited with 0. `audit` said that all versions add up, "with 1 climbing and 0
unfinished imports", and `recover` did nothing. `pending` said `2 of 2 final`, and `show` ended with:

```
Ada leads by 139, with 0 outstanding. The lead is secure.
```

Version 2 had Ada 10 and Bo 140. It now has Ada 190 and Bo 50, and the original is gone. The totals came right
once Utah's report was sent again, but nothing says that it has to be.

### For the owner to decide

I saw each of these, unless it says otherwise. They look deliberate, but could hurt a user.

1. **A dead importer's correction doesn't stop a lead being called secure.** With the importer killed just after
   the place's page, that page showed Bo ahead while the nation's said "Ada leads by 130 … The lead is secure". That
   lasts until the next `import` or `recover`. Should `show` mention an unfinished import?
2. **A damaged journal entry has no safe way out.** Every `recover` exits with 3. If the entry is deleted, `recover`
   and `audit` exit with 0, but the half-carried correction stays out of the nation's page, as "1 climbing". Should
   `recover` carry whatever is climbing?
3. **A region's own page isn't checked against its parent.** With Utah's page put back from version 3 to 1,
   `show site --turnout 60` exits with 3. But `show site Utah --turnout 60` and `pending site Utah` exit with 0, and
   the first calls the old lead secure. Does the ticket's "a damaged page at or below the region" cover that?
4. **`--turnout` passes a damaged old version that the table doesn't name.** The figures are right, and `audit`
   finds it. Does the same sentence of the ticket cover that?
5. **Sending a disputed place's first content again exits with 0,** as "1 repeated", while its rival exits with 4
   every time. A feed that retries until it gets 0 can take the dispute for settled.
6. **The largest revision can't be corrected.** Later reports exit with 0 and a line on standard error, and the
   wrong count can be called secure for good.
7. **A suspended importer holds up the others with no limit.** After 10 s they name the lock, in a message that
   also gives advice about WASI, which doesn't apply here.
8. **Readers may see a version that a power cut takes back,** as README.md warns. I couldn't try this one.

## 2027-01-09, second review, at 3283851

The code is the same as above, and this review looked where that one didn't. Four more bugs: the first stops every
import, and the other three are small. None of them changes a count.

**Tried, on the built program:** an I/O error, an interruption and a denial at each file call of every command, reads
included, and a kill at each of `init`'s and `recover`'s (some 8,800 runs); read-only slots, marks, pages and sites;
28 spellings of the site's path; invisible characters in names, and names such as `Total` and `page.json`; slow and
non-blocking pipes, a terminal, and limits on open files and file size; one site inside another, hard-linked copies,
and copies made during imports; a site shared with the build from before disputes; 800 importers at once, a file of
999,000 lines, and 20,000 revisions of one place. In a simulation that I didn't commit, I cut the power at each file
operation of two importers that dispute a place, and recovery was right each time. I couldn't try a real power cut or
a second user, so file modes stood in for one.

### Bug 3: one slot that an importer can read but not write stops all of its imports

That's what another user's slot is under the usual umask of 022, as after a `sudo totals import` that made one. Run
this as an ordinary user. As root, put `setpriv --bounding-set -dac_override,-dac_read_search` before `totals`, as I
did.

```sh
printf 'state,town,place,electorate\nOhio,Dayton,North,100\nUtah,Provo,West,150\n' | totals init site - -c Ada -c Bo
send() { printf 'state,town,place,revision,status,Ada,Bo\n%s\n' "$1" | totals import site -; echo "exit $?"; }
send Utah,Provo,West,1,final,140,10
chmod 555 site/journal/0
send Utah,Provo,West,2,final,10,140; send Ohio,Dayton,North,1,final,50,40
totals recover site; totals audit site; totals show site
```

**Right answer:** both imports use another slot and exit with 0, and Bo leads by 120. NOTES.md says that an import
goes on even when a slot "is closed to its user". It does go on after `chmod 000`, or if the read-only slot holds a
dead importer's change.

**What it did:** both exited with 3, saying `site/journal/0/changes.json: access is denied`, though the slot is empty
and every page can be written. Their reports weren't kept. `recover` and `audit` exited with 0, and `show` still said
`Ada leads by 130, with 100 outstanding. The lead is secure.`

### Bug 4: a table drops the commonest direction marks, so different names look the same

U+200E, U+200F and U+061C often come with text that's pasted from Hebrew or Arabic, or from a web page.

```sh
printf 'state,town,place,electorate\nS,T,North,100\nS,T,North\342\200\216,100\n' | totals init site - -c Ada
totals show site S/T; totals pending site
```

**Right answer:** the second place is `North�` in both. NOTES.md says that "a table shows a direction mark or a line
separator in a name as U+FFFD".

**What it did:** the table has two rows named `North`, while `pending` has `North` and `North�`. A candidate's mark
is likewise dropped from the column's heading, but shown in the line about the lead.

### Bug 5: `init` fails if the site's path ends in `/.`

```sh
mkdir site; printf 'state,town,place,electorate\nS,T,P,100\n' | totals init site/. - -c Ada
```

**Right answer:** it makes the site, as it does for `.` and `site/./`. Every other command takes `site/.`.

**What it did:** it exited with 3, which means a failed disk or a damaged site, and said `(an invalid path, such as
one with a name that's empty, . or .., or contains a slash): the path or the operation is invalid`.

### Bug 6: `show` can't find a place whose name has the private-use character U+10FE80

A real map is unlikely to have one, but NOTES.md allows it.

```sh
name=$(printf 'a\364\217\272\200')
printf 'state,town,place,electorate\nS,T,%s,100\n' "$name" | totals init site - -c Ada
totals show site "S/T/$name"
```

**Right answer:** the place's table, since `init` and `import` both take that name.

**What it did:** it exited with 1, saying that the place "isn't on the map". And `init` exits with 3 for a place that's
named U+10FEC3 U+10FEA9.

### More for the owner to decide

I saw each of these.

9. **A backup that's made during imports can be wrong for good, and still pass `audit`.** I copied a site 20 times
   with `tar --sort=name` beside one feed. In 11 copies, `recover` and `audit` exited with 0, but a change stayed
   "climbing", with no journal entry to carry it. In a copy that I made by hand in that order, the nation said "Ada
   leads by 140 … The lead is secure" even after another import, when Bo led by 120. With `cp -a`, all 20 copies
   failed `audit`, though `cp` exited with 0 for 13. README.md only says that a copy needs all of its files. Should it
   say to stop the importers first? Having `recover` carry whatever is climbing (2 above) would help too.
10. **A small import does a dead importer's work before it saves its own reports.** After an import of 50,000 places
    was killed, an import of one report took 43 s. Under `timeout 10`, three tries in a row were killed, and the report
    was never kept. NOTES.md allows both. Should an import save its reports first?
11. **A read-only mark fails an import half way.** With `nation/waiting/Ohio` read-only, as another user's mark would
    be, an import for Ohio exited with 3 after changing the state's page. `recover` finished it. Are several users
    meant to share a site? README.md doesn't say, or give the modes that they'd need.
12. **A large town's history grows with the square of its size.** One report for each of a town's 3,000 places, sent
    one at a time, took 847 MB. README.md's figure for a nation of 50,000 places is 830 MB.
13. **A name can pass for part of the table.** `show site Nation`, for a state of that name, has the nation's very
    heading, and can call that state's lead secure. A region named `Total` and a candidate named `Outstanding` are
    taken too. So are `North` and `North` with a no-break space after it, as two places.
