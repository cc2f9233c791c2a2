# Reviews

## 2027-01-09, at 69ceb80

Two bugs, and both need the site to be changed by hand. On a site that only `totals` touched, I found no wrong
answer.

**Tried, on the built program:** 40 random elections against a separate model, with 16 importers each, signals,
disputes and a reader that used `--turnout` throughout; a kill and a full disk at each of an import's writes, syncs,
renames, locks and removals; some 30 odd CSV files and 60 odd names; bad turnouts; pages and journal entries cut
short or put back; links, pipes, closed and full outputs, and the program piped into itself; a site replaced
while in use; 50,000 places in one town with 10^15 voters, 3,000 candidates, and 1,500 contents of one revision.
I couldn't cut the power, or try a second user.

### Bug 1: replace a site during an import, and one candidate's votes go to another

Say that a rehearsal's site is replaced by the real one, which lists the candidates in another order.

```sh
{ echo state,town,place,electorate; seq -f 'S,T,P%g,100' 2000; } > map.csv
{ echo state,town,place,revision,status,Ada,Bo; seq -f 'S,T,P%g,1,final,90,10' 2000; } > r.csv
totals init first map.csv -c Ada -c Bo; totals init second map.csv -c Bo -c Ada
ln -s first site; totals import site r.csv &
sleep 0.3; ln -sfn second site; wait $!; echo "exit $?"; totals show site
```

**Right answer:** the import finishes in the site where it began, or fails. Every line gives Ada 90 and Bo 10, so
no page may show Bo ahead. An import that succeeds has all of its reports in the nation's page (NOTES.md, rule 4).

**What it did,** in ten runs of ten: it printed `2000 applied` and exited with 0. `show` then ended like this:

```
Bo leads by 153,600, with 8,000 outstanding. The lead is secure.
```

The reports from before the switch were in neither nation's page. In seven runs `audit site` passed, with 0 climbing
and 0 unfinished imports. In the other three it exited with 3, for a place's missing `version-0.json`.

It also happens with `mv site old; mv new site`, and when the new site's candidates are Cy and Di: Cy gets Ada's
votes. There I also saw a place left with a page of the old election, so that `show --turnout`, `pending` and an
import for that place all exited with 3.

### Bug 2: put back an older page of the nation, and corrections stay lost and old versions are overwritten

Say that the nation's `page.json` is restored from a backup, or from an earlier version.

```sh
printf 'state,town,place,electorate\nOhio,Dayton,North,100\nUtah,Provo,West,150\n' | totals init site - -c Ada -c Bo
send() { printf 'state,town,place,revision,status,Ada,Bo\n%s\n' "$1" | totals import site -; }
send Utah,Provo,West,1,final,140,10; send Utah,Provo,West,2,final,10,140; send Utah,Provo,West,3,final,10,139
cp site/nation/version-1.json site/nation/page.json
totals audit site; totals recover site
send Ohio,Dayton,North,1,partial,50,40; send Ohio,Dayton,North,2,final,50,41
totals show site; totals pending site; totals show site --version 2
```

**Right answer:** `audit` and the imports call it damage, with exit code 3, as they do for any other page that has
gone back (NOTES.md, "as after restoring part of a backup"). Or else the nation catches up, and Bo leads by 120.
Either way, version 2 of the nation stays as it was published, since "old versions are kept for ever".

**What it did:** every command exited with 0. `audit` said that all versions add up, "with 1 climbing and 0
unfinished imports", and `recover` did nothing. `pending` said `2 of 2 final`, and `show` ended with:

```
Ada leads by 139, with 0 outstanding. The lead is secure.
```

Version 2 had Ada 10 and Bo 140. It now has Ada 190 and Bo 50, and the original is gone. The totals came right
once Utah's report was sent again, but nothing says that it has to be.

### For the owner to decide

I saw each of these, unless it says otherwise. They look deliberate, but could hurt a user.

1. **A dead importer's correction doesn't stop a lead being called secure.** With the importer killed just after
   the place's page, that page showed Bo ahead while the nation's said "Ada leads by 130 … The lead is secure". That
   lasts until the next `import` or `recover`. Should `show` mention an unfinished import?
2. **A damaged journal entry has no safe way out.** Every `recover` exits with 3. If the entry is deleted, `recover`
   and `audit` exit with 0, but the half-carried correction stays out of the nation's page, as "1 climbing". Should
   `recover` carry whatever is climbing?
3. **A region's own page isn't checked against its parent.** With Utah's page put back from version 3 to 1,
   `show site --turnout 60` exits with 3. But `show site Utah --turnout 60` and `pending site Utah` exit with 0, and
   the first calls the old lead secure. Does the ticket's "a damaged page at or below the region" cover that?
4. **`--turnout` passes a damaged old version that the table doesn't name.** The figures are right, and `audit`
   finds it. Does the same sentence of the ticket cover that?
5. **Sending a disputed place's first content again exits with 0,** as "1 repeated", while its rival exits with 4
   every time. A feed that retries until it gets 0 can take the dispute for settled.
6. **The largest revision can't be corrected.** Later reports exit with 0 and a line on standard error, and the
   wrong count can be called secure for good.
7. **A suspended importer holds up the others with no limit.** After 10 s they name the lock, in a message that
   also gives advice about WASI, which doesn't apply here.
8. **Readers may see a version that a power cut takes back,** as README.md warns. I couldn't try this one.
