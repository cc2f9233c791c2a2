# Notes

## Rules that must always hold
1. Every published total equals the sum of the child versions that it names, and those can be read.
2. An older revision never replaces a newer one, at a polling place or on the way up.
3. Once an importer has begun to change the site, its whole change is applied exactly once, even if
   it's killed or the power fails.
4. When an import succeeds, the nation's page has its reports or newer ones, whoever else is importing.
5. A lead is called secure only when it exceeds all outstanding votes.
6. A reader never gets half a page, and never waits for an importer.
7. A copy that has all of a site's files works just as the site does, whichever empty folders it lacks.
8. An import that reaches its end names a place as outdated just when all of its own reports for that
   place were outdated.
9. A lead is called secure only if it would be secure whichever content of each open dispute were the
   true one.
10. The same reports end in the same votes, outstanding votes and disputed places, whatever their order,
    however often they're sent, and whichever importers die and are finished by others.
11. The outstanding votes that `pending` lists add up to those of the page that it names, even while
    importers are at work.
12. A table's expected votes add up, and come from the very versions that it names, even while importers
    are at work.
13. A page's expected votes never exceed its outstanding votes, and equal them at 100% turnout.
14. An import never changes a site other than the one that its reports were checked against. Copying another
    election's files over a site is a change by hand, which is outside this rule.
15. A version that's kept is never overwritten with a different page.
16. When `recover` succeeds and no importer is at work, the nation's page has every place's latest version.

## Other rules that a user would notice
- A site holds one contest, and its map and candidates are fixed by `init`.
- A command stays with the site that its path led to when it started, even if that's moved or replaced. If
  just `nation/` is replaced, an import or `recover` finishes in the old one or exits with 3.
- A site's path may be a link, but a link inside a site isn't followed, and gives exit code 3. Even a reader
  has to be allowed to list the site's folder and `nation/`.
- A name is 1 to 255 bytes, with no slash, control character, leading dot or outer space. Names are
  compared byte for byte. A candidate can't share a name with another column of the reports. A table
  shows a direction mark or a line separator in a name as U+FFFD, one column wide, and JSON keeps it.
- `init` refuses a folder whose journal has an unfinished import, even if `nation/` has been removed.
- The nation has at most 10^15 voters, so that any JSON reader takes the counts exactly.
- A CSV has just the expected columns, in any order, and ends with a newline, so that one that was cut off
  in a number isn't taken for a lower count.
- One bad line refuses a whole file: an unknown place, more votes than voters, or a withdrawal with votes.
  A conflict doesn't, and the file's other reports are applied.
- A conflict makes its place disputed. The place keeps each different content (status and votes) of that
  revision, in order of arrival, and each new one makes one version. Sending one again makes none: the
  first counts as repeated, and any other as conflicting. Any higher revision settles the dispute, even a
  withdrawal.
- A disputed place counts the fewest votes that any content gives each candidate. If every content is
  final, its outstanding votes are the largest content's sum less those counted. Otherwise they're its
  electorate less those counted.
- A dispute climbs like a correction, so a page only knows of those in the versions that it names. A
  conflict from before disputes were kept becomes one when it's sent again, or its import is finished.
- To `audit`, it's damage if a version's count of disputes is wrong, or if a place's version does anything
  but bring one content of a higher revision, or add one new content after those that it had.
- `pending` chooses a page as `show` does, and lists every place at or below it that isn't final and
  undisputed, even with 0 outstanding. The most outstanding come first, and ties are in the order of
  `show --depth 3`. Its counts have commas, but versions and revisions don't. A damaged page on the way
  gives exit code 3 and no list.
- A revision may jump by any amount, since feeds use timestamps.
- A place that's named as outdated gets one line on standard error, with the file's highest revision for it
  and the revision that stood when that report was judged. If the file has that revision twice, the first
  counts. These lines follow any about conflicts, in the order that the places first appear in the file,
  and don't affect the exit code. Finishing an abandoned change prints none.
- A withdrawal needs a higher revision than what it withdraws, and a yet higher one reports the place again.
- Without a dispute, the outstanding votes are the whole electorate of a place that hasn't reported or has
  withdrawn its report, everyone who isn't counted yet at a place whose report is partial, and nobody at a
  place whose report is final. So a lead that was secure can open again after a correction, a withdrawal
  or a conflict.
- A lead that only equals the outstanding votes isn't secure, since it could become a tie. In a tie nobody
  leads. An unopposed candidate's lead is all of their votes.
- `show --turnout P` takes a whole number from 1 to 100, and doesn't store it. A place whose report is final
  is expected to end with that report's votes. Any other ends with P percent of its own electorate, rounded
  up, or with its report's votes if that's more. A disputed place ends with the most that any content gives
  by those rules. A place's expected votes are that figure less those counted, and a region's are the sum
  of its places'.
- A turnout has no say in whether a lead is secure (rule 5). A lead that exceeds the expected votes, but not
  the outstanding ones, "could still change", since more people may vote than the desk expects.
- With a turnout, `show` reads every page at or below the region, whatever the depth: the latest, and the
  version that's named. If one is damaged, it gives exit code 3 and no output. Other old versions are left
  to `audit`.
- Old versions are kept for ever, so that every total can be traced to the versions that it names.
- Readers don't sync, so they may see a version that isn't synced yet: for an instant, or for longer if its
  importer is killed just then. A power cut can take that version back, but never one that a parent names,
  and recovery applies its reports again. Its number may then go to a different page.
- A suspended importer isn't cut off. If it holds a lock, the others that need that region wait until it
  resumes or is killed. After 10 s they say which lock they're waiting for.
- An importer that dies before its reports are in the journal has changed nothing, and they have to be sent
  again. One that fails later, even on a full disk, is finished by the next `import` or `recover`. Until
  then, regions may be ahead of their parents, which `audit` counts as climbing.
- A file's reports needn't appear together, since another importer may carry some of them up sooner.
- An import finishes abandoned changes before its own. If it can't, even because their slot is closed to its
  user, it says so and goes on, and its exit code is only about its own reports. It passes over a slot
  that anyone has locked at that moment, so only `recover` is sure to try them all.
- An import passes over any slot that it may not write, and makes a new one if need be. If it can't write
  two new ones either, it exits with 3, and its reports have to be sent again.
- A damaged page fails just the imports that have to pass it. That includes a lost folder, and a page
  that's older than the version that the nation's page leads to, as after restoring part of a backup.
  Such a file is turned away whole, with exit code 3, and an abandoned one waits whole in the journal.
- A region's latest page is damaged if the region keeps the version after it. Whatever reads that page exits
  with 3 and names the region, even with `--version`. Importers at work, kills and power cuts never cause that.
- It's also damaged if a different page is kept under its own number. Only `audit` and whoever is about to
  replace that page look for this, so an import that meets it fails part way, and waits in the journal.
- After the journal, and after waiting for its live importers, `recover` carries every version that's still
  climbing, in one new version for each region that has news. It prints nothing about those, and a dispute
  among them isn't a conflict. An import doesn't look for them, so a `recover` that dies has to be run again.
- `recover` checks each region's latest page and the version that its parent names. It reports each damaged
  one, leaves everything below it alone, carries the rest and exits with 3.
- A dead importer's conflicts are reported by whoever finishes its change, and make `recover` exit with 4.
  After a death a conflict may be reported twice, or not at all if a higher revision has settled it.
- A power cut can bring back an entry that was finished. `audit` counts it as unfinished until the next
  `import` or `recover`, which applies nothing twice.
- If only a command's output is lost, it exits with 3 though its work is done. A closed pipe ends it by SIGPIPE.
