# Notes

## Rules that must always hold
1. Every published total equals the sum of the child versions that it names, and those can be read.
2. An older revision never replaces a newer one, at a polling place or on the way up.
3. Once an importer has begun to change the site, its whole change is applied exactly once, even if
   it's killed or the power fails.
4. When an import succeeds, the nation's page has its reports or newer ones, whoever else is importing.
5. A lead is called secure only when it exceeds all outstanding votes.
6. A reader never gets half a page, and never waits for an importer.
7. A copy that has all of a site's files works just as the site does, whichever empty folders it lacks.
8. An import that reaches its end names a place as outdated just when all of its own reports for that
   place were outdated.

## Other rules that a user would notice
- A site holds one contest, and its map and candidates are fixed by `init`.
- A name is 1 to 255 bytes, with no slash, control character, leading dot or outer space. Names are
  compared byte for byte. A candidate can't share a name with another column of the reports. A table
  shows a direction mark or a line separator in a name as U+FFFD, and JSON keeps it.
- `init` refuses a folder whose journal has an unfinished import, even if `nation/` has been removed.
- The nation has at most 10^15 voters, so that any JSON reader takes the counts exactly.
- A CSV has just the expected columns, in any order, and ends with a newline, so that one that was cut off
  in a number isn't taken for a lower count.
- One bad line refuses a whole file: an unknown place, more votes than voters, or a withdrawal with votes.
  A conflict doesn't, and the file's other reports are applied.
- The first content of a revision stays, and a second is a conflict, which takes a higher revision to
  settle. Readers aren't told, so a lead can be called secure on a disputed report.
- A revision may jump by any amount, since feeds use timestamps.
- A place that's named as outdated gets one line on standard error, with the file's highest revision for it
  and the revision that stood when that report was judged. If the file has that revision twice, the first
  counts. These lines follow any about conflicts, in the order that the places first appear in the file,
  and don't affect the exit code. Finishing an abandoned change prints none.
- A withdrawal needs a higher revision than what it withdraws, and a yet higher one reports the place again.
- The outstanding votes are the whole electorate of a place that hasn't reported or has withdrawn its
  report, everyone who isn't counted yet at a place whose report is partial, and nobody at a place whose
  report is final. So a lead that was secure can open again after a correction or a withdrawal.
- A lead that only equals the outstanding votes isn't secure, since it could become a tie. In a tie nobody
  leads. An unopposed candidate's lead is all of their votes.
- Old versions are kept for ever, so that every total can be traced to the versions that it names.
- Readers don't sync, so they may see a version that isn't synced yet: for an instant, or for longer if its
  importer is killed just then. A power cut can take that version back, but never one that a parent names,
  and recovery applies its reports again. Its number may then go to a different page.
- A suspended importer isn't cut off. If it holds a lock, the others that need that region wait until it
  resumes or is killed. After 10 s they say which lock they're waiting for.
- An importer that dies before its reports are in the journal has changed nothing, and they have to be sent
  again. One that fails later, even on a full disk, is finished by the next `import` or `recover`. Until
  then, regions may be ahead of their parents, which `audit` counts as climbing.
- A file's reports needn't appear together, since another importer may carry some of them up sooner.
- An import finishes abandoned changes before its own. If it can't, even because their slot is closed to its
  user, it says so and goes on, and its exit code is only about its own reports. It passes over a slot
  that anyone has locked at that moment, so only `recover` is sure to try them all.
- A damaged page fails just the imports that have to pass it. That includes a lost folder, and a page
  that's older than the version that the nation's page leads to, as after restoring part of a backup.
  Such a file is turned away whole, with exit code 3, and an abandoned one waits whole in the journal.
- A dead importer's conflicts are reported by whoever finishes its change, and make `recover` exit with 4.
  After a death a conflict may be reported twice, or not at all if a higher revision has settled it.
- A power cut can bring back an entry that was finished. `audit` counts it as unfinished until the next
  `import` or `recover`, which applies nothing twice.
- If only a command's output is lost, it exits with 3 though its work is done. A closed pipe ends it by SIGPIPE.
