# Notes

## Rules that must always hold
1. Every published total equals the sum of the child versions that it names. Those can always be read, since a
   version that's kept is never removed, or overwritten with a different page.
2. An older revision never replaces a newer one, at a polling place or on the way up.
3. Once an importer has begun to change the site, its whole change is applied exactly once, even if it's killed
   or the power fails.
4. When an import succeeds, the nation's page has its reports or newer ones, whoever else is importing. When
   `recover` succeeds and no importer is at work, it has every place's latest version.
5. A lead is called secure only when it exceeds all outstanding votes, and would do so whichever content of each
   open dispute were the true one.
6. The same reports end in the same votes, outstanding votes and disputed places, whatever their order, however
   often they're sent, and whichever importers die and are finished by others.
7. A reader never gets half a page, and never waits for an importer.
8. The outstanding votes that `pending` lists, and a table's expected votes, add up to their page's and come from
   the very versions that it names, even while importers are at work.
9. A page's expected votes never exceed its outstanding votes, and equal them at 100% turnout.
10. An import that reaches its end names a place as outdated just when all of its own reports for that place
    were outdated.
11. A copy that has all of a site's files works just as the site does, whichever empty folders it lacks.
12. An import never changes a site other than the one that its reports were checked against. Copying another
    election's files over a site is a change by hand, which is outside this rule.

## Other rules that a user would notice

### Starting an election
- A name is 1 to 255 bytes, with no slash, control character, leading dot or outer space. Names are compared byte
  for byte. A candidate can't share a name with another column of the reports.
- The nation has at most 10^15 voters, so that any JSON reader takes the counts exactly.
- `init` refuses a folder whose journal has an unfinished import, even if `nation/` has been removed.

### Importing
- A withdrawal needs a higher revision than what it withdraws, and a yet higher one reports the place again.
- A conflict doesn't refuse its file. The place keeps each different content in order of arrival, and each new one
  makes one version. Sending one again makes none: the first counts as repeated and exits with 0, and any other as
  conflicting. A dispute climbs like a correction, so a page only knows of those in the versions that it names.
- An outdated place's line has the file's highest revision for it, and the revision that stood when the first report
  with that was judged. These lines follow any about conflicts, in the order that the places first appear in the
  file, and don't affect the exit code. Finishing an abandoned change prints none.
- A file's reports needn't appear together, since another importer may carry some of them up sooner.
- An importer that has waited 10 s for a lock says which one it's waiting for.
- If an importer can write no slot that's free, and neither of two new ones, it exits with 3, and its reports have to
  be sent again.
- If just `nation/` is replaced, an import or `recover` finishes in the old one or exits with 3.

### Reading
- In a tie nobody leads. An unopposed candidate's lead is all of their votes.
- A table shows a direction mark or a line separator in a name as U+FFFD, one column wide, and JSON keeps it.
- `pending` chooses a page as `show` does, and lists even a place with 0 outstanding. Ties are in the order of
  `show --depth 3`. Its counts have commas, but versions and revisions don't.
- If only a command's output is lost, it exits with 3 though its work is done. A closed pipe ends it by SIGPIPE.

### Deaths and recovery
- An importer that dies before its reports are in the journal has changed nothing, and they have to be sent again.
  One that fails later, even on a full disk, is finished as a dead one is. Until then, regions may be ahead of their
  parents, which `audit` counts as climbing.
- An import that can't finish an abandoned change says so and goes on, and its exit code is only about its own
  reports. It passes over a slot that anyone has locked at that moment, so only `recover` is sure to try them all.
- A dead importer's conflicts are reported by whoever finishes its change, and make `recover` exit with 4, unless it
  exits with 3. After a death a conflict may be reported twice, or not at all if a higher revision has settled it.
- `recover` carries the versions that are still climbing last, in one new version for each region that has news. It
  prints nothing about those, and a dispute among them isn't a conflict. An import doesn't look for them, so a
  `recover` that dies has to be run again.
- A power cut never takes back a version that a parent names, and recovery applies the reports of any other again.
  It can bring back an entry that was finished, which `audit` counts as unfinished until the next `import` or
  `recover`.

### Damage
- A page is damaged if it's lost or unreadable, doesn't add up, lacks the version that its parent names, or is behind
  a version that's kept. Importers at work, kills and power cuts never cause that. It fails just the commands that
  have to pass it, even with `--version`:
  - An import is turned away whole, and an abandoned change waits whole in the journal.
  - `pending` and `show --turnout` print nothing. Like `recover`, they check each region's latest page and the
    version that's named, and leave other old versions to `audit`.
  - `recover` reports each damaged page, leaves everything below it alone and carries the rest.
- A latest page is also damaged if a different page is kept under its own number. Only `audit` and whoever is about
  to replace that page look for this, so an import that meets it fails part way, and waits in the journal.
- To `audit`, it's also damage if a version's count of disputes is wrong, or if a place's version does anything but
  bring one content of a higher revision, or add one new content after those that it had.
