# Notes

## Open questions about the spec
- **What is outstanding?** The spec doesn't define it. Here it's the whole electorate of a place that
  hasn't reported or has withdrawn its report, everyone who isn't counted yet at a place whose report
  is partial, and nobody at a place whose report is final. So a lead that was secure can open again
  after a correction or a withdrawal.
- **What if one revision arrives with two different contents?** The first one stays, and the second
  is reported as a conflict. It takes a higher revision to settle it.
- **How long are old versions kept?** For ever, so that every total can be traced to the versions
  that it names. Nothing prunes them.

## Rules that must always hold
1. Every published total equals the sum of the child versions that it names, and those can be read.
2. An older revision never replaces a newer one, at a polling place or on the way up.
3. Once an importer has begun to change the site, its whole change is applied exactly once, even if
   it's killed or the power fails.
4. When an import succeeds, the nation's page has its reports or newer ones, whoever else is importing.
5. A lead is called secure only when it exceeds all outstanding votes.
6. A reader never gets half a page, and never waits for an importer.

## Other rules that a user would notice
- A site holds one contest, and its map and candidates are fixed by `init`.
- A name is 1 to 255 bytes, with no slash, control character, leading dot or outer space. Names are
  compared byte for byte. A candidate can't share a name with another column of the reports.
- The nation has at most 10^15 voters, so that any JSON reader takes the counts exactly.
- A CSV has just the expected columns, in any order, and ends with a newline, so that one that was cut off
  in a number isn't taken for a lower count.
- One bad line refuses a whole file: an unknown place, more votes than voters, or a withdrawal with votes.
  A conflict doesn't, and the file's other reports are applied.
- A withdrawal needs a higher revision than what it withdraws, and a yet higher one reports the place again.
- A lead that only equals the outstanding votes isn't secure, since it could become a tie. In a tie nobody
  leads. An unopposed candidate's lead is all of their votes.
- An importer that dies before its reports are in the journal has changed nothing, and they have to be sent
  again. One that fails later, even on a full disk, is finished by the next `import` or `recover`. Until
  then, regions may be ahead of their parents, which `audit` counts as climbing.
- A file's reports needn't appear together, since another importer may carry some of them up sooner.
- An import finishes abandoned changes before its own. If it can't, even because their slot is closed to its
  user, it says so and goes on, and its exit code is only about its own reports.
- A dead importer's conflicts are reported by whoever finishes its change, and make `recover` exit with 4.
  After a death a conflict may be reported twice.
- An importer that's suspended while it holds a lock holds up other importers until it resumes or is killed.
- A reader may see a version in the instant before it's synced. A power cut can take that version back,
  but never one that a parent names, and recovery applies its reports again.
