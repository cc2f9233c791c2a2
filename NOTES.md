# Notes

## Open questions about the spec
- **What is outstanding?** The spec doesn't define it. Here it's the whole electorate of a place that
  hasn't reported or has withdrawn its report, everyone who isn't counted yet at a place whose report
  is partial, and nobody at a place whose report is final. So a lead that was secure can open again
  after a correction or a withdrawal.
- **What if one revision arrives with two different contents?** The first one stays, and the second
  is reported as a conflict. It takes a higher revision to settle it.
- **How long are old versions kept?** For ever, so that every total can be traced to the versions
  that it names. Nothing prunes them.

## Rules that must always hold
1. Every published total equals the sum of the child versions that it names, and those can be read.
2. An older revision never replaces a newer one, at a polling place or on the way up.
3. Once an importer has begun to change the site, its whole change is applied exactly once, even if
   it's killed or the power fails.
4. When an import succeeds, the nation's page has its reports or newer ones, whoever else is importing.
5. A lead is called secure only when it exceeds all outstanding votes.
6. A reader never gets half a page, and never waits for an importer.
