# Notes

## Rules that must always hold
1. I'm never offered a difference that's no larger than its combined margin, whatever my terms, nor one that doesn't meet them. That goes for an area in `start_with` too, on its own figures.
2. My beat's total is the exact sum of its areas, with each counted once.
3. A missing figure is never treated as zero. If a total needs one, there's no total and no lead.
4. Once a reissue, a retraction, a new baseline, my redrawn beat or a change to my terms is saved, no lead that it doesn't support is left standing, in any year.
5. A lead of mine is never withdrawn, nor its figures changed, without a correction that tells me.
6. A real difference that I asked to watch and that meets my terms, in a table's newest release, does reach my inbox.
7. Only an editor posts figures, and nobody else sees or changes my beats, interests or inbox, or learns of them from a count, an id or a refusal.
8. A posted year's areas never change unless an editor asks for that, or retracts it.
9. A year's issue number is never used twice.
10. With up to 100 members and the memory that README.md gives, a valid reissue is saved with all of its corrections, even while others write. It may get 503 for the server's own upkeep, as README.md describes, and then saves nothing.
11. If I give `years_back`, I'm never shown a comparison with any other year. A correction keeps the terms and the years of its time.
12. Every area that I'm pointed to is in my beat as it's now drawn, goes the way that my lead does, and has the figures of the releases as they now stand.
13. Nobody's wrong passwords or codes hold up a reissue or a retraction, or get my other work refused while I'm signed in. Both are saved within two seconds, apart from the time that the newsroom's own writes take.
14. A year's own citywide figures are never dropped unless an editor asks for that, or retracts it.

## Other rules
- A rate's margin is by the Census Bureau's formula for a ratio, and not its narrower one for a proportion. The two sides of a comparison count as independent. Posted margins are taken to be the Bureau's, at 90%.
- Any two years in a table may be compared, even five-year releases that overlap. It's up to a reporter to avoid that, with `years_back`.
- Estimates are counts from 0 to 100 billion. The Bureau's negative codes are refused, so post null for a missing figure, and 0 for a controlled estimate's margin.
- An estimate without its margin is missing. So is an area that a release leaves out, or that a beat names and the table doesn't have.
- A release is refused if it lists an area twice, lists one that isn't the year's, or has an estimate over its base. A beat's or a table's repeated area just counts once, in its totals and toward its limit.
- The check of a `citywide` figure adds up every row that gives that figure, even without its margin. A shown `citywide` has just its four figures, so one that needed `confirmed` needs it again.
- Whether a release has its own citywide figures goes by its saved rows and areas, and not the reissue's. Figures are its own if its rows lack one and so have no sums. Of a `citywide` whose base is zero, only that fact is kept, so it isn't the release's own if the rows' base is zero too.
- An area's code is 1 to 64 letters, digits, dots, hyphens or underscores, and case matters. A table's id is 1 to 64 lower-case letters, digits, hyphens or underscores. A year in a path has four digits, and a title or a beat's name up to 120 characters.
- A reissue replaces the whole release. Posting the same figures again makes no new issue, unless `use_table_areas` changes the year's areas. Issue numbers go on after a retraction, even for the same figures, unless it was made by a build that didn't record them.
- Declaring a table again changes its title everywhere, with no correction. Its new areas apply only to a year's first posting, or its first after a retraction. A table can't be deleted.
- Only a table's newest release gives new leads, so an earlier year's reissue gives none for that year, and nor does a late baseline or a change of terms. A new or changed interest is tried on the newest at once. Earlier years' leads leave the plain inbox, but stay under `?year=` and are still corrected.
- Filling in a year between two releases makes it the later one's baseline, which revises or withdraws that one's leads, unless their interest has `years_back`.
- A lead with no margin at all has no `strength`, and ranks first. A tie goes to the older interest, and strengths that differ only past about the 16th digit are a tie.
- A beat shows its areas in the order of their codes as text, so "10" comes before "9", however they were sent. That order settles a tie in `start_with`.
- Redrawing a beat or changing an interest checks its leads of every year again, even withdrawn ones, and sends corrections as a reissue does. Deleting an interest or its beat deletes its leads with no correction, and no more come for them. Corrections never expire, and stay until they're dismissed.
- Two interests are the same if their beat, table, watch and terms are, with defaults filled in, and neither saving nor changing one may make a duplicate. `years_back` 1 isn't the same as none, even in a table that's posted every year.
- A repeated `Idempotency-Key` gets its first reply, even with a lead that has since been withdrawn.
- An invitation's code works once, within a week. One that has expired still counts as a member until it's removed, and inviting that name again works even in a full newsroom. `MAX_MEMBERS` has to be at least 1. Removing a reporter signs them out at once, and then deletes their beats, interests and inbox. An editor can keep beats too, and can't remove an editor. A forgotten password isn't reset, since a desk's privacy comes first.
- The limits on guessing apply to a right password too. So a guesser at my address or my name can delay my login or get it refused, and ten wrong old passwords from one of my own sessions get my change of password 429 for a while.
- `REMOVE_EDITOR` ignores case, and wins if `EDITOR_NAME` is the same. It can remove the last editor. `EDITOR_NAME` uses up a name even when it adds nobody, as when that name is already invited, so an editor who returns needs another. A removed editor's unused invitations stay.
- Limits: 1,000 tables, each with 10,000 areas and 50 releases. A reporter has 100 beats and 500 interests, of which 100 may be in one table, and a beat 2,500 areas and 50 interests. A reporter can't redraw a beat or change an interest if the corrections that it adds would leave over 10,000 waiting. No limit counts a colleague's rows.
- A refusal at one of those limits, or at the size of a value or a body, gives the number. The server library's own defenses don't: too many guesses or idempotency keys (429), an overlong path or header, and overload.
