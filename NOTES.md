# Notes

## Rules that must always hold
1. I'm never offered a difference that's no larger than its combined margin, whatever my terms, nor one that doesn't meet them. If I give `years_back`, I'm never shown a comparison with any other year.
2. Every area in `start_with` meets rule 1 on its own figures, in the releases as they now stand. It's in my beat as it's now drawn, and goes the way that my lead does.
3. My beat's total is the exact sum of its areas, with each counted once. A missing figure is never treated as zero, so if a total needs one, there's no total and no lead.
4. Once a reissue, a retraction, a new baseline, my redrawn beat or a change to my terms is saved, no lead that it doesn't support is left standing, in any year.
5. A lead of mine is never withdrawn, nor its figures changed, without a correction that tells me. A correction keeps the terms and the years of its time.
6. A real difference that I asked to watch and that meets my terms, in a table's newest release, does reach my inbox.
7. Only an editor posts figures, and nobody else sees or changes my beats, interests or inbox, or learns of them from a count, an id, a limit or a refusal.
8. A posted year's areas never change, and its own citywide figures are never dropped, unless an editor asks for that or retracts it.
9. A year's issue number is never used twice.
10. With up to 100 members and the memory that README.md gives, a valid reissue is saved with all of its corrections, even while others write. It may get 503 for the server's own upkeep, as README.md describes, and then saves nothing.
11. Nobody's wrong passwords or codes hold up a reissue or a retraction, or get my other work refused while I'm signed in. Both are saved within two seconds, apart from the time that the newsroom's own writes take.

## Other rules
These are the ones that neither SPEC.md nor README.md gives.

### Tables and releases
- Declaring a table again changes its title everywhere, with no correction. A table can't be deleted.
- A release is refused if it lists an area twice, lists one that isn't the year's, or has an estimate over its base.
- A reissue replaces the whole release. Posting the same figures again makes no new issue, unless `use_table_areas` changes the year's areas or the year was retracted. Numbering starts again only after a retraction by an early build, which didn't record them.
- The check of a `citywide` figure adds up every row that gives that figure, even without its margin.
- Whether a release has its own citywide figures goes by its saved rows and areas, and not the reissue's. Figures are its own if its rows lack one and so have no sums. Of a `citywide` whose base is zero, only that fact is kept, so it isn't the release's own if the rows' base is zero too.

### Beats, interests and leads
- A beat shows its areas in the order of their codes as text, so "10" comes before "9", however they were sent.
- Two interests are the same if their beat, table, watch and terms are, with defaults filled in. `years_back` 1 isn't the same as none, even in a table that's posted every year.
- Only a table's newest release gives new leads, and a new or changed interest is tried on it at once. No reissue, late baseline or change of terms gives a new lead for an earlier year. Earlier years' leads stay under `?year=`, and are still corrected.
- Filling in a year between two releases makes it the later one's baseline, which revises or withdraws that one's leads, unless their interest has `years_back`.
- Redrawing a beat or changing an interest checks its leads of every year again, even withdrawn ones, and sends corrections as a reissue does. Deleting an interest or its beat deletes its leads with no correction, and no more come for them. Corrections never expire.
- A lead with no margin at all has no `strength`, and ranks first. A tie goes to the older interest, and strengths that differ only past about the 16th digit rank as a tie.
- A repeated `Idempotency-Key` gets its first reply, even with a lead that has since been withdrawn.

### Members
- An invitation's code works once, within a week. One that has expired still counts as a member until it's removed, and inviting that name again works even in a full newsroom. `MAX_MEMBERS` has to be at least 1.
- Removing a reporter signs them out at once, and their desk is deleted afterward. An editor can't remove an editor.
- `EDITOR_NAME` uses up a name even when it adds nobody, as when that name is already invited. So an editor who returns needs another name.
- `REMOVE_EDITOR` ignores case, and wins if `EDITOR_NAME` is the same. It can remove the last editor.
- A forgotten password isn't reset, since a desk's privacy comes first.
- A guesser at my address or my name can delay my login or get it refused, though my password is right. Ten wrong old passwords from one of my own sessions get my change of password 429 for a while.

### Limits
- An area's code is 1 to 64 letters, digits, dots, hyphens or underscores, and case matters. A table's id is 1 to 64 lower-case letters, digits, hyphens or underscores. A year in a path has four digits, and a title or a beat's name up to 120 characters.
- There may be 1,000 tables, each with 10,000 areas and 50 releases. A reporter may have 100 beats and 500 interests, of which 100 may be in one table. A beat may have 2,500 areas and 50 interests. An area that a beat or a table repeats counts once.
- A reporter can't redraw a beat or change an interest if the corrections that it adds would leave over 10,000 waiting.
- A refusal at one of those limits, or at the size of a value or a body, gives the number. The server library's own defenses don't: too many guesses or idempotency keys (429), an overlong path or header, and overload.
