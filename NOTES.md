# Notes

## Open questions
- **Should old corrections expire?** They stay until they're dismissed, so the ceiling on members doesn't put one on memory. Each reissue to 100 full desks can add 60 MB, and README.md's figure for rule 10 has to grow with that.
- **Is it enough that rule 10 allows for members' writes?** They wait for a reissue, but the server library's own upkeep can't be made to. If that writes during a reissue of over 10 s, which takes full desks and a slow machine, the reissue gets 503 and has to be posted again. Ruling that out would mean working out every lead before the change, and checking in it that none is stale.
- **Should an editor's unused invitations end when they're removed?** They stay, since reporters may be about to use them. But the editor who left saw those codes, and could join as such a reporter within the week. `GET /members` shows who hasn't joined, and inviting them again replaces the code.

## Rules that must always hold
1. I'm never offered a difference that's no larger than its combined margin.
2. My beat's total is the exact sum of its areas, with each counted once.
3. A missing figure is never treated as zero. If a total needs one, there's no total and no lead.
4. Once a reissue, a retraction or my redrawn beat is saved, no lead that it doesn't support is left standing.
5. A lead of mine is never withdrawn, nor its figures changed, without a correction that tells me.
6. A real difference that I asked to watch, in a table's newest release, does reach my inbox.
7. Only an editor posts figures, and nobody else sees or changes my beats, interests or inbox, or learns of them from a count, an id or a refusal.
8. A posted year's areas never change unless an editor asks for that, or retracts it.
9. A year's issue number is never used twice.
10. With up to 100 members and the memory that README.md gives, a valid reissue is saved with all of its corrections, even while others write.

## Other rules
- A rate's margin is by the Census Bureau's formula for a ratio, and not its narrower one for a proportion. The two sides of a comparison count as independent. All margins are taken to be at one confidence level, and none is converted.
- Which years are comparable is the editor's call. Any two in a table may be compared, even five-year releases that overlap.
- Estimates are counts from 0 to 100 billion. Medians and other figures that can't be added don't belong in a table. The Bureau's negative codes are refused, so post null for a missing figure, and 0 for a controlled estimate's margin.
- An estimate without its margin is missing. So is an area that a release leaves out, or that a beat names and the table doesn't have.
- A release is refused if it lists an area twice, lists one that isn't the year's, or has an estimate over its base. A beat's or a table's repeated area just counts once, in its totals and toward its limit.
- The check of a `citywide` figure adds up every row that gives that figure, even without its margin. It applies to each posting, so figures that needed `confirmed` need it when they're posted again.
- An area's code is 1 to 64 letters, digits, dots, hyphens or underscores, and case matters. A table's id is 1 to 64 lower-case letters, digits, hyphens or underscores. A year has four digits, and a title or a beat's name up to 120 characters.
- A reissue replaces the whole release. Posting the same figures again makes no new issue, unless `use_table_areas` changes the year's areas. Issue numbers go on after a retraction, even for the same figures, unless it was made by a build that didn't record them.
- Declaring a table again changes its title everywhere, with no correction. Its new areas apply only to a year's first posting, or its first after a retraction. A table can't be deleted.
- Only a table's newest release gives new leads, so an earlier year's reissue gives none for that year. A new interest is tried on the newest at once. Earlier years' leads leave the plain inbox, but stay under `?year=` and are still corrected.
- Filling in a year between two releases makes it the later one's baseline, which revises or withdraws that one's leads.
- A lead with no margin at all has no `strength`, and ranks first. A tie goes to the older interest.
- Redrawing a beat checks its leads again, and sends corrections as a reissue does. Deleting an interest or its beat deletes its leads with no correction, and no more come for them. Corrections stay until they're dismissed.
- The same interest can't be saved twice.
- An invitation's code works once, within a week. One that has expired still counts as a member until it's removed, and inviting that name again works even in a full newsroom. `MAX_MEMBERS` has to be at least 1. Removing a reporter signs them out at once, and then deletes their beats, interests and inbox. An editor can keep beats too, and can't remove an editor. A forgotten password isn't reset, since a desk's privacy comes first.
- `REMOVE_EDITOR` ignores case, and wins if `EDITOR_NAME` is the same. It can remove the last editor. A name that `EDITOR_NAME` has once added is never added again, so an editor who returns needs another.
- Limits: 1,000 tables, each with 10,000 areas and 50 releases. A reporter has 100 beats and 500 interests, of which 100 may be in one table, and a beat 2,500 areas and 50 interests. A reporter can't redraw a beat if the corrections that it adds would leave over 10,000 waiting. No limit counts a colleague's rows.
- A refusal at one of those limits, or at the size of a value or a body, gives the number. The server library's own defenses don't: too many guesses or idempotency keys (429), an overlong path or header, and overload.
