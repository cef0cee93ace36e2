# Reviews

## 2027-01-07, at 564d09f

**No bug found.** All of this was tried on the built server:

- 12,000 random postings, retractions, redrawings, new interests and changes of terms, against a separate model in exact fractions. They had ties, missing figures, bases of zero and figures near the limit. Statuses, `start_with` and its sentences, inboxes and corrections all agreed. Two leads whose strengths differ only past the 16th digit show the same `strength`, and rank as a tie.
- The largest table with 50 releases, the largest beats and 500 leads in one inbox. Showing an interest took 15 ms, and the largest redrawing 1.3 s. I didn't run 100 full desks.
- A stranger, a colleague and an editor on a reporter's routes; misspelled, repeated and mistyped fields; odd names; and README's examples.
- 16 saves of one interest at once, reads and changes of terms during 5,000 reissues, and 15 kills among them. No reply mixed two issues, and no accepted issue or correction was lost. Stalled and failing logins didn't hold up a reissue.
- Data reached through a link works, and a second server on the same data is refused. A log that's cut short is refused after a clean stop. After a kill, the server starts from the part that's left, and logs that it dropped a broken line.

### For the owner to decide

Each is a gap that the documents name or that looks deliberate, but could hurt a reporter. The first five use the ticket's table, with 2019 at 100 ± 5 in each area, and Ann's beat of 101 to 105.

1. **A lead can come with nowhere to start** (NOTES.md's open question). `count_rising` with `at_least` 150 gives a rise from 500 to 700, and `start_with` is `[]`, though 104 doubled, far beyond its margin. SPEC.md's rule on noise doesn't call for that, so `at_least` can be settled apart from the margin. The list is also empty for a real rise from 500 to 530 that's 6 in each area.
2. **An area's figure can be overturned with no correction,** as the ticket asks. Ann is told that 104 rose from 10% to 20%. A reissue swaps 2024's rows for 103 and 104, so 104 really fell to 8%. The beat's total is the same, so she hears nothing, though she may have named 104 in print.
3. **A repeated request gets its first reply.** Repeat `POST /interests` with the same `Idempotency-Key` after a reissue has withdrawn its lead, and the reply still has that lead. That's usual for such a key, but NOTES.md's rules make no exception for it.
4. **An editor's small slip makes a false lead.** A citywide 570, typed for 750, is accepted. Ann gets "above the citywide 11.4%" where it's 15%, and is sent to 101, which is at just the city's rate. A margin of 50, typed for 5, hides a real rise.
5. **Overlapping five-year releases are compared with no warning** in the lead, as 2023 is with 2024, unless the reporter gives `years_back`.
6. **A table of medians is added up.** Rents of 900 and 1100, and then 1200 and 1400, give "Median rent in Eastside rose from 2000 in 2019 to 2600 in 2024." Only NOTES.md warns against that, and an editor may read just README.md.
7. **An empty inbox can mean that nothing could be tested.** With `1O2` typed for `102` in a beat, or one null in a new year's release, the inbox is as empty as if nothing had changed. The reporter has to open the interest to learn why.
8. **Declaring a table under a used id retitles its leads.** "Vacant homes in Eastside rose from 200…" became "Poverty in Eastside rose from 200…", with no correction.
9. **Deleting an interest ends its corrections.** A reporter who tidies up after publishing isn't told of a reissue that undoes the story.

Two more behave as the owner has already settled. An unused invitation's code still works after its editor is removed, and an earlier year's reissue gives no new lead for that year.
