# Reviews

## 2027-01-07, at 564d09f

**No bug found.** All of this was tried on the built server:

- 12,000 random postings, retractions, redrawings, new interests and changes of terms, against a separate model in exact fractions. They had ties, missing figures, bases of zero and figures near the limit. Statuses, `start_with` and its sentences, inboxes and corrections all agreed. Two leads whose strengths differ only past the 16th digit show the same `strength`, and rank as a tie.
- The largest table with 50 releases, the largest beats and 500 leads in one inbox. Showing an interest took 15 ms, and the largest redrawing 1.3 s. I didn't run 100 full desks.
- A stranger, a colleague and an editor on a reporter's routes; misspelled, repeated and mistyped fields; odd names; and README's examples.
- 16 saves of one interest at once, reads and changes of terms during 5,000 reissues, and 15 kills among them. No reply mixed two issues, and no accepted issue or correction was lost. Stalled and failing logins didn't hold up a reissue.
- Data reached through a link works, and a second server on the same data is refused. A log that's cut short is refused after a clean stop. After a kill, the server starts from the part that's left, and logs that it dropped a broken line.

### For the owner to decide

Each is a gap that the documents name or that looks deliberate, but could hurt a reporter. The first five use the ticket's table, with 2019 at 100 ± 5 in each area, and Ann's beat of 101 to 105.

1. **A lead can come with nowhere to start** (NOTES.md's open question). `count_rising` with `at_least` 150 gives a rise from 500 to 700, and `start_with` is `[]`, though 104 doubled, far beyond its margin. SPEC.md's rule on noise doesn't call for that, so `at_least` can be settled apart from the margin. The list is also empty for a real rise from 500 to 530 that's 6 in each area.
2. **An area's figure can be overturned with no correction,** as the ticket asks. Ann is told that 104 rose from 10% to 20%. A reissue swaps 2024's rows for 103 and 104, so 104 really fell to 8%. The beat's total is the same, so she hears nothing, though she may have named 104 in print.
3. **A repeated request gets its first reply.** Repeat `POST /interests` with the same `Idempotency-Key` after a reissue has withdrawn its lead, and the reply still has that lead. That's usual for such a key, but NOTES.md's rules make no exception for it.
4. **An editor's small slip makes a false lead.** A citywide 570, typed for 750, is accepted. Ann gets "above the citywide 11.4%" where it's 15%, and is sent to 101, which is at just the city's rate. A margin of 50, typed for 5, hides a real rise.
5. **Overlapping five-year releases are compared with no warning** in the lead, as 2023 is with 2024, unless the reporter gives `years_back`.
6. **A table of medians is added up.** Rents of 900 and 1100, and then 1200 and 1400, give "Median rent in Eastside rose from 2000 in 2019 to 2600 in 2024." Only NOTES.md warns against that, and an editor may read just README.md.
7. **An empty inbox can mean that nothing could be tested.** With `1O2` typed for `102` in a beat, or one null in a new year's release, the inbox is as empty as if nothing had changed. The reporter has to open the interest to learn why.
8. **Declaring a table under a used id retitles its leads.** "Vacant homes in Eastside rose from 200…" became "Poverty in Eastside rose from 200…", with no correction.
9. **Deleting an interest ends its corrections.** A reporter who tidies up after publishing isn't told of a reissue that undoes the story.

Two more behave as the owner has already settled. An unused invitation's code still works after its editor is removed, and an earlier year's reissue gives no new lead for that year.

## 2027-01-07, at 136ad0a

**One bug found,** looking where the review above didn't. It loses no data.

### Bug: a stranger's wrong logins hold up a reissue, and members' writes then fail

Input, on a fresh server:
1. "Vacant homes" has just area 101, with 100 ± 5 in 2019 and 200 ± 5 in 2024. Ann's beat is 101, and she has a `count_rising` lead.
2. A stranger sends `POST /login` 32 times, one after another, with the name `nobody` and a different password each time. That takes about a minute. Then they send two more at once.
3. A second later, the editor reissues 2024 with 100 ± 5. A second after that, Ann sends `POST /beats`. Both were already signed in.

Right: both are saved at once, as they are in 2 ms with no stranger. README.md has a reissue wait for earlier writes, but a wrong password for a name that isn't a member's is no write of the newsroom's. Someone with no account shouldn't be able to delay a correction, or get members' work refused.

Seen: the reissue took **58 s**, and Ann's inbox offered the wrong lead meanwhile. Her beat got **503** after 30 s. The correction came when the reissue ended.

- With just one last login, the reissue took 29 s and the beat 28 s. A retraction did the same.
- With one last login and no reissue, the beat took 2 ms, so this isn't the library holding off her address.
- One burst of 600 wrong logins under different names does it too: the reissue took 49 s, and Ann's beat and her `POST /logout` got 503. A burst of 100 different names had no effect.

### What held

All of this was tried on the built server:

- slow/full_newsroom.py, with and without `--terms`. In 8 GB, 100 full desks also came through an upgrade, a kill and a SIGTERM during a reissue, and reissues just after 20 members were removed. A restart took 8 s. A write that was queued behind its reporter's removal got 401.
- Data saved by four earlier builds (bcd51b6, 9782d68, b07770d and 1701999), after a stop and after a kill. With 200 random steps before the upgrade and 200 after, its leads and corrections matched those of today's build alone. I didn't compare issue numbers or causes.
- Paging through 1,791 corrections while dismissing them, with other changes and a kill on the way. A colleague's cursor or a correction's id gives nothing away.
- Names that differ by case or encoding, eight joins with one code, replaced and removed invitations, a new password, a removed reporter's name used again, and `REMOVE_EDITOR` with accents. I didn't try an invitation's expiry.
- A write that the disk refuses gets 507, and nothing is lost. The limits on tables, releases, members and waiting corrections hold, as do the edges of the `citywide` check.
- The working of 15,000 close verdicts on tract-sized rates. The printed difference was always on the right side of the printed margin, but see 15.

### For the owner to decide

These go on from the nine above.

10. **A mistyped year hides every real lead of its table.** 2204, typed for 2024, is accepted and becomes the newest release. Ann's 2024 lead leaves her plain inbox with no correction, and a real rise that's then posted for 2025 doesn't reach her until 2204 is retracted.
11. **A reissue that forgets `citywide` can send a false lead.** Areas at 20% and 10% are posted with the city's own 500 of 2500, so Ann's 20% is no lead. `GET` on the release has no `citywide` to send back. Posting just its `rows` again gives her "20% in 2024, above the citywide 15%", with no warning.
12. **An area that's split but keeps its code gives a false change.** 101 has 200 of 1000 in 2019. The table gains 101b, and each half has 100 of 500 in 2024. Ann is told that vacant homes "fell from 200 in 2019 to 100 in 2024", and not that the years have different areas.
13. **A server that has filled its memory won't start again with that memory.** At 512 MB it took 227 of the largest releases before a 507. After a clean stop it exited, asking for 688 MiB, so nothing could be retracted to make room. With more memory, all were there. It does restart at the half that README.md advises.
14. **`EDITOR_NAME` can use up a name without adding an editor.** Invite cy, and start with `EDITOR_NAME=cy`, which only logs a warning. Remove the invitation and start that way again, and cy still isn't added. NOTES.md says that only of a name that was once added.
15. **A near miss can look like a lead to a reporter who subtracts.** 1554 ± 7 of 4746 ± 47, and then 1573 ± 20 of 4710 ± 49, is `within_margin`. Its working has "33.4% − 32.74% = 0.654 points" and a margin of 0.654, though those sides differ by 0.66. Only a difference that's beyond its margin gets more places.
