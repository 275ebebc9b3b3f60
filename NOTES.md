# Notes

## Open questions about the spec
None.

## Rules that must always hold
1. A sample never holds the same position twice, and every position lies within the log.
2. A sample's size is the smaller of the requested size and the log's size.
3. The same seed and log size always give the same sample, on any machine and in any later release.
4. The confidence lies between zero and one, and a larger sample from the same log, at the same size, never reports a lower one.
5. A run stores one sample, even if the server crashes, and a stored sample never changes.
6. A log's keeper can't see a seed or a sample, and no reply to them depends on one or on a finding, since that would tell them where tampering is safe.
7. A log's size never goes down, and only its keeper reports it.
8. A stored sample's positions and confidence are the ones that its audit's plan gives for its log size, and that plan never changes.
9. An account has at most one working token. One that has been replaced can do nothing more, even by a request that had already begun to arrive.
10. A finding is never changed or deleted.
11. No account can clear its own `no`. A `no` only becomes a `yes` by new notes that say `cleared:` and give a reason, from an account that has never recorded `no` for that position in that run.
12. A sample is `passed` only if every one of its positions has `yes` as its latest finding.
13. A refused upload records nothing, and uploads that arrive together act as if one came first.
14. No cell of a checklist runs as a formula, and uploading a current download unchanged records nothing.
15. A log is never `passed` while any of its samples is open or failed.
16. A log's `standing` and `passed_size` come from its own samples, and never from another log's.
17. A name or a note is stored exactly as sent, apart from the marks that a download would add.
18. A sample's counts and outcome are the same whether its rows come in one upload or in many.

## Other rules
- "Caught at least a stated number" takes two numbers. `tampered` is how many entries are supposed to be bad, and `catch_at_least` is how many of those the sample has to hold, which is 1 unless it's given.
- A log's size is what its keeper last reported. The service never sees the entries.
- A log that hasn't grown gets the same sample again, and that run's confidence doesn't add to the last one's.
- "A larger sample from the same log" means at the same size. As a log grows, a later run may have a larger sample and a lower confidence.
- Staff are trusted. They see every seed and each token that they hand out, so they can act as a keeper or as any auditor. No route lists or disables accounts.
- There's no limit on what's stored.
- `/healthz` answers 200 while the database is down, so that an outage doesn't take every copy out of a load balancer at once.
- An audit's first run is at once, and the rest are whole periods after it.
- After an outage, an audit runs once and skips the other times that it missed, since the log's size at those times isn't known. A sample's `due_at` and `drawn_at` show the gap.
- A run that fails is tried again until it works, with the log's size at that time.
- A run uses the last reported size, however old. The sample's `log_reported_at` says how old. A report of the same size counts as a new one.
- An empty log gets an empty sample, with a confidence of 0.
- If `tampered` is more than the log's size, the whole log counts as tampered with.
- An audit is refused if `catch_at_least` is more than its `tampered` or its `sample_size`. `GET /confidence` answers 0 for that.
- For one seed and log size, a larger sample includes a smaller one. Two logs of the same size get the same sample from one seed.
- An audit can't be edited, restarted or deleted. If it's stopped during a draw, that sample isn't stored.
- Every auditor sees every audit and its seed, so an auditor or staff can't add a log, and an account that keeps one can't be given either role.
- An audit goes on running if its auditor's token is replaced, since it's the team's.
- A report of a smaller size gets 409. To correct one that was too large, add a new log, since a log can't be deleted.
- One keeper can't have two logs with the same name.
- In a checklist, a position of more than 11 digits has a `'` before it, so that a spreadsheet won't round it.
- A finding belongs to one run, and a position's latest finding is the one that counts. A row that repeats it, or whose `intact` is blank, records nothing.
- A sample with any latest `no` has `failed`, whatever `catch_at_least` is. An empty sample has `passed`.
- An upload's rows are numbered as a spreadsheet shows them, with the header as row 1. So an empty row counts, unless it's above the header, and a line break inside a cell doesn't.
- A row is wholly empty if none of its cells has anything in it, not even a space. Any other row needs exactly four cells of UTF-8 text with no NUL, and is checked even if its `intact` is blank.
- An upload is read as CSV whatever its Content-Type says, since some systems label a .csv file as Excel's.
- A download puts a `'` in a name or a note that looks like a formula or a number, as in `'=1+1` or `'007`, and before a formula that follows a separator inside one, as in `a;'=1`. The white space that may come before a sign is Unicode's, so it includes a no-break space.
- An upload takes out a `'`, even one that was typed, just where a download of the remaining text would put it back, and then counts the characters. The rest is kept exactly, with any spaces around it. A text's own opening `'` may be downloaded doubled, as in `''3f2a9c' was expected`, which reads back the same.
- Nothing may come before the `cleared:` that clears a `no`, not even a space. Notes are new if they differ at all from the earlier ones, even in case or spacing. A row that lacks several things is told the first of: the account, `cleared:`, a reason, new notes.
- A download shows the findings as they were when it began. If it's over 16 MiB, it has to be uploaded in parts.
- An empty `?outcome=` filters nothing.
- An unknown query name is refused even if its value is empty, and ahead of any other fault in the query. Routes other than the lists and `/confidence` ignore their query.
- Uploads have their own idempotency keys, so one that was used on another route counts as new there.
- Every reply to a keeper leaves out `standing` and `passed_size`, even for a new log. A keeper who filters by a standing gets 403, whatever their logs hold. An unknown one still gets 400, and an empty one filters nothing.
