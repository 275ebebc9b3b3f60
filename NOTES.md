# Notes

## Open questions about the spec
None.

## Rules that must always hold
1. A sample never holds the same position twice, and every position lies within the log. Its size is the smaller of the requested size and the log's size.
2. The same seed and log size always give the same sample, on any machine and in any later release.
3. The confidence lies between zero and one, and a larger sample from the same log, at the same size, never reports a lower one.
4. A run stores one sample, even if the server crashes. Its positions and confidence are the ones that its audit's plan gives for its log size, and neither the sample nor the plan ever changes.
5. A log's keeper can't see a seed or a sample, and no reply to them depends on one or on a finding, since that would tell them where tampering is safe.
6. A log's size never goes down, and only its keeper reports it.
7. An account has at most one working token. One that has been replaced is refused, even in a request that had already begun to arrive. Only a download that's already being sent can go on, for up to 30 seconds.
8. A finding is never changed or deleted.
9. No account can clear its own `no`. A `no` only becomes a `yes` by new notes that say `cleared:` and give a reason, from an account that has never recorded `no` for that position in that run.
10. A sample's counts and outcome are the same whether its rows come in one upload or in many. It's `passed` only if every one of its positions has `yes` as its latest finding.
11. A refused upload records nothing, and uploads that arrive together act as if one came first.
12. A name or a note is stored exactly as sent, apart from the marks that a download would add. No cell of a download runs as a formula, and uploading a current one unchanged records nothing.
13. A log's `standing` and `passed_size` come from its own samples, and never from another log's. It's never `passed` while any of them is open or failed.

## Other rules
### Logs and audits
- An account's name and a log's have 1 to 100 characters. One keeper can't have two logs with the same name.
- A report of a smaller size gets 409. To correct one that was too large, add a new log.
- The auditors are one team. Each sees every audit and its seed, and an audit goes on running if its auditor's token is replaced.
- An audit is refused if `catch_at_least` is more than its `tampered` or its `sample_size`. `GET /confidence` answers 0 for that.

### Runs
- An audit's first run is at once, and the rest are whole periods after it.
- After an outage, an audit runs once and skips the other times that it missed, since the log's size at those times isn't known. A sample's `due_at` and `drawn_at` show the gap.
- A run that fails is tried again until it works, with the log's size at that time. If its audit is stopped during the draw, its sample isn't stored.
- A run uses the last reported size, however old. The sample's `log_reported_at` says how old. A report of the same size counts as a new one.
- For one seed and log size, a larger sample includes a smaller one.
- A run's confidence doesn't add to the last one's. If `tampered` is more than the log's size, the whole log counts as tampered with, and an empty log's confidence is 0.

### Checklists
- A download shows the findings as they were when it began. If it's over 16 MiB, it has to be uploaded in parts.
- A download also puts a `'` before a position of more than 11 digits, and before a formula that follows a separator inside a cell, as in `a;'=1`. A text's own opening `'` may be doubled, as in `''3f2a9c' was expected`, which reads back the same. The white space that may come before a sign is Unicode's, so it includes a no-break space.
- An upload takes out a `'` that a download would put back even if it was typed, and then counts the characters. Spaces around a name or a note are kept.
- An upload is read as CSV whatever its Content-Type says, since some systems label a .csv file as Excel's.
- An upload's rows are numbered as a spreadsheet shows them. So an empty row counts, unless it's above the header, and a line break inside a cell doesn't.
- A row is wholly empty if none of its cells has anything in it, not even a space. Any other row needs exactly four cells with no NUL, and is checked even if its `intact` is blank.
- A finding belongs to one run, even if another has the same positions.
- Nothing may come before the `cleared:` that clears a `no`, not even a space. Notes are new if they differ at all from the earlier ones, even in case or spacing. A row that lacks several things is told the first of: the account, `cleared:`, a reason, new notes.
- Uploads have their own idempotency keys, so one that was used on another route counts as new there.

### Queries
- An unknown query name is refused even if its value is empty, and ahead of any other fault in the query. Routes other than the lists and `/confidence` ignore their query.
- An empty `?outcome=` filters nothing. A keeper's `?standing=` only gets 403 if it names a standing.
