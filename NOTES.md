# Notes

## Open questions about the spec
- **What is "caught at least a stated number of tampered entries"?** It may mean "found any, if that many were tampered with", or "found that many". An audit states both numbers, so either can be asked: `tampered` is how many entries are supposed to be bad, and `catch_at_least` is how many of those the sample has to hold. The second is 1 unless it's given.
- **How does the service learn a log's size?** The spec doesn't say. Here the log's keeper reports it, and a run uses the last report. The service never sees the entries, so a keeper who reports too little hides the log's end from the audit, and raises its confidence. One who reports too much can't take it back.
- **Should a log that hasn't grown get a new sample?** The spec says that the same seed and log size always give the same sample, so it doesn't. Such a run checks the same positions again, and its confidence doesn't add to the last one's. So a keeper who learns which entries were checked can hold the size still and safely tamper with the rest, while the confidence reads the same. Two logs of one size with one seed have the same weakness.
- **Does "a larger sample from the same log" mean at the same size?** Here it does. As a log grows, the true chance of a catch falls, so a later run may have a larger sample and a lower confidence.
- **Should staff be able to act as a keeper?** They can, since they're shown each token that they hand out, and they also see every seed. No route lists or disables accounts either, so any that a stolen staff token added have to be found in the database.
- **Should there be a limit on what's stored?** There's none. The largest sample takes 1.4 MB, so one audit that draws it every minute adds 2 GB a day, and no sample can be deleted. A keeper can add any number of logs.
- **Should `/healthz` fail while the database is down?** It answers 200, though every other route then answers 503. If it failed, an outage would take every copy out of a load balancer at once.

## Rules that must always hold
1. A sample never holds the same position twice, and every position lies within the log.
2. A sample's size is the smaller of the requested size and the log's size.
3. The same seed and log size always give the same sample, on any machine and in any later release.
4. The confidence lies between zero and one, and a larger sample from the same log, at the same size, never reports a lower one.
5. A run stores one sample, even if the server crashes, and a stored sample never changes.
6. A log's keeper can't see a seed or a sample, and no reply to them depends on one, since that would tell them where tampering is safe.
7. A log's size never goes down, and only its keeper reports it.
8. A stored sample's positions and confidence are the ones that its audit's plan gives for its log size, and that plan never changes.
9. An account has at most one working token. One that has been replaced can do nothing more, even by a request that had already begun to arrive.

## Other rules
- An audit's first run is at once, and the rest are whole periods after it.
- After an outage, an audit runs once and skips the other times that it missed, since the log's size at those times isn't known. A sample's `due_at` and `drawn_at` show the gap.
- A run that fails is tried again until it works, with the log's size at that time.
- A run uses the last reported size, however old. The sample's `log_reported_at` says how old. A report of the same size counts as a new one.
- An empty log gets an empty sample, with a confidence of 0.
- If `tampered` is more than the log's size, the whole log counts as tampered with.
- An audit is refused if `catch_at_least` is more than its `tampered` or its `sample_size`. `GET /confidence` answers 0 for that.
- For one seed and log size, a larger sample includes a smaller one. Two logs of the same size get the same sample from one seed.
- An audit can't be edited, restarted or deleted. If it's stopped during a draw, that sample isn't stored.
- Every auditor sees every audit and its seed, so an auditor or staff can't add a log, and an account that keeps one can't be given either role.
- An audit goes on running if its auditor's token is replaced, since it's the team's.
- A report of a smaller size gets 409. To correct one that was too large, add a new log, since a log can't be deleted.
- One keeper can't have two logs with the same name.
- In a checklist, a position of more than 11 digits has a `'` before it, so that a spreadsheet won't round it.
