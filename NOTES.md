# Notes

## Open questions about the spec
- An earlier release recorded s1 under `www.news.example`. A *different* s1 is now sent under that name, from before its first list. Is the id in use? For now such a sale is the bare name's in every way, so only the bare name's ids count, and it gets 409 only if that site has another s1. The same goes if the `www.` name's s1 was sold after its first list.

## What must always hold
1. A chain passes only if every handoff was authorized at the time of sale, and a chain that fails names its first bad link.
2. Reordering or repeating lines never changes an authorization's start date, or an affiliation or its start date.
3. An unreadable line is reported by number and never treated as a new grant or affiliation.
4. The past is never rewritten: no later list, affiliation or declaration changes the verdict on a recorded sale, whatever the clock does, and nobody moves a date back.
5. No sale is counted twice, and a preview or a stake reports exactly the open volume that would fail after its change, without changing anything.
6. Only a domain's manager changes its list or declarations, and only that manager and staff see its sales.
7. A domain's submission is never delayed or refused because of another domain's submission, or a sale that doesn't name it.
8. A manager's preview of a list, over good days, is refused exactly when submitting it would be, and changes nothing.
9. An affiliation never lets through a seller whom the list leaves out, or a sale beyond its line's regions, formats or resale.
10. Being named as an affiliate gives a domain no access, and moves none of its dates.
11. For a time before its first list, a `www.` name gets exactly the answer to a check that its bare name gets.
12. No other subdomain ever sells by its parent's list.
13. With a steady clock, a check for a time up to the clock's never gets a different verdict later, unless that time is the very millisecond of a submission's `effective_at`.
14. A request with a query name that its route doesn't take changes nothing.
15. A sale that's sent again as it was is a repeat, keeps its first verdict and adds no volume.

## Other rules
- Declarations help decide a chain: a link fails unless its system declared that the account belongs to the party before it. For the first link, the publisher's owner or a sales house for the sale's region will do too.
- A garbled line ends the grant or affiliation that it used to make, and the mended line starts a new one.
- A line with changed limits is a new authorization, which starts at the instant when the old one ends.
- Each line stands alone, even after a trailing `;`, except that lines which name different owners are all unreadable. An affiliation takes no `;` at all.
- Staff appoint each domain's manager. The service fetches nothing, so they check who speaks for a domain themselves.
- A list or a set of declarations with nothing readable in it, even an empty one, gets 422 and changes nothing. It's likelier to be an error page than a wish to withdraw everything, which is what DELETE is for.
- A line with an unknown, repeated or empty limit is unreadable as a whole.
- A list is read once, when it's submitted. A line that an earlier release couldn't read, or ignored as it did `OWNERDOMAIN=` and `MANAGERDOMAIN=`, counts for nothing until it's submitted again.
- Lines for the same seller are alternatives. A narrow one doesn't restrict a wide one.
- A subdomain is a separate publisher, except that in a check or a sale, a `www.` name stands for its bare name until its first list. `SUBDOMAIN=` grants nothing, but a system may declare one account for several domains.
- For a time before a `www.` name's first list, its own manager gets 403 for a check of it, unless they may check the bare name. A list that was refused or only previewed isn't one, and nor is a DELETE.
- A `www.` name's first list may be dated at or before a sale that went to the bare name, since that sale moved only the bare name's dates. The sale stays there, and is still a repeat, though a check for its time goes by the `www.` name's list.
- A sale that an earlier release recorded under a `www.` name stays there, with its verdict. If a later release recorded it again for the bare name, both stay, and under the `www.` name it's a repeat of the first.
- A `publisher` has to be a domain as it's sent, so its `www.` counts toward the 253 bytes.
- One domain may be both the owner and a sales house, and a publisher may name itself as either. Each is an affiliation of its own, as is each country of a sales house.
- A declaration with no domain, such as a confidential one, is reported as unreadable and confirms nothing.
- A publisher's discrepancies show what's declared for any account that it lists, since sellers.json files are public.
- An authorization holds from its `since` up to, but not at, its `until`. Nothing can be backdated, so a sale from before the publisher's first list fails.
- Only a check waits for a submission that's being saved. Until its reply, histories, discrepancies and reports show the data without it.
- Times are kept in whole milliseconds, and a sale in the future gets 400.
- Releases before domains had their own dates kept one for all. The latest date in data that they saved counts as every domain's own.
- While the clock is behind, a system's manager can work out the time of the latest sale that names that system, from an `effective_at` or a refusal. They learn nothing else of it, not even whose it is.
- Submissions may share a date, and then a domain's last one holds. What only an earlier one said shows in the history with `since` equal to `until`.
- A sale's id is unique within its publisher, and a different sale under the same id gets 409. If one sale is refused, none of its batch is recorded. A sale whose chain fails is recorded, but isn't volume.
- A sale's id has 1 to 128 bytes. It gets 400 if no path could name it, because it has a control character, has just `.` or `..` as a part when it's split at `/`, `\` and `;`, or is a lone U+FFFD.
- A preview of a withdrawal that names a seller who isn't listed, or an affiliate with no standing affiliation, gets 400 `not_listed`, so that a typo doesn't look harmless. A null in an entry counts as left out.
- A withdrawal's preview has no `separates_from`, since a withdrawal never makes a name separate.
- A domain's list, declarations and sales stay when its manager is dismissed or leaves.
- An unknown query name is refused even if it has no value, and the first one is named. That comes after a 401 and a staff route's 403, but before the 403 for someone else's domain.
- Sizes: a submission or a batch may have 4 MiB, a submission 20,000 lines or entries, a batch 500 sales, a chain 20 sellers, and a sale 1 to 1,000,000,000 impressions.
- A domain may have 100,000 authorizations over its lifetime, 1,000 of them for one seller, and as many declarations. It may have 1,000 affiliations besides. Past that, a submission that adds any gets 409, but one that only withdraws still works.
- A report gets 507 if its days have more distinct offers than fit in 1 GiB, which is roughly a million. That goes even for a preview of a list that could be submitted. Ask for fewer days.
