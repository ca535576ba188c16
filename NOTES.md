# Notes

## What must always hold
1. A chain passes only if every handoff was authorized at the time of sale, and a chain that fails names its first bad link. No affiliation lets through a seller whom the list leaves out, or a sale beyond its line's regions, formats or resale.
2. Reordering or repeating lines never changes an authorization's start date, or an affiliation or its start date.
3. An unreadable line is reported by number and never treated as a new grant or affiliation.
4. The past is never rewritten. Whatever the clock does, no later submission changes the verdict on a recorded sale, and nobody moves a date back. With a steady clock, a check for a time up to the clock's never gets a different verdict later either, unless that time is the very millisecond of a submission's `effective_at`.
5. No sale is counted twice. One that's sent again as it was is a repeat, keeps its first verdict and adds no volume.
6. Only a domain's manager changes its list or declarations, and only that manager and staff see its sales. Being named as an affiliate gives a domain no access.
7. A domain's submission is never dated later, or refused, because of another domain's submission, or a sale that doesn't name it. Being named as an affiliate moves none of a domain's dates.
8. A preview or a stake reports exactly the open volume that would fail after its change, and changes nothing. A manager's preview of a list, over good days, is refused exactly when submitting it would be.
9. For a time before its first list, a `www.` name gets exactly the answer to a check that its bare name gets. No other subdomain ever sells by its parent's list.
10. A request with a query name that its route doesn't take changes nothing.

Rule 7 is about dates, not about waiting, and rules 7 and 8 need memory to spare. README.md has more under "Known limits".

## Other rules

**Lists and declarations**
- A list or a set of declarations with nothing readable in it, even an empty one, gets 422 and changes nothing. It's likelier to be an error page than a wish to withdraw everything, which is what DELETE is for.
- A line with an unknown, repeated or empty limit is unreadable as a whole, and so is an affiliation with any `;`.
- A line that's garbled, or whose limits change, ends the authorization or affiliation that it used to make. The mended or changed line starts a new one, and a change of limits leaves no gap.
- Lines for the same seller are alternatives. A narrow one doesn't restrict a wide one.
- One domain may be both the owner and a sales house, and a publisher may name itself as either. Each is an affiliation of its own, as is each country of a sales house.
- A system may declare one account for several domains. A declaration with no domain, such as a confidential one, is reported as unreadable and confirms nothing.

**Time**
- Times are kept in whole milliseconds, and a sale in the future gets 400.
- An authorization holds from its `since` up to, but not at, its `until`. Nothing can be backdated, so a sale from before the publisher's first list fails.
- Submissions may share a date, and then a domain's last one holds. What only an earlier one said shows in the history with `since` equal to `until`.
- Only a check waits for a submission that's being saved. Until its reply, histories, discrepancies and reports show the data without it.

**Sales**
- A sale's id is unique within its publisher, and a different sale under the same id gets 409 `id_in_use`. If one sale is refused, none of its batch is recorded. A sale whose chain fails is recorded, but isn't volume.
- A sale's id has 1 to 128 bytes. It gets 400 if no path could name it, because it has a control character, has just `.` or `..` as a part when it's split at `/`, `\` and `;`, or is a lone U+FFFD.

**`www.` names**
- A new sale's id has to be free only at the site that the sale goes to. So a sale from before a `www.` name's first list may have an id that the `www.` name itself has, and gets 409 only if the bare name has a different sale under it.
- A list that was refused or only previewed isn't a first list, and nor is a DELETE.
- A first list may be dated at or before a sale that went to the bare name, since that sale moved only the bare name's dates. A check for the sale's time then goes by the `www.` name's list, though the sale stays where it is.
- A `publisher` has to be a domain as it's sent, so its `www.` counts toward the 253 bytes.

**Access**
- A domain's list, declarations and sales stay when its manager is dismissed or leaves.
- A publisher's discrepancies show what's declared for any account that it lists, since sellers.json files are public.
- While the clock is behind, a system's manager can work out the time of the latest sale that names that system, from an `effective_at` or a refusal. They learn nothing else of it, not even whose it is.

**Refusals and sizes**
- An unknown query name is refused even if it has no value, and the first one is named. That comes after a 401 and a staff route's 403, but before the 403 for someone else's domain.
- An entry of `withdraw` that matches nothing is refused as `not_listed`, so that a typo doesn't look harmless. A null in an entry counts as left out.
- A submission or a batch may have 4 MiB, a submission 20,000 lines or entries, a batch 1 to 500 sales, a chain 1 to 20 sellers, and a sale 1 to 1,000,000,000 impressions.
- A domain may have 100,000 authorizations over its lifetime, 1,000 of them for one seller, and as many declarations. Past that, a submission that adds any gets 409 `history_full`, but one that only withdraws still works, as it does at the limit on affiliations.
