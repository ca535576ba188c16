# Authorized Ad Resellers

An HTTP service for an ad exchange. It turns publishers' lists into dated authorizations and affiliations, compares them with sellers' own declarations, judges sales chains, and shows what a withdrawal would cut off.

## Running it

    stet build
    ADMIN_NAME=admin ADMIN_PASSWORD='a long password' tmp/main

It listens on 127.0.0.1:8080 and keeps its data in data/. `HOST`, `PORT` and `DATA` change those, and `HOSTS` lists the names that it answers to.

If the admin's account is deleted, restart the server with a new `ADMIN_NAME`, and an `ADMIN_PASSWORD`. The name can't be a member's, or one that `ADMIN_NAME` has had before, since each is used only once. The data stays, but any domain that the old admin managed needs a new manager.

In this tour the admin manages both domains. Usually each partner joins with an account of their own.

```sh
login=$(curl -s 127.0.0.1:8080/login --json '{"name":"admin","password":"a long password"}')
field() { echo "$login" | sed "s/.*\"$1\":\"\([^\"]*\)\".*/\1/"; }
api() { to=$1; shift; curl -s -w '\n' -H "Authorization: Bearer $(field token)" "127.0.0.1:8080$to" "$@"; }

for domain in news.example ssp.example; do
  api /domains/$domain/manager -X PUT --json "{\"member\":\"$(field id)\"}"
done

# Line 3 is reported, and grants nothing.
api /publishers/news.example/list -X PUT --data-binary 'SSP.example, 1, direct; regions=US,CA; resale=1
adx.example, 7, RESELLER; formats=video
net.example, 9, RESELLER; regoins=US'
api /systems/ssp.example/declarations -X PUT \
  --json '{"sellers":[{"seller_id":"1","seller_type":"PUBLISHER","domain":"news.example"}]}'

# adx.example has declared nothing, so it's a discrepancy, and the first bad link.
api /publishers/news.example/discrepancies
offer='"publisher":"news.example","region":"US","format":"video"'
ssp='{"system":"ssp.example","account":"1"}'
api /checks --json "{$offer,\"chain\":[$ssp,{\"system\":\"adx.example\",\"account\":\"7\"}]}"

# Withdrawing ssp.example would cut off these 5,000 impressions.
sleep 1; now=$(date -u +%Y-%m-%dT%H:%M:%SZ)
api /sales --json "{\"sales\":[{\"id\":\"s1\",$offer,\"chain\":[$ssp],\"sold_at\":\"$now\",\"impressions\":5000}]}"
api /publishers/news.example/previews/withdrawal --json '{"withdraw":[{"system":"ssp.example"}]}'
```

## Lists and declarations

A list is an ads.txt file, whose lines may end with limits:

    system, account, DIRECT or RESELLER[, certificate id][; limit][; limit]…

| Limit | Allows |
|-|-|
| `regions=US,CA` | Only these countries, by their ISO codes |
| `formats=banner,video` | Only these of `banner`, `video`, `audio` and `native` |
| `resale=1` | At most this many more sellers after this one. `no` is 0 |

**Keep a line's limits on that line.** One that wraps onto the next is reported as unreadable, and the line above is granted without it, even after a trailing `;`.

A certificate id is no part of an authorization, so adding or changing one keeps the start date. It's readable if it's either of these:

- Eight or more hexadecimal digits and dashes.
- Six or more ASCII letters, digits and dashes, with at least one digit, and without `region`, `format` or `resale` in any case.

Any other id may be a misplaced limit, so its line is reported as `bad_certificate`, and grants nothing.

Spacing, `#` comments, line endings and the variables `CONTACT=`, `SUBDOMAIN=` and `INVENTORYPARTNERDOMAIN=` don't matter, and nor does case, except in an account. Declarations are a sellers.json file, of which `seller_id`, `seller_type` and `domain` are read. Each submission replaces the domain's last one, from the `effective_at` in its reply.

## Owners and sales houses

A list may name the companies whose accounts sell the site's space:

| Line | Names |
|-|-|
| `OWNERDOMAIN=group.example` | The owner |
| `MANAGERDOMAIN=house.example` | A sales house for every country |
| `MANAGERDOMAIN=house.example,FR` | A sales house for one country |

- Any other value, even an empty one, is reported as `bad_affiliation`.
- A site has one owner. If otherwise readable lines name different ones, all of them are reported as `conflicting_owner`, and the site is left with none.
- Sales house lines are alternatives. A narrow one doesn't restrict a wide one.
- A list still needs a readable seller, or it gets 422.

Each readable line makes an *affiliation*, which has a `role` (`owner` or `sales_house`), a `domain` and a `region` (null if none). It starts, keeps its start date and ends as an authorization does. Replies list owners first, and then go by domain, region (null first) and `since`.

The reply to a list's PUT or DELETE counts authorizations in `started`, `ended` and `unchanged`, and has the same three counts under `affiliations`. A publisher may have 1,000 affiliations over its lifetime, and a list that would add more gets 409 `history_full`.

An affiliate needs no manager. Being named gives it no access, and moves none of its dates.

**A list that was submitted before these lines were read has no affiliations** until it's submitted again.

## A site's www name

In `POST /checks` and `POST /sales`, a `publisher` such as `www.news.example` stands for its bare name, `news.example`, whatever its case or trailing dot. The check or the sale is treated as if it had been sent under the bare name. So it's judged by that site's list and affiliations, and that site's manager may make the check. The sale is looked up there, shows the bare name as its `publisher`, and counts in that site's dates, previews and stakes.

- **A `www.` name is a separate publisher from its first list's `effective_at` on,** even after a DELETE. A manager or declarations alone don't make it one.
- A check or a new sale with an earlier `sold_at` is the bare name's in every way, including who may check it. A check with no `sold_at` is the `www.` name's once it has had a list.
- A sale that went to the bare name stays there. If it's sent again, it's always a repeat.
- A sale that an earlier release recorded under the `www.` name itself stays there too, and is a repeat with that verdict. Sent under the bare name, it's a sale of its own.
- What follows `www.` has to be a domain that doesn't itself begin with `www.`. So `www.example` and `www.www.news.example` stay as they are, and so does every other subdomain.
- Domains in paths, chains, lists and declarations are taken as written. So an account that's declared for `www.news.example` isn't `news.example`'s.

## Dates

A domain's own dates are those of its submissions, of either kind, and the times of the recorded sales, passed or failed, that name it as the publisher or as a system anywhere in the chain.

- A submission, including a DELETE, is dated by the machine's clock, but never before its domain's last submission, and at least 1 ms after each of those sales. No other date counts.
- "Now", for a check, a report, discrepancies and the refusal of a future sale, is the later of the clock and the publisher's own latest date.
- A submission is dated before it's saved. So a check first waits for any that's being saved for its publisher, under either name, or for a system in its chain. If that takes 30 s, it gets 504.

**A domain with a date ahead of the clock has to wait,** as after a fast clock is put right, since nobody may move a date back. While its submission would be dated over a minute ahead, its submissions and previews get 503 `clock_behind`, so it can't withdraw a seller. The message says when to try again. Other domains aren't held up.

## When a chain passes

A chain starts with the seller that got the space from the publisher. At the time of sale, for each seller:

- One line of the publisher's list has to allow its place (`DIRECT` if it's first, otherwise `RESELLER`), the region, the format and the number of sellers after it.
- Its system has to declare the account as the publisher's if it's first (`PUBLISHER` or `BOTH`), and otherwise as the previous system's (`INTERMEDIARY` or `BOTH`).

By the publisher's affiliations at that time, the first seller's account may also be declared:

- For the owner, as `PUBLISHER` or `BOTH`. It still needs a `DIRECT` line.
- For a sales house that covers the sale's region, as `INTERMEDIARY` or `BOTH`. Then, and only then, its `RESELLER` lines allow first place too, within their limits.

An affiliate's own list counts for nothing here. Discrepancies accept the same declarations for a `DIRECT` line, whatever country the sales house covers.

The first bad link is the earliest at which the chain so far fails, counting from 1. Its reason is the first that applies of `resale_not_allowed`, `not_listed`, `wrong_relationship`, `region_not_allowed`, `format_not_allowed`, `undeclared`, `wrong_holder` and `wrong_seller_type`. At link 1, `wrong_holder` means that the account is declared for none of the publisher, its owner and a sales house that covers the region.

## Routes

Send the token from `/join` or `/login` as a bearer token. An error is `{"error": code, "message": text}`.

On every route but `/healthz`, a query name that the route doesn't take gets 400 `unknown_name`, with that name in `field`. A DELETE of a list or of declarations withdraws everything, so it gets 400 if it has a body.

| Route | Who | What it does |
|-|-|-|
| `POST /join`, `POST /login` | Anyone | Takes `name` and `password`, and returns `id` and `token` |
| `POST /logout`, `DELETE /me` | Member | Ends the session, or the account |
| `PUT /members/:id/staff` | Staff | Sets `is_staff`. Only the admin can take it away |
| `GET`, `PUT`, `DELETE /domains/:domain/manager` | Staff | Shows, appoints (`member`, an id) or dismisses the manager |
| `PUT`, `DELETE /publishers/:domain/list` | Manager | Replaces the list, or withdraws all of it |
| `PUT`, `DELETE /systems/:domain/declarations` | Manager | The same for declarations |
| `GET /publishers/:domain/authorizations` ¹ | Manager, staff | Every authorization there has been, with `since` and `until` |
| `GET /systems/:domain/declarations` ¹ | Manager, staff | The same for declarations |
| `GET /publishers/:domain/affiliations` | Manager, staff | The same for `affiliations`, with `?at=` but no pages |
| `GET /publishers/:domain/discrepancies` ¹ | Manager, staff | Listed sellers whose declarations don't bear the list out |
| `POST /checks` | Manager, staff | Judges a chain, now or at `sold_at`, and records nothing |
| `POST /sales` | Staff | Judges and records a batch of `sales` |
| `GET /publishers/:domain/sales/:id` | Manager, staff | A recorded sale and its verdict |
| `POST /publishers/:domain/previews/withdrawal` ² | Manager, staff | What ending the entries of `withdraw` would cut off |
| `POST /publishers/:domain/previews/list` ² | Manager, staff | What a proposed list would start, end and cut off |
| `GET /publishers/:domain/stakes` ² | Manager, staff | What ending each of the standing `authorizations` and `affiliations` alone would cut off, with the most impressions first |
| `GET /healthz` | Anyone | Whether the server is ready |

¹ `?at=` picks a time. A page has `limit` sellers (100 by default, 200 at most), and its `next` goes in `?from=`.

² These count the recorded sales that passed from `?first_day=` through `?last_day=`, in UTC, which by default are the 30 days up to the publisher's "now". In a preview, `open` is the volume whose chains would still pass today, and `affected` is the part that would then fail. `sellers` has each seller's loss, and `largest_offers` the 100 largest of the `offer_count` combinations of chain, region and format that are cut off.

A preview's `would_start` and `would_end` are authorizations, and its `affiliations` has its own two. Its losses include the sales that would fail for a lost affiliation.

A list's preview also has `separates_from`. It's the bare name if submitting the list would make a `www.` name separate for the first time, and otherwise null. **The figures then leave out the sales that went to the bare name,** which are private to it, so the list may cut off more than they show.

An entry of `withdraw` is either a `system` with an optional `account`, which ends no affiliation, or just an `affiliate`, as in `{"affiliate":"house.example"}`, which ends all of the publisher's affiliations with that domain. One that mixes the two, or matches nothing that stands, gets 400.

A list's preview is refused wherever submitting it then would be, with the same status and body: 422 `nothing_readable`, even for an empty list, 409 `history_full`, 413 or 503 `clock_behind`. But staff may preview without being the manager.

## What's proved

The proofs are of the functions that the routes call, and stop before a reply is written as JSON. They take the library's store and sign-in on trust. They also start from an empty store, and nothing rechecks data that an earlier release saved.

**Lists**
- Lines end at LF, CR LF or CR. Every unreadable line is reported by its number, and no other is.
- A line that isn't blank, a comment or a variable is a grant exactly if all of its fields and limits are readable, as src/list_grammar.stet defines that. The grant has each limit that the line states, with just the values that it names, and no other limit. Which texts count as a domain, an account or a country is only tested.
- A line names an owner or a sales house exactly if it has one of the three forms above, and then with just its domain and country. If lines name different owners, none counts and each is reported, so no list has two.
- A list's grants and affiliations are exactly those of its readable lines, however they're ordered or repeated.

**Dates and chains**
- In a submission, whatever is repeated from the last one keeps its start date, and what's new starts at the submission's date. From then until the next one, exactly what it says holds, so a chain fails if it goes through a seller that it leaves out.
- A submission changes only its own domain's authorizations, affiliations or declarations, and only from its date on. Whatever the clock does, it changes no recorded sale's verdict.
- A submission is dated as "Dates" says, and gets `clock_behind` exactly if that date is over a minute ahead. It moves no other domain's dates, and a sale moves only those of the domains that it names. While the clock doesn't go back, a domain's own submissions never make the date of its next one later. All of this is about dates: changes are saved one at a time, so a very large one can keep the others waiting for a second or two.
- A chain passes exactly when it meets the conditions above, and otherwise the link that's named is the first bad one.
- Whatever the affiliations, a chain fails if one of its sellers has no line, or only lines whose regions, formats or resale rule the sale out.

**www names**
- A name with a single `www.` in front stands for its bare name at any time before its first list. No other name stands for another site, so any other subdomain with no list fails every chain.
- A name has had a list from the date of the first one with a grant. No later list or DELETE moves or undoes that.
- No list changes which site a name stood for before the list's date, whether a chain passed then, or which link was its first bad one.
- A new sale under a `www.` name is recorded for the bare name exactly if it was made before that first list, and is otherwise unchanged.
- If a list is submitted between a sale and its retry, the retry still gets the first verdict and adds no volume.

**Sales and reports**
- A sale with a new id is recorded with its verdict, unless it's in its publisher's future. One that's sent again gets its first verdict, and adds no volume. That goes for any sale that's recorded under the name that it's sent with, whichever release recorded it.
- A preview's `open` is exactly the publisher's recorded sales that passed on its days, and whose chains still pass. Its `affected` is those of them that would fail after the change. A stake is those that would fail without that one authorization or affiliation. This goes for both sales and impressions. Fetching the right publisher's days from the store is only tested.
- Those figures go by the site that a sale was recorded for. So the preview of a `www.` name's first list shows none of the sales that it would cut off, and they stay in the bare name's `open` and stakes.
- A list's preview has the bare name in `separates_from` exactly if it's for a `www.` name that hasn't had a list by its own "now".
- A withdrawal's preview is refused only for bad days, a clock that's behind, or a seller or an affiliate who isn't listed. A readable list's preview is refused only for bad days, or if a trial of submitting it fails. That the trial fails just when a real submission would is only tested. Either preview can also be refused for access, a malformed request, or the limits on size and time.
- Whoever is neither staff nor the publisher's manager is refused its sales, previews and stakes, in the same way whatever has been sold. The compiler rejects a route that reads sales without that check, except for `POST /sales`, which is for staff.
- Once a read of a domain's data has finished, the caller is checked again, and is only sent the data if that check passes. A read that ends in a refusal, such as a 404, is followed by the same check. That it sees a manager's dismissal during the read is only tested.

**After every change, by any route**
- Nothing that a domain has said is dated after that domain's latest date.
- Each saved verdict is still the one that the history gives: whether the chain passed, and its first bad link.
- The daily volumes add up to the sales that passed, by publisher, day and offer. That two offers don't share a hash is checked as each sale is counted.

**Checked on every change,** which is refused otherwise:
- No date moves back, and history only grows at its end.
- Only a domain's manager publishes for it, and only staff appoint managers and record sales.
- A recorded sale never changes, and nor does the note that it came under a `www.` name.
- Volume grows by just the sales that passed.

**Only tested:**
- that each route passes on the right caller, inputs and time, and replies with the result, including `effective_at`. A plain model in src/model.tests is compared with the server's verdicts and previews, and one in src/date_model.tests with its dates under a wrong clock
- that if one sale is refused, none of its batch is recorded
- that `POST /checks` uses the site that a name stands for at the check's time, and so gives a `www.` name the same reply as its bare name until its first list
- that the routes which don't read sales check their caller, and that a recorded sale can be looked up by its id
- that what a manager is shown about their own domain doesn't depend on another publisher's sales. NOTES.md has the one exception
- when a history is full, and that a list's preview and its submission get the same refusal, including the 422
- what an entry of a sellers.json file means, and that limits mean the same in any order
- the reason given for an unreadable line or a bad link, discrepancies, the pages of history, and the history and order of affiliations in a reply
- a report's default days, which authorizations and affiliations the stakes list and in what order, and a preview's fields other than `open`, `affected` and `separates_from`
- that a check takes account of a submission that's being saved
- that an unknown query name, or a body on a DELETE of a list or of declarations, is refused and changes nothing
- races, crashes and disk faults

test/largest.stet runs the largest inputs through the built server, dismisses a manager and a member of staff in the middle of a preview, sends the largest batch under a `www.` name, previews and withdraws a list that has the largest history, sells through an account with 1,000 holders for a publisher with 1,000 sales houses, and keeps checking a chain while the largest submissions are saved.
