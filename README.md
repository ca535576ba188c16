# Authorized Ad Resellers

This is an HTTP service for the operations staff of an ad exchange. It tells them whether everyone who passed a website's advertising space along was allowed to sell it, and how many sales would be cut off if the website withdrew a seller.

## How it works

- A **publisher** is a website, such as news.example. A **seller** is an account at an advertising **system**, such as account 1 at ssp.example.
- A publisher submits a **list** of its sellers. Each seller's line becomes an **authorization**, which is that seller's permission to sell, with the dates when it started and ended.
- A list may also name the site's owner and its sales houses, whose accounts may then sell its space. Each such line becomes an **affiliation**, which is dated in the same way.
- A system submits **declarations**, which say whom each of its accounts sells for. That party is the account's **holder**. A **discrepancy** is a listed seller whose declarations don't bear the list out.
- A **chain** is the sellers through whom some space passed, in order, and each of them is a **link**. It passes if each was authorized and declared at the time of sale. A **check** only judges a chain, and a **sale** is also recorded with its verdict.
- A **preview** shows which recorded sales a proposed change would cut off, and the **stakes** show that for each authorization and affiliation.

Anyone can join as a **member**. A domain's **manager** is the one member who may submit its list and declarations. **Staff** appoint the managers, record sales, and may see every domain's data. The service fetches nothing, so staff have to check who speaks for a domain themselves. The **admin** is the first member of staff.

## A first run

Build the server and start it:

    stet build
    ADMIN_NAME=admin ADMIN_PASSWORD='a long password' tmp/main

Then run the steps below in a second shell, with curl 7.82 or later. Each `#` line shows the reply to the command above it, with `…` for the times and the parts that are left out.

Log in, and make the admin the manager of both domains. Usually each partner joins with an account of their own.

```sh
login=$(curl -s 127.0.0.1:8080/login --json '{"name":"admin","password":"a long password"}')
field() { echo "$login" | sed "s/.*\"$1\":\"\([^\"]*\)\".*/\1/"; }
api() { to=$1; shift; curl -s -w '\n' -H "Authorization: Bearer $(field token)" "127.0.0.1:8080$to" "$@"; }

for domain in news.example ssp.example; do
  api /domains/$domain/manager -X PUT --json "{\"member\":\"$(field id)\"}"
done
```

Submit the publisher's list and the system's declarations. The list's third line has a typo, so it's reported and grants nothing.

```sh
api /publishers/news.example/list -X PUT --data-binary 'SSP.example, 1, direct; regions=US,CA; resale=1
adx.example, 7, RESELLER; formats=video
net.example, 9, RESELLER; regoins=US'
# {"effective_at":"…","started":2,"ended":0,"unchanged":0,"unreadable":[{"line":3,"reason":"unknown_limit"}],…}

api /systems/ssp.example/declarations -X PUT \
  --json '{"sellers":[{"seller_id":"1","seller_type":"PUBLISHER","domain":"news.example"}]}'
# {"effective_at":"…","started":1,"ended":0,"unchanged":0,"unreadable":[]}
```

Check two chains. ssp.example may sell the space, but adx.example has declared nothing, so it's the first bad link and a discrepancy.

```sh
offer='"publisher":"news.example","region":"US","format":"video"'
ssp='{"system":"ssp.example","account":"1"}'
adx='{"system":"adx.example","account":"7"}'

api /checks --json "{$offer,\"chain\":[$ssp]}"
# {"passed":true,"first_bad_link":null}

api /checks --json "{$offer,\"chain\":[$ssp,$adx]}"
# {"passed":false,"first_bad_link":{"link":2,"seller":{"system":"adx.example","account":"7"},"reason":"undeclared"}}

api /publishers/news.example/discrepancies
# {"sellers":[{"seller":{"system":"adx.example","account":"7"},"discrepancies":[{"relationship":"reseller","reason":"undeclared","declared":[]}]}],"next":null}
```

Record a sale, and see that withdrawing ssp.example would cut off its 5,000 impressions.

```sh
sleep 1; now=$(date -u +%Y-%m-%dT%H:%M:%SZ)
api /sales --json "{\"sales\":[{\"id\":\"s1\",$offer,\"chain\":[$ssp],\"sold_at\":\"$now\",\"impressions\":5000}]}"
# {"results":[{"id":"s1","passed":true,"first_bad_link":null,"is_repeat":false}]}

api /publishers/news.example/previews/withdrawal --json '{"withdraw":[{"system":"ssp.example"}]}'
# {…,"open":{"sales":1,"impressions":5000},"affected":{"sales":1,"impressions":5000},…}
```

## Lists and declarations

A list is an ads.txt file, whose lines may end with limits:

    system, account, DIRECT or RESELLER[, certificate id][; limit][; limit]…

| Limit | Allows |
|-|-|
| `regions=US,CA` | Only these countries, by their ISO codes |
| `formats=banner,video` | Only these of `banner`, `video`, `audio` and `native` |
| `resale=1` | At most this many more sellers after this one. `no` is 0 |

**Keep a line's limits on that line.** One that wraps onto the next is reported as unreadable, and the line above is granted without it, even after a trailing `;`.

A certificate id is no part of an authorization, so adding or changing one keeps the start date. It's readable if it's either of these:

- Eight or more hexadecimal digits and dashes.
- Six or more ASCII letters, digits and dashes, with at least one digit, and without `region`, `format` or `resale` in any case.

Any other id may be a misplaced limit, so its line is reported as `bad_certificate`, and grants nothing.

Lines end at LF, CR LF or CR. Spacing, `#` comments and the variables `CONTACT=`, `SUBDOMAIN=` and `INVENTORYPARTNERDOMAIN=` don't matter, and nor does case, except in an account. Declarations are a sellers.json file, of which `seller_id`, `seller_type` and `domain` are read. Each submission replaces the domain's last one, from the `effective_at` in its reply.

## Owners and sales houses

A list may name the companies whose accounts sell the site's space:

| Line | Names |
|-|-|
| `OWNERDOMAIN=group.example` | The owner |
| `MANAGERDOMAIN=house.example` | A sales house for every country |
| `MANAGERDOMAIN=house.example,FR` | A sales house for one country |

- Any other value, even an empty one, is reported as `bad_affiliation`.
- A site has one owner. If otherwise readable lines name different ones, all of them are reported as `conflicting_owner`, and the site is left with none.
- Sales house lines are alternatives. A narrow one doesn't restrict a wide one.
- A list still needs a readable seller, or it gets 422.

An affiliation has a `role` (`owner` or `sales_house`), a `domain` and a `region` (null if none). It starts, keeps its start date and ends as an authorization does. Replies list owners first, and then go by domain, region (null first) and `since`.

The reply to a list's PUT or DELETE counts authorizations in `started`, `ended` and `unchanged`, and has the same three counts under `affiliations`. A publisher may have 1,000 affiliations over its lifetime, and a list that would add more gets 409 `history_full`.

An affiliate needs no manager. Being named gives it no access, and moves none of its dates.

## A site's www name

In `POST /checks` and `POST /sales`, a `publisher` such as `www.news.example` stands for its bare name, `news.example`, whatever its case or trailing dot. The check or the sale is treated as if it had been sent under the bare name. So it's judged by that site's list and affiliations, and that site's manager may make the check. The sale is looked up there, shows the bare name as its `publisher`, and counts in that site's dates, previews and stakes.

- **A `www.` name is a separate publisher from its first list's `effective_at` on,** even after a DELETE. A manager or declarations alone don't make it one.
- A check or a new sale with an earlier `sold_at` is the bare name's in every way, including who may check it. A check with no `sold_at` is the `www.` name's once it has had a list.
- A sale that went to the bare name stays there. If it's sent again, it's always a repeat.
- What follows `www.` has to be a domain that doesn't itself begin with `www.`. So `www.example` and `www.www.news.example` stay as they are, and so does every other subdomain.
- Domains in paths, chains, lists and declarations are taken as written. So an account that's declared for `www.news.example` isn't `news.example`'s.

## Dates

A domain's own dates are those of its submissions, of either kind, and the times of the recorded sales, passed or failed, that name it as the publisher or as a system anywhere in the chain.

- A submission, including a DELETE, is dated by the machine's clock, but never before its domain's last submission, and at least 1 ms after each of those sales. No other date counts.
- "Now", for a check, a report, discrepancies and the refusal of a future sale, is the later of the clock and the publisher's own latest date.
- A submission is dated before it's saved. So a check first waits for any that's being saved for its publisher, under either name, or for a system in its chain. If that takes 30 s, it gets 504.

**A domain with a date ahead of the clock has to wait,** as after a fast clock is put right, since nobody may move a date back. While its submission would be dated over a minute ahead, its submissions and previews get 503 `clock_behind`, so it can't withdraw a seller. The message says when to try again. Other domains aren't held up.

## When a chain passes

A chain starts with the seller that got the space from the publisher. At the time of sale, for each seller:

- One line of the publisher's list has to allow its place (`DIRECT` if it's first, otherwise `RESELLER`), the region, the format and the number of sellers after it.
- Its system has to declare the account as the publisher's if it's first (`PUBLISHER` or `BOTH`), and otherwise as the previous system's (`INTERMEDIARY` or `BOTH`).

By the publisher's affiliations at that time, the first seller's account may also be declared:

- For the owner, as `PUBLISHER` or `BOTH`. It still needs a `DIRECT` line.
- For a sales house that covers the sale's region, as `INTERMEDIARY` or `BOTH`. Then, and only then, its `RESELLER` lines allow first place too, within their limits.

An affiliate's own list counts for nothing here. Discrepancies accept the same declarations for a `DIRECT` line, whatever country the sales house covers.

The first bad link is the earliest at which the chain so far fails, counting from 1. Its reason is the first that applies of `resale_not_allowed`, `not_listed`, `wrong_relationship`, `region_not_allowed`, `format_not_allowed`, `undeclared`, `wrong_holder` and `wrong_seller_type`. At link 1, `wrong_holder` means that the account is declared for none of the publisher, its owner and a sales house that covers the region.

## Routes

Send the token from `/join` or `/login` as a bearer token. An error is `{"error": code, "message": text}`.

On every route but `/healthz`, a query name that the route doesn't take gets 400 `unknown_name`, with that name in `field`. A DELETE of a list or of declarations withdraws everything, so it gets 400 if it has a body.

| Route | Who | What it does |
|-|-|-|
| `POST /join`, `POST /login` | Anyone | Takes `name` and `password`, and returns `id` and `token` |
| `POST /logout`, `DELETE /me` | Member | Ends the session, or the account |
| `PUT /members/:id/staff` | Staff | Sets `is_staff`. Only the admin can take it away |
| `GET`, `PUT`, `DELETE /domains/:domain/manager` | Staff | Shows, appoints (`member`, an id) or dismisses the manager |
| `PUT`, `DELETE /publishers/:domain/list` | Manager | Replaces the list, or withdraws all of it |
| `PUT`, `DELETE /systems/:domain/declarations` | Manager | The same for declarations |
| `GET /publishers/:domain/authorizations` ¹ | Manager, staff | Every authorization there has been, with `since` and `until` |
| `GET /systems/:domain/declarations` ¹ | Manager, staff | The same for declarations |
| `GET /publishers/:domain/affiliations` | Manager, staff | The same for `affiliations`, with `?at=` but no pages |
| `GET /publishers/:domain/discrepancies` ¹ | Manager, staff | Listed sellers whose declarations don't bear the list out |
| `POST /checks` | Manager, staff | Judges a chain, now or at `sold_at`, and records nothing |
| `POST /sales` | Staff | Judges and records a batch of `sales` |
| `GET /publishers/:domain/sales/:id` | Manager, staff | A recorded sale and its verdict |
| `POST /publishers/:domain/previews/withdrawal` ² | Manager, staff | What ending the entries of `withdraw` would cut off |
| `POST /publishers/:domain/previews/list` ² | Manager, staff | What a proposed list would start, end and cut off |
| `GET /publishers/:domain/stakes` ² | Manager, staff | What ending each of the standing `authorizations` and `affiliations` alone would cut off, with the most impressions first |
| `GET /healthz` | Anyone | Whether the server is ready |

¹ `?at=` picks a time. A page has `limit` sellers (100 by default, 200 at most), and its `next` goes in `?from=`.

² These count the recorded sales that passed from `?first_day=` through `?last_day=`, in UTC, which by default are the 30 days up to the publisher's "now". In a preview, `open` is the volume whose chains would still pass today, and `affected` is the part that would then fail. `sellers` has each seller's loss, and `largest_offers` the 100 largest of the `offer_count` combinations of chain, region and format that are cut off.

A preview's `would_start` and `would_end` are authorizations, and its `affiliations` has its own two. Its losses include the sales that would fail for a lost affiliation.

A list's preview also has `separates_from`. It's the bare name if submitting the list would make a `www.` name separate for the first time, and otherwise null. **The figures then leave out the sales that went to the bare name,** which are private to it, so the list may cut off more than they show. Those sales stay in the bare name's `open` and stakes. A withdrawal's preview has no `separates_from`.

An entry of `withdraw` is either a `system` with an optional `account`, which ends no affiliation, or just an `affiliate`, as in `{"affiliate":"house.example"}`, which ends all of the publisher's affiliations with that domain. One that mixes the two, or matches nothing that stands, gets 400.

A list's preview is refused wherever submitting it then would be, with the same status and body: 422 `nothing_readable`, even for an empty list, 409 `history_full`, 413 or 503 `clock_behind`. But staff may preview without being the manager.

## Running the server

The server listens on 127.0.0.1:8080 and keeps its data in data/. `HOST`, `PORT` and `DATA` change those, and `HOSTS` lists the names that it answers to.

If the admin's account is deleted, restart the server with a new `ADMIN_NAME`, and an `ADMIN_PASSWORD`. The name can't be a member's, or one that `ADMIN_NAME` has had before, since each is used only once. The data stays, but any domain that the old admin managed needs a new manager.

### Known limits

- **For a `RESELLER` line, discrepancies accept any holder** whose type is `INTERMEDIARY` or `BOTH`, since a list doesn't say who supplies a reseller. So a reseller can have no discrepancy, and still fail every chain with `wrong_holder`.
- **A report has to fit in 1 GiB,** which is roughly a million distinct offers, or it gets 507. That goes even for the preview of a list that could be submitted. Ask for fewer days.
- **Stakes can run out of time well below a million offers,** if sellers have hundreds of lines each. With 250 lines for each seller and chains of four, 600,000 offers got 504 after 30 s.
- **One domain's submission can wait for another's.** Neither moves the other's dates, but changes are saved one at a time, so a very large one can hold the rest up for a second or two. Each is dated when its turn comes.
- **Every domain's history stays in memory for good.** Once memory is full, any domain's submission can get 507, even though its preview got 200.
- **Staff who are let go keep the domains that they manage,** until they're also dismissed or replaced as the manager of each. No route lists a member's domains.
- **One admin can't remove another.** Only an admin's own `DELETE /me` ends that account.
- **A data file that's cut short loses its last changes,** as after a bad copy. The server takes it for a write that a crash interrupted, and starts with only a line in the log. A seller who was withdrawn may then pass again.

### Data from earlier releases

Data that an earlier release saved still opens. It isn't checked again, and the proofs below start from an empty store.

- A list is read once, when it's submitted. A line that an earlier release couldn't read, or ignored as it did `OWNERDOMAIN=` and `MANAGERDOMAIN=`, counts for nothing until the list is submitted again.
- Early releases kept one date for all domains. The latest date in their data counts as every domain's own.
- A sale that an earlier release recorded under a `www.` name stays there, and is a repeat with that verdict, even if a later release recorded it again for the bare name. Sent under the bare name, it's a sale of its own.

## What's proved and what's only tested

`stet prove --thorough` checks the proofs, and `stet test --thorough --scripts` runs the tests. The proofs are about the functions that the routes call, and stop before a reply is written as JSON. They take the library's store and sign-in on trust.

### Proved

- **Lists.** A list's authorizations and affiliations are exactly those of its readable lines, with just the limits that they state, however the lines are ordered or repeated. Every unreadable line is reported by its number, and no other is. No list has two owners. src/list_grammar.stet defines what's readable.
- **Submissions.** Whatever a submission repeats keeps its start date, and from its date until the next one, exactly what it says holds. It changes nothing earlier, and nothing that another domain has said.
- **Dates.** A submission is dated, or gets `clock_behind`, as "Dates" says. It moves no other domain's dates, and a sale moves only those of the domains that it names.
- **Chains.** A chain passes exactly when it meets the conditions above, and otherwise the link that's named is the first bad one. No affiliation makes up for a missing line, or lifts a line's limits.
- **`www.` names.** A `www.` name stands for its bare name exactly until its first list, and no other name stands for another site. A new sale is recorded for the site that its name stood for at the time of sale. No list changes whether a chain passed before the list's date, or which link was its first bad one.
- **Sales.** A sale with a new id is recorded with its verdict, unless it's in the future, and that stays the verdict that the history gives, whatever the clock does. A sale that's sent again gets its first verdict and adds no volume, even if a list came in between.
- **Reports.** A preview's `open` and `affected`, and each stake, are exactly the sales and impressions that "Routes" describes. A list's preview has the right `separates_from`.
- **Privacy.** Whoever is neither staff nor the publisher's manager is refused its sales, previews and stakes, in the same way whatever has been sold. The caller is checked again once the data has been read.

### Checked on every change

The store refuses a change that breaks one of these rules:

- No date moves back, and history only grows at its end.
- Only a domain's manager publishes for it, and only staff appoint managers and record sales.
- A recorded sale never changes, and nor does the note that it came under a `www.` name.
- Volume grows by just the sales that passed. That two offers don't share a hash is checked as each sale is counted.

### Only tested

The tests cover these, and no proof does:

- Each route passes on the right caller, inputs and time, and replies with the result. The server is compared with a plain model of its verdicts and previews in src/model.tests, and one of its dates in src/date_model.tests.
- Domains, accounts, countries and the entries of a sellers.json file are read correctly.
- An unreadable line or a bad link gets the right reason. Discrepancies are right, and so are the histories' pages and order.
- A report fetches the right publisher's days from the store. Its default days and its other fields are right, and so are which stakes it lists and their order.
- A list's preview gets the same refusal as its submission, and a full history refuses what it should.
- A batch is recorded whole or not at all, and its sales can be looked up.
- `POST /checks` uses the site that a name stands for, and waits for a submission that's being saved.
- The routes that don't read sales check their caller, and a manager who is dismissed during a read is shut out. What a manager sees doesn't depend on another publisher's sales, with the one exception in NOTES.md.
- An unknown query name, or a body on a DELETE that withdraws everything, is refused and changes nothing.
- The rules hold through races, crashes and disk faults, and test/largest.stet runs the largest inputs through the built server.
