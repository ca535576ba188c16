# Authorized Ad Resellers

An HTTP service for an ad exchange. It turns publishers' lists into dated authorizations, compares them with sellers' own declarations, judges sales chains, and shows what a withdrawal would cut off.

## Running it

    stet build
    ADMIN_NAME=admin ADMIN_PASSWORD='a long password' tmp/main

It listens on 127.0.0.1:8080 and keeps its data in data/. `HOST`, `PORT` and `DATA` change those, and `HOSTS` lists the names that it answers to.

In this tour the admin manages both domains. Usually each partner joins with an account of their own.

```sh
login=$(curl -s 127.0.0.1:8080/login --json '{"name":"admin","password":"a long password"}')
field() { echo "$login" | sed "s/.*\"$1\":\"\([^\"]*\)\".*/\1/"; }
api() { to=$1; shift; curl -s -w '\n' -H "Authorization: Bearer $(field token)" "127.0.0.1:8080$to" "$@"; }

for domain in news.example ssp.example; do
  api /domains/$domain/manager -X PUT --json "{\"member\":\"$(field id)\"}"
done

# Line 3 is reported, and grants nothing.
api /publishers/news.example/list -X PUT --data-binary 'SSP.example, 1, direct; regions=US,CA; resale=1
adx.example, 7, RESELLER; formats=video
net.example, 9, RESELLER; regoins=US'
api /systems/ssp.example/declarations -X PUT \
  --json '{"sellers":[{"seller_id":"1","seller_type":"PUBLISHER","domain":"news.example"}]}'

# adx.example has declared nothing, so it's a discrepancy, and the first bad link.
api /publishers/news.example/discrepancies
offer='"publisher":"news.example","region":"US","format":"video"'
ssp='{"system":"ssp.example","account":"1"}'
api /checks --json "{$offer,\"chain\":[$ssp,{\"system\":\"adx.example\",\"account\":\"7\"}]}"

# Withdrawing ssp.example would cut off these 5,000 impressions.
sleep 1; now=$(date -u +%Y-%m-%dT%H:%M:%SZ)
api /sales --json "{\"sales\":[{\"id\":\"s1\",$offer,\"chain\":[$ssp],\"sold_at\":\"$now\",\"impressions\":5000}]}"
api /publishers/news.example/previews/withdrawal --json '{"withdraw":[{"system":"ssp.example"}]}'
```

## Lists and declarations

A list is an ads.txt file, whose lines may end with limits:

    system, account, DIRECT or RESELLER[, certificate id][; limit][; limit]…

| Limit | Allows |
|-|-|
| `regions=US,CA` | Only these countries, by their ISO codes |
| `formats=banner,video` | Only these of `banner`, `video`, `audio` and `native` |
| `resale=1` | At most this many more sellers after this one. `no` is 0 |

Spacing, `#` comments, line endings and the standard variables such as `CONTACT=` don't matter, and nor does case, except in an account. Declarations are a sellers.json file, of which `seller_id`, `seller_type` and `domain` are read. Each submission replaces the domain's last one, from the `effective_at` in its reply.

## When a chain passes

A chain starts with the seller that got the space from the publisher. At the time of sale, for each seller:

- One line of the publisher's list has to allow its place (`DIRECT` if it's first, otherwise `RESELLER`), the region, the format and the number of sellers after it.
- Its system has to declare the account as the publisher's if it's first (`PUBLISHER` or `BOTH`), and otherwise as the previous system's (`INTERMEDIARY` or `BOTH`).

The first bad link is the earliest at which the chain so far fails, counting from 1. Its reason is the first that applies of `resale_not_allowed`, `not_listed`, `wrong_relationship`, `region_not_allowed`, `format_not_allowed`, `undeclared`, `wrong_holder` and `wrong_seller_type`.

## Routes

Send the token from `/join` or `/login` as a bearer token. An error is `{"error": code, "message": text}`.

| Route | Who | What it does |
|-|-|-|
| `POST /join`, `POST /login` | Anyone | Takes `name` and `password`, and returns `id` and `token` |
| `POST /logout`, `DELETE /me` | Member | Ends the session, or the account |
| `PUT /members/:id/staff` | Staff | Sets `is_staff`. Only the admin can take it away |
| `GET`, `PUT`, `DELETE /domains/:domain/manager` | Staff | Shows, appoints (`member`, an id) or dismisses the manager |
| `PUT`, `DELETE /publishers/:domain/list` | Manager | Replaces the list, or withdraws all of it |
| `PUT`, `DELETE /systems/:domain/declarations` | Manager | The same for declarations |
| `GET /publishers/:domain/authorizations` ¹ | Manager, staff | Every authorization there has been, with `since` and `until` |
| `GET /systems/:domain/declarations` ¹ | Manager, staff | The same for declarations |
| `GET /publishers/:domain/discrepancies` ¹ | Manager, staff | Listed sellers whose declarations don't bear the list out |
| `POST /checks` | Manager, staff | Judges a chain, now or at `sold_at`, and records nothing |
| `POST /sales` | Staff | Judges and records a batch of `sales` |
| `GET /publishers/:domain/sales/:id` | Manager, staff | A recorded sale and its verdict |
| `POST /publishers/:domain/previews/withdrawal` ² | Manager, staff | What `withdraw`, a list of `system` and optional `account`, would cut off |
| `POST /publishers/:domain/previews/list` ² | Manager, staff | What a proposed list would start, end and cut off |
| `GET /publishers/:domain/stakes` ² | Manager, staff | What withdrawing each authorization alone would cut off |
| `GET /healthz` | Anyone | Whether the server is ready |

¹ `?at=` picks a time. A page has `limit` sellers (100 by default, 200 at most), and its `next` goes in `?from=`.

² These count the recorded sales that passed from `?first_day=` through `?last_day=`, in UTC, which by default are the last 30 days. In a preview, `open` is the volume whose chains would still pass today, and `affected` is the part that would then fail. `sellers` has each seller's loss, and `largest_offers` the 100 largest of the `offer_count` combinations of chain, region and format that are cut off.

## What's proved

The proofs are of the functions that the routes call, and take the library's store on trust.

- A chain passes exactly when it meets the two conditions above, by the dated records, and otherwise the link that's named is the first bad one.
- A list's grants are exactly those of its readable lines, however they're ordered or repeated. Every unreadable line is reported by its number, and no other is.
- When a list is published, a grant that was already standing keeps its start date, a new one starts then, and the rest no longer stand.
- Publishing a list or declarations changes nothing at an earlier time, at or before the time of a recorded sale, or for another domain.
- A sale that's sent again gets its first verdict, and adds no volume.
- Given the volume of each offer, and the records as they are and as proposed, a preview's affected impressions are exactly those of the offers that pass now and would then fail.

**Checked on every change,** which is refused otherwise: history only grows at its end, only a domain's manager publishes for it, only staff appoint managers and record sales, a recorded sale never changes, and total impressions grow by just the sales that passed.

**Only tested:** splitting text into lines and what one line or entry means; that a withdrawal takes effect at the reply's `effective_at`; how declarations get their dates; the reason given for a bad link; discrepancies; adding up volume by day and offer; turning a withdrawal into proposed records; stakes and the other figures in a preview; that each route checks its caller; and races, crashes and disk faults. test/largest.stet runs the largest inputs through the built server.
