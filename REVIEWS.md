# Reviews

## 2027-01-08, of 7f2baaf

**No bug found.**

### What I tried, on the built server
- A separate model, written from README.md, against about 150,000 random sales and 3,000 previews with stakes. It had limits, owners, sales houses, `www.` names, shuffled lists, retries and restarts. Every verdict, reason and volume agreed, including each seller's loss.
- Odd lists and sellers.json files (encodings, numeric ids, 4 MiB lines, an upload cut short), odd sale ids, times, queries and page cursors.
- A stranger and another domain's manager on each domain's routes, and staff against each other and the admin.
- One sale sent 64 times, 16 at once, under both names. A kill during six callers' batches, and then a retry of them all. Data saved before `www.` names.
- The longest names, the largest lists and histories, paging through 20,000 sellers, and reports of up to 1,200,000 offers.

I didn't set the built server's clock, and only ran src/clock.tests for that.

### For the owner to decide
I saw each of these. None is clearly against the rules, but each could hurt a user. In 1 to 3, news.example lists ssp 1, and has sold 5,000 impressions through it as `www.news.example`.

1. **A `www.` name's first list cuts off sales that no preview shows.** Its manager previews `ssp.example, 2, DIRECT`, and gets 0 in `open` and `affected`. Once that's submitted, ssp 1 fails for the `www.` name with `not_listed`, and no DELETE undoes it. news.example's stakes and previews still count the 5,000 as open. Should the preview warn of this?
2. **That first list also reaches into the past.** A check for `www.news.example` at an earlier `sold_at` passed before the list, and fails after it. A sale made then but sent late is recorded as `not_listed` for good, while its twin that was sent in time passed. Should the name be separate only from its first list's date?
3. **After that list, an id no longer guards against a changed sale.** s1 sent again with 6,000 impressions gets 200, and is recorded as the `www.` name's, where it used to get 409 `id_in_use`. So one id has two sales. This goes with the open question in NOTES.md.
4. **A sale that the previous release recorded under a `www.` name gets a second verdict if it's sent again.** It passes with `is_repeat` false. A lookup then shows it as failed under one name, and passed under the other. Its volume counts once.
5. **A misplaced limit can still leave a wider grant than was meant.** `ssp.example, 2, DIRECT, banner-300x250` and `ssp.example, 3, DIRECT # partner; regions=US` are both granted with no limit, and nothing is reported. A limit that wraps is reported, and the line above granted without it, as the owner has already accepted.
6. **Discrepancies miss a reseller that can't be in any passing chain.** With `ssp.example, 9, RESELLER` listed, and account 9 declared only as `INTERMEDIARY` for an unlisted stranger.example, there's no discrepancy. A chain through it fails with `wrong_holder`. Neither README.md nor NOTES.md says that any holder will do there.
7. **The stakes can time out well below the million offers that NOTES.md gives.** With 40 sellers that each have a line for each of 250 countries, and chains of four, they take 20 s for 300,000 offers, and get 504 after 30 s for 600,000. A preview of those 600,000 takes 7 s, and their stakes take 4 s with one line a seller.
8. **Rule 7's "never delayed" holds for dates, but not for waiting.** While one domain withdrew the largest history, another's DELETE took 1.7 s, and was dated that much later. Alone it takes under 10 ms. Behind 200 of one domain's refused submissions, it took 70 ms.
9. **A full history can't be narrowed.** Once a seller has had 1,000 authorizations, adding `regions=US` to its line gets 409 `history_full`, for good. The publisher can only keep a line as it is, or drop it.

## 2027-01-08, of 499afb6

**One bug found.** It lasts under a second at a time, and touched no recorded sale.

### Bug: while a withdrawal is being saved, checks pass for times after it took effect
**Input.** news.example lists `ssp.example, 1, DIRECT`, and `adx.example, N, RESELLER` for N from 0 to 19,998. ssp.example declares account 1 for it as `PUBLISHER`. One caller keeps sending `POST /checks` for ssp 1, with `sold_at` at the clock's time. Another sends `DELETE /publishers/news.example/list`.

**Right answer.** Every check whose `sold_at` is at or after the DELETE's `effective_at` fails at link 1 with `not_listed`. SPEC.md says that a chain passes only if every handoff was authorized at the time of sale, and README.md that a submission replaces the last one from its `effective_at`.

**What it did.** `effective_at` was 14:24:35.478, and 190 checks for later times got `passed` true, the last for 14:24:35.674. After the DELETE's reply, that same check failed with `not_listed`, and a sale at that time was recorded as failed. So staff can be told that a chain passes, sell on that answer, and have the sale fail for good.

It happened for each DELETE of a list of 1,000 lines or more. The wrong answers lasted about 8 ms with 1,000 lines, 200 ms with 20,000, and 430 ms with a history of 100,000. A PUT that drops the seller does the same, and so do declarations that drop its account. It also goes the other way: a newly listed seller failed with `not_listed` for 130 ms after its list's `effective_at`.

### What else I tried, on the built server
- Data from three earlier releases (c55c205, b7d49d0 and c090659), stopped cleanly and killed. All of it came through, and each old release refused to open it afterward.
- Data files cut short, changed or removed, a second server on the same data, writes that fail in the middle of a run of batches, and full memory.
- Idempotency keys that are repeated late, or by another member, or for another domain or body.
- Lists sent as gzip, a form, multipart or HTML, odd numbers and letters in limits, and misspelled fields and query names.
- The admin against itself and a second admin, and staff who have been let go.
- A batch of 500 chains of 20 sellers, each with 950 lines and 1,000 holders, under 999 sales houses. It took 0.6 s.
- README.md's tour, which does what it says.

I didn't set the built server's clock either, so a wrong clock, and reports with sales on several days, still rest on the project's own tests.

### For the owner to decide
I saw each of these. The numbers go on from the last review's.

10. **A DELETE that names one seller withdraws them all.** `DELETE /publishers/news.example/list?system=adx.example` gets 200 and ends every authorization, and so does a DELETE with a withdrawal preview's body. Submitting the list again gives new start dates, and sales in the gap fail for good. Other unknown query names are ignored too: `PUT …/list?dry_run=1` submits, and `stakes?firstday=…` counts the default days. An unknown field of a check or a withdrawal preview gets 400. Should these?
11. **Rules 7 and 8 don't hold once memory is full.** Every domain's history stays in memory for good. With `STET_MEMORY=512M`, about 1,480 lists of 1,000 lines filled it. Another publisher's one-line list, which only added `regions=US`, then got 507, though its preview got 200. Its DELETE still worked. Neither README.md nor NOTES.md gives this limit.
12. **Letting staff go doesn't shut them out.** A member of staff made themselves news.example's manager, and was let go by the admin. They could still DELETE its list. Staff can also promote a second account, and no route lists the staff, or the domains that a member manages.
13. **An admin whose password has leaked can't be removed by anyone else.** A second admin, from a new `ADMIN_NAME`, gets 403 `outranked` for taking away the first one's role. No route changes a password, so the only way out is `DELETE /me` as that admin.
14. **A data file that's cut short brings back a withdrawn seller.** After a kill, I cut the last 30 bytes of data off data/state.1, as a bad copy might. The server started, and a seller whose withdrawal had got 200 passed again. With half of the file gone, recorded sales were missing too. Only a line in the log says so. The store takes it for a write that a crash interrupted, and does refuse to start if a byte in the middle is changed.
15. **ads.txt's usual way to say "no sellers" withdraws nobody.** A list of just `placeholder.example.com, placeholder, DIRECT, placeholder` is refused with 422 and `bad_certificate`, so the old sellers stand. The message does point to DELETE.
16. **One bad name refuses a whole sellers.json file.** A Latin-1 `é` or a raw tab in an entry's `name`, which isn't read, gets 400, so none of the file's withdrawals take effect. The message doesn't say where the fault is.
