# Reviews

## 2027-01-08, of 7f2baaf

**No bug found.**

### What I tried, on the built server
- A separate model, written from README.md, against about 150,000 random sales and 3,000 previews with stakes. It had limits, owners, sales houses, `www.` names, shuffled lists, retries and restarts. Every verdict, reason and volume agreed, including each seller's loss.
- Odd lists and sellers.json files (encodings, numeric ids, 4 MiB lines, an upload cut short), odd sale ids, times, queries and page cursors.
- A stranger and another domain's manager on each domain's routes, and staff against each other and the admin.
- One sale sent 64 times, 16 at once, under both names. A kill during six callers' batches, and then a retry of them all. Data saved before `www.` names.
- The longest names, the largest lists and histories, paging through 20,000 sellers, and reports of up to 1,200,000 offers.

I didn't set the built server's clock, and only ran src/clock.tests for that.

### For the owner to decide
I saw each of these. None is clearly against the rules, but each could hurt a user. In 1 to 3, news.example lists ssp 1, and has sold 5,000 impressions through it as `www.news.example`.

1. **A `www.` name's first list cuts off sales that no preview shows.** Its manager previews `ssp.example, 2, DIRECT`, and gets 0 in `open` and `affected`. Once that's submitted, ssp 1 fails for the `www.` name with `not_listed`, and no DELETE undoes it. news.example's stakes and previews still count the 5,000 as open. Should the preview warn of this?
2. **That first list also reaches into the past.** A check for `www.news.example` at an earlier `sold_at` passed before the list, and fails after it. A sale made then but sent late is recorded as `not_listed` for good, while its twin that was sent in time passed. Should the name be separate only from its first list's date?
3. **After that list, an id no longer guards against a changed sale.** s1 sent again with 6,000 impressions gets 200, and is recorded as the `www.` name's, where it used to get 409 `id_in_use`. So one id has two sales. This goes with the open question in NOTES.md.
4. **A sale that the previous release recorded under a `www.` name gets a second verdict if it's sent again.** It passes with `is_repeat` false. A lookup then shows it as failed under one name, and passed under the other. Its volume counts once.
5. **A misplaced limit can still leave a wider grant than was meant.** `ssp.example, 2, DIRECT, banner-300x250` and `ssp.example, 3, DIRECT # partner; regions=US` are both granted with no limit, and nothing is reported. A limit that wraps is reported, and the line above granted without it, as the owner has already accepted.
6. **Discrepancies miss a reseller that can't be in any passing chain.** With `ssp.example, 9, RESELLER` listed, and account 9 declared only as `INTERMEDIARY` for an unlisted stranger.example, there's no discrepancy. A chain through it fails with `wrong_holder`. Neither README.md nor NOTES.md says that any holder will do there.
7. **The stakes can time out well below the million offers that NOTES.md gives.** With 40 sellers that each have a line for each of 250 countries, and chains of four, they take 20 s for 300,000 offers, and get 504 after 30 s for 600,000. A preview of those 600,000 takes 7 s, and their stakes take 4 s with one line a seller.
8. **Rule 7's "never delayed" holds for dates, but not for waiting.** While one domain withdrew the largest history, another's DELETE took 1.7 s, and was dated that much later. Alone it takes under 10 ms. Behind 200 of one domain's refused submissions, it took 70 ms.
9. **A full history can't be narrowed.** Once a seller has had 1,000 authorizations, adding `regions=US` to its line gets 409 `history_full`, for good. The publisher can only keep a line as it is, or drop it.
