# Reviews
Five of these findings have since been fixed: the first review's bug and its points 1 and 4, and the second's points 1 and 9.

## 8 January 2027, at bfd22ef
Unless an example says otherwise, it has the setup of the ticket on minimums: errands at 24.00 an hour, to the nearest 15 minutes, with a minimum of 30. Ada and then Ben each have an order for 120 minutes a week from 30 November 2026, with no carrying. One worker makes all the visits, on 1 December.

### Bug
**1. A repeated line can take away the pay of the visit that it repeats.**

Input:
1. A batch claims 11:00-11:05 for Ada and 11:03-11:13 for Ben. Ada's line earns 12.00, and Ben's 3.20 (`overlap` -2), which is right.
2. A later batch claims Ada's 11:00-11:05 again, under a new reference.

Right answer: Ada's first line still earns 12.00, and the repeat earns 0.00 (`duplicate` -5). README.md and NOTES.md take the minimum, and rounding up, only from "an order's day that lost time to an overlap". Ada's day lost none: all five minutes still count on her order, and it was Ben's that lost two. The ticket's fifth case also has a visit that's claimed twice earn 12.00 and then 0.00.

What the program did: Ada's first line fell to 0.00 (`not_at_all`, `rounding` -5), and the ledger took back 12.00. The repeat earned 0.00 (`overlap` -5). So the visit earns nothing, and its verdict blames rounding. README.md's proved rule allows the word `overlap` on the repeat, but no rule allows the lost pay.
- With the repeat in the first batch, the answer is right. Withdrawing the repeat brings the 12.00 back.
- It reaches the rest of Ada's day: a visit at 17:00-17:10 fell from 12.00 to 6.00.
- It also happens when Ben's line is another provider's, which Ada's provider can't see.
- It needs no minimum. Without one, and with Ada at 11:00-11:10 and Ben at 11:08-11:18, the repeat cut her line from 6.00 to 4.00.

### For the owner to decide
README.md or NOTES.md allows each of these. I tried them, and they could hurt someone.
1. **A break of one minute earns another minimum** (the open question in NOTES.md). 09:00-09:20 earned 12.00, and 24.00 once it was corrected to 09:00-09:10 and 09:11-09:20. Four one-minute lines between 09:00 and 09:07 earned 48.00, all of the week, and a real visit of two hours on 3 December then earned nothing.
2. **Minimums can pay far more than the clock shows.** One worker's 60 one-minute visits to 60 homes in one hour earned 720.00. One visit from 23:58 to 00:02 earned two minimums, 24.00.
3. **Splitting a visit across batches can raise its pay,** though SPEC.md says that splitting never does. Give Ada 30 minutes a week, and claim 08:00-08:01 and 09:00-09:20 for her, and 09:19-09:20 for Ben. The 20-minute visit earned 0.00, and the provider 12.00 in all. With 09:10-09:20 held back for a second batch, that visit earned 6.00, and the provider 18.00.
4. **A resident with only short orders is on no report of missed visits.** Weeks are judged for each order, and not for each resident. Twelve orders in a row, each from Monday to Wednesday, had no visit at all, and none was listed. Nor was one from Friday 6 to Wednesday 11 November. NOTES.md's sixth rule says that a resident who gets no help is shown.
5. **A renewal hides a failing provider from the takeover list.** An order with 12 missed weeks that ends on 10 January, and is renewed with the same provider from the 11th, is on the missed-visits report, but neither order is listed for a takeover.
6. **An upheld no-show stops standing when its order is cut short and renewed.** A five-minute claim for that day then earned 12.00 from the same provider's new order. The ticket has settled this.
7. **Sending a contract again without `minimum_minutes` takes back every minimum that it paid,** even if the aim was only to set `ends_on`. The reply is a plain 204. The ticket asks for this, but a client that was written before minimums would do it unawares.
8. **Moving an order's start to an earlier week leaves it with two amounts.** I moved a start from 7 December to 30 November, and then set 60 minutes from 30 November. The week of 7 December still paid 120, though no coordinator had set an amount for that Monday. `GET /orders/:id` does show both.
9. **Two limits that come with workers' numbers.** One person with two numbers is paid for two homes at once. And one-minute lines showed a provider just which minutes a rival had claimed for their shared worker.

### What I tried, and found right
- 120 random histories of 45 steps, against a model of my own after each step, comparing each line's pay, paid minutes, added minutes and ledger. They had batches, corrections, voids, contracts, minimums, pauses, rosters, amounts, moved dates, transfers and no-shows, around midnight and both changes of the clocks. The model marks overlaps as the program does, so it says nothing of the bug.
- The edges of `minimum_minutes` and of rates, odd references and names, extreme ids and times, and bad query strings. None got a 500.
- A stranger and a rival provider on ten routes, and a repeat with and without an `Idempotency-Key`. A repeated batch of 3,000 lines is filed once, but gets 409 `already_done` and not its receipt.
- Eight providers that each sent one worker's minutes twice at once. Just one line was paid.
- Killing the server during a batch of 10,000 lines, which left none of it, and starting again in the same time zone and in another.
- 10,000 orders that began in 2000, with batches of 10,000 lines: spread out, in one-minute pieces, all on one worker, and with 10,000 withdrawals. The slowest took 18 s, and the reports of missed visits and takeovers each took under a second.

## 8 January 2027, a second look, at 9f11acf
This looked where the review above didn't: the reports, alerts, upgrades and years of claims. **It found no new bug.** The code hasn't changed, so the bug above is still open.

Unless an example says otherwise, Ada has an order with Acme for 120 minutes of errands a week from 30 November 2026, at 24.00 an hour, with no minimum and no carrying.

### For the owner to decide
NOTES.md allows each of these but the last. I tried them, and they could hurt someone.
1. **A visit to a locked door counts as help.** Acme raised a `no_answer` for each of 2, 9, 16 and 23 December, all were upheld, and it claimed two hours on each of those days. It earned 192.00, and Ada was on none of the three reports. The ticket on alerts says that the pay stands, but not whether such time is help.
2. **A provider can answer an upheld no-show by changing the date.** With no-shows on those four days, Ada had four missed weeks and was listed for a takeover. Acme corrected each visit to the next day. It earned 192.00 again, no week was missed, and the order left the takeover list. Only `no_show_days` still showed anything.
3. **A second locked door in one day can't be reported.** Once the first `no_answer` was dismissed, another for that day got 409 `already_reported`, and the follow-up list stayed empty.
4. **A transfer hides the weeks before it, even if they have no contract.** Acme's contract ended on 3 January, and the order was listed (`no_contract`). After a transfer from 1 February it was on neither list of orders, though nobody can be paid to visit Ada for four weeks. And raising her amount to 240 from 11 January didn't reach the new order, which stayed at 120.
5. **An honest correction can hand a visit's pay to a rival.** Acme claimed 09:00-11:00 and earned 48.00, and Best's later claim for the same worker and hours earned 0.00. Acme corrected its end to 10:55. It then earned 0.00, and Best 48.00.
6. **Sending a worker again from today takes back her earlier pay.** She was enrolled with no end, so a PUT with a new name and a `starts_on` of 8 January replaced that whole period. December's 48.00 fell to 0.00, and the reply was a plain 204.
7. **The first batch after a month's end is taken for all of it.** Acme's first batch for December had just one of its two residents. The other was at once listed for a takeover, with four missed weeks and `claims_overdue` false. A provider with over 10,000 lines has to send several.
8. **Using carried time as the order allows looks like failing.** With 60 minutes a week and a carry limit of 180, one visit of four hours on 23 December was paid fully. The three weeks before it were missed, and the order was listed for a takeover.
9. **A former provider learns when its resident came home.** Acme's order ended on 13 December, during a pause. When that pause was later ended on 5 January, Acme's view of the order showed the date.
10. **An alert waits behind a change of rate.** Changing the rate of 589,000 claims took 6 min 38 s, of the 10 minutes that a request may take. A `no_answer` that was sent meanwhile waited 5 min 30 s.
11. **`POST /accounts/:id/token` ignores `Idempotency-Key`,** though README.md says that a repeated write is done once. The repeat made a second token, and the first then got 401. The code means to, since tokens aren't stored, so README.md may just need the exception.

### What I tried, and found right
- All three reports against a model of my own, written from NOTES.md, in 60 random agencies with 3,840 orders between them. They had renewals, transfers, weekly and open-ended pauses, changed amounts, ended contracts, late batches and alerts in every state. It compared each week, no-show, reason and candidate, and the order of the candidates and follow-ups, but only as of 8 January.
- An upgrade of a database with 180 claims from 13c7a9e, before voids, alerts and minimums. All pay and ledger entries were kept. Deciding them again moved some pay, since a batch's overlaps now go by the order's id, as NOTES.md allows.
- Two copies of the server, with 1,054 batches racing deletions and transfers of their orders while the reports were read. None got a 500, nothing was paid past an order's end, and the ledger added up.
- A batch whose client hung up and sent it again, one whose database connection was cut, and one during SIGTERM. Each was filed whole and once, or not at all.
- Visits of 24 hours where the clocks change at midnight (Havana and Santiago), in Kathmandu, and under the alias US/Central, with a restart in each.
- Every paged list, a row at a time. Misspelled and repeated JSON fields, one `Idempotency-Key` from two providers, and `NULL` as a reference and as a worker's number.
- Five years of one provider's claims, 589,000 lines. Each batch of 9,200 took 9 to 12 s. A void, a pause, an amount or a roster change in the first year took about a second at most, and 10,000 withdrawals 16 s.
- The reports of missed visits and takeovers for 45,000 orders with weekly visits, in about 4 s each. With 100,000 orders that were all failing, the takeover list got 507 for lack of memory. A follow-up list of 40,000 alerts came whole to a reader that stalled for 13 s.
