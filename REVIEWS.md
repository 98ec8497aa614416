# Reviews

## 8 January 2027, at bfd22ef
Unless an example says otherwise, it has the setup of the ticket on minimums: errands at 24.00 an hour, to the nearest 15 minutes, with a minimum of 30. Ada and then Ben each have an order for 120 minutes a week from 30 November 2026, with no carrying. One worker makes all the visits, on 1 December.

### Bug
**1. A repeated line can take away the pay of the visit that it repeats.**

Input:
1. A batch claims 11:00-11:05 for Ada and 11:03-11:13 for Ben. Ada's line earns 12.00, and Ben's 3.20 (`overlap` -2), which is right.
2. A later batch claims Ada's 11:00-11:05 again, under a new reference.

Right answer: Ada's first line still earns 12.00, and the repeat earns 0.00 (`duplicate` -5). README.md and NOTES.md take the minimum, and rounding up, only from "an order's day that lost time to an overlap". Ada's day lost none: all five minutes still count on her order, and it was Ben's that lost two. The ticket's fifth case also has a visit that's claimed twice earn 12.00 and then 0.00.

What the program did: Ada's first line fell to 0.00 (`not_at_all`, `rounding` -5), and the ledger took back 12.00. The repeat earned 0.00 (`overlap` -5). So the visit earns nothing, and its verdict blames rounding. README.md's proved rule allows the word `overlap` on the repeat, but no rule allows the lost pay.
- With the repeat in the first batch, the answer is right. Withdrawing the repeat brings the 12.00 back.
- It reaches the rest of Ada's day: a visit at 17:00-17:10 fell from 12.00 to 6.00.
- It also happens when Ben's line is another provider's, which Ada's provider can't see.
- It needs no minimum. Without one, and with Ada at 11:00-11:10 and Ben at 11:08-11:18, the repeat cut her line from 6.00 to 4.00.

### For the owner to decide
README.md or NOTES.md allows each of these. I tried them, and they could hurt someone.
1. **A break of one minute earns another minimum** (the open question in NOTES.md). 09:00-09:20 earned 12.00, and 24.00 once it was corrected to 09:00-09:10 and 09:11-09:20. Four one-minute lines between 09:00 and 09:07 earned 48.00, all of the week, and a real visit of two hours on 3 December then earned nothing.
2. **Minimums can pay far more than the clock shows.** One worker's 60 one-minute visits to 60 homes in one hour earned 720.00. One visit from 23:58 to 00:02 earned two minimums, 24.00.
3. **Splitting a visit across batches can raise its pay,** though SPEC.md says that splitting never does. Give Ada 30 minutes a week, and claim 08:00-08:01 and 09:00-09:20 for her, and 09:19-09:20 for Ben. The 20-minute visit earned 0.00, and the provider 12.00 in all. With 09:10-09:20 held back for a second batch, that visit earned 6.00, and the provider 18.00.
4. **A resident with only short orders is on no report of missed visits.** Weeks are judged for each order, and not for each resident. Twelve orders in a row, each from Monday to Wednesday, had no visit at all, and none was listed. Nor was one from Friday 6 to Wednesday 11 November. NOTES.md's sixth rule says that a resident who gets no help is shown.
5. **A renewal hides a failing provider from the takeover list.** An order with 12 missed weeks that ends on 10 January, and is renewed with the same provider from the 11th, is on the missed-visits report, but neither order is listed for a takeover.
6. **An upheld no-show stops standing when its order is cut short and renewed.** A five-minute claim for that day then earned 12.00 from the same provider's new order. The ticket has settled this.
7. **Sending a contract again without `minimum_minutes` takes back every minimum that it paid,** even if the aim was only to set `ends_on`. The reply is a plain 204. The ticket asks for this, but a client that was written before minimums would do it unawares.
8. **Moving an order's start to an earlier week leaves it with two amounts.** I moved a start from 7 December to 30 November, and then set 60 minutes from 30 November. The week of 7 December still paid 120, though no coordinator had set an amount for that Monday. `GET /orders/:id` does show both.
9. **Two limits that come with workers' numbers.** One person with two numbers is paid for two homes at once. And one-minute lines showed a provider just which minutes a rival had claimed for their shared worker.

### What I tried, and found right
- 120 random histories of 45 steps, against a model of my own after each step, comparing each line's pay, paid minutes, added minutes and ledger. They had batches, corrections, voids, contracts, minimums, pauses, rosters, amounts, moved dates, transfers and no-shows, around midnight and both changes of the clocks. The model marks overlaps as the program does, so it says nothing of the bug.
- The edges of `minimum_minutes` and of rates, odd references and names, extreme ids and times, and bad query strings. None got a 500.
- A stranger and a rival provider on ten routes, and a repeat with and without an `Idempotency-Key`. A repeated batch of 3,000 lines is filed once, but gets 409 `already_done` and not its receipt.
- Eight providers that each sent one worker's minutes twice at once. Just one line was paid.
- Killing the server during a batch of 10,000 lines, which left none of it, and starting again in the same time zone and in another.
- 10,000 orders that began in 2000, with batches of 10,000 lines: spread out, in one-minute pieces, all on one worker, and with 10,000 withdrawals. The slowest took 18 s, and the reports of missed visits and takeovers each took under a second.
