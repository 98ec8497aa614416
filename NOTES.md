# Notes

## Rules that must always hold
1. A worker is never paid for being in two homes at once, even by way of two providers.
2. Splitting a visit into several lines never increases its pay. However a batch's visits are cut into lines, and wherever the pieces are listed, no order's pay changes, and no visit earns more than it would whole, in the place of its first-listed piece. A piece in a later batch is a late claim.
3. A break of under an hour, on one order and day, never earns a second minimum.
4. A line that only repeats time that counts on its own order never changes another's pay.
5. Once a claim is corrected or voided, or a no-show is dismissed, everyone is paid as if that claim or no-show had never been sent.
6. No week is paid beyond what was ordered, added minutes included, and unused hours carry forward only when the order allows it.
7. Nothing is paid for an order's day that's paused or not ordered, or while a no-show stands on it, however or whenever it's claimed. Every minute that isn't paid has a reason.
8. Enrolling a worker for days outside her existing periods never changes whether she was enrolled on any other day.
9. A resident who gets no help is shown to the coordinators, even if the provider sends nothing at all. However short an order is, if it had days due and ends with no help, it's shown as missed while any of those days is in the report's 13 weeks.
10. Neither added minutes nor a locked door ever counts as help.
11. An alert stays on the follow-up list until a coordinator decides it, whatever happens to its order and whatever the provider sends.
12. A provider never sees or changes another provider's orders or claims. It never sees a note that a coordinator wrote on an alert, and learns nothing of a resident's pauses on days outside its own orders.

## Other rules
### Accounts
- Once a token has been revoked or replaced, nothing more is saved with it. A write that was waiting its turn gets 401, and the admin's request waits for one that has begun.
- A provider may learn two things of another's claims. An `overlap` shows that its worker was claimed elsewhere, so with short lines it can map that worker's other hours to the minute. And gaps in ids show how many rows others have.

### Claims
- A batch is refused whole, naming the field, if a line has impossible times, reuses a reference, or corrects a claim that doesn't stand. Every other fault gets a verdict on its line.
- A batch has up to 10,000 lines and 10,000 withdrawals, and a month may have any number of batches. Lines may be from any month, but a provider can have at most 10,000 standing on any one day (`day_is_full`). There's no other quota.
- There's no deadline for claims or corrections.
- A line's time is over, lasts at most 24 hours, and starts and ends on whole minutes. Dates are in the years 2000 to 2999.
- A reference has 1 to 64 bytes, and a provider uses it once, ever.
- A worker is known across providers by the number that the agency assigns, of up to 32 capital letters and digits. One person who is given two numbers counts as two workers.
- Several lines of one batch may replace the same claim. A correction counts as filed when it arrives, so it can lose overlapping minutes that the original held. It replaces the original even if it earns nothing.
- A coordinator can void a standing claim, with a `reason` of 1 to 200 characters. Its state becomes `voided`, and it shows `void_reason`, also to its provider. The provider may claim that time again, as a new line.
- Voiding a correction doesn't bring back the claim that it replaced.
- Voiding, correcting or withdrawing a claim that doesn't stand gets 409 `already_corrected`.
- A line that's only over the weekly limit still holds its worker's time.
- A worker's minute is paid once even for two orders in the same home. Two workers on one order at once are both paid, out of the same allowance.
- A verdict that was stored under an older rule stands until its claim is next decided. Its `overlap` is only decided again when a change reaches that worker's day.
- A line with an unknown order stays unpaid until it's corrected, even if an order later gets that id.
- Meals are paid by time, like housekeeping and errands.
- A contract that rounds up may pay for more minutes than the clock shows: 60 visits of a minute each, to 60 homes in one hour, are paid 15 hours at a 15-minute step.
- A day's pay goes to its workers in the order of their first minute that counts, with a tie going to the number that sorts first. Each worker's minutes are paid in order of time, whichever lines they're on, and a line gets what its minutes add to the total. So a line can earn nothing because an earlier one was already rounded up.
- A line is paid `fully` if its paid minutes are at least those claimed, so one that's rounded down is paid `partly`. Half a step and half a cent round up.
- The service moves no money. It keeps a ledger and monthly statements of what's owed.
- A ledger entry's `cause` is `void` for all that a void changes on its claim's order, and `alert` for all that raising or deciding a no-show changes on its order. It's `overlap` when the change was to another order, and took or freed the worker's time.
- A change in pay goes on the statement of the month in which the change is made, and can make that statement negative. One that's running at midnight can still add to the month that has just ended.

### Minimums
- A contract's `minimum_minutes` is a whole number from 0 to 240. Sending a contract again without it takes its minimum away.
- A visit goes on through a short break whichever lines and batches it's on, and wherever its worker goes in between. Neither the break nor any added minutes hold her time.
- A verdict shows added minutes as `minimum`, just before any `rounding`, even if rounding or the weekly limit takes them away again.

### The time zone
- Any claim fixes TIME_ZONE, even one that no longer stands. A server that refuses to start names both zones, and an alias such as US/Central counts as another zone. A database that has no zone stored takes that of its next start.
- If copies were started under different zones before there were claims, the first to file one fixes the zone. The others then refuse batches, with 503 `wrong_time_zone`.

### Rosters
- A worker may have several periods with a provider. A new one replaces, whole, each of those that shares a day with it, and its name applies to the rest too.
- `GET /workers` has a row for each period, a worker's earliest first.

### Orders
- A claim's days are fixed when it's filed, by TIME_ZONE.
- A week that's wholly paused gets none of its amount, and keeps what was carried.
- A resident's orders for one service never share a week, and a provider's contracts for one service never share a day.
- Changing a contract's rate, rounding or minimum prices all of its claims again. For a new rate from a date, end the contract and add another. Its service can't be changed (400).
- An order is placed or transferred only to a provider that has a contract on its first day.
- A transfer takes effect on a Monday after the order's start. Amounts and pauses go with it, and carried time doesn't.
- An order can be deleted only while no claim stands on it (409 `has_claims`), and it has no alert, even a dismissed one (409 `has_alerts`).
- In a provider's view of an order, a pause that began earlier starts on the order's first day. One that runs past the order's last day, or has no end, ends on that day. Coordinators see whole pauses.
- A provider sees its residents' names, addresses and paused dates, but not the reason for a pause. Once an order's last day has passed, its provider's view of it has no `address`.

### Alerts
- Raising an alert is refused, in this order, for a provider's `no_show` (403), a future day (400), an order that the caller can't see (404), a day that's paused or not ordered (409 `not_due`), and a second of its kind for that order and day, even if the first was dismissed (409 `already_reported`).
- A coordinator may change an alert's outcome at any time, which replaces the `outcome_note`, but it's never open again. Both notes have 1 to 200 characters.
- A provider sees every alert on its own orders, but a `note` only if one of its own accounts wrote it, and never an `outcome_note`.
- An alert stays on its own order through pauses, new dates and transfers.
- A `no_answer` changes no pay and no overlap.

### Reports
- The follow-up list has every open alert, with its `resident`, `provider_id` and `service`. Each `no_answer` comes first, then the earliest day, then the lowest id.
- `claims_overdue` is true until the provider has sent a batch for the judged month after that month's last whole week.
- `no_show_days` has the days of an order's standing no-shows, earliest first, from the first of its 13 weeks through today. An order with any is on the missed-visits report at once, and they don't affect its place there.
- An order is listed for a takeover for the first of these that holds: three of its last four judged weeks were short or missed (`missing_visits`), three no-shows stand in the last 28 days, counting today (`no_shows`), or its provider has no contract for next Monday (`no_contract`).
- A renewal starts with a clean record of weeks. But the no-shows on all earlier orders for the same resident, service and provider count toward its three, though they aren't in its `no_show_days`.
- A week that a provider's track record skips is left out of the last four judged weeks and of `percent_met`. It still shows in `missed_weeks` or `short_weeks`.
- A takeover lists up to five other providers that have a contract for the service, by their share of weeks met and then by price. One with no record ranks as if it met half.
- An order leaves the takeover list once it ends before next Monday, or a later order for the same help, with another provider, starts at most 28 days after today.
