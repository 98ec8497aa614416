# Home Help Visit Claims

This is an HTTP service for an agency on aging, which buys household help for older residents from outside providers. The agency's coordinators order weekly housekeeping, meals and errands, and the providers claim for their visits in monthly batches. The service pays each line of a batch fully, partly or not at all, with a reason. It also shows coordinators who has been missing visits, which orders another provider should take over, and which reports of a missed visit or an unanswered door they have yet to follow up.

## Running it
The server needs Postgres 14 or later, with the `btree_gist` extension that comes with it. It takes these settings from its environment:
- DATABASE_URL names the database, as in `postgres://user:password@host/database`. The server creates its tables in an empty one.
- ADMIN_TOKEN is the admin's bearer token. The server won't start if it's under 16 bytes.
- TIME_ZONE is the agency's time zone. Once a claim has been filed, the server won't start under another.
- HOST and PORT say where it listens, and default to 127.0.0.1 and 8080.

To try it, run these lines from the project's top. If DATABASE_URL isn't set, `with-database` starts a new, empty Postgres database and sets DATABASE_URL to it. The last line waits until the server answers.

```sh
stet build
export ADMIN_TOKEN=$(openssl rand -hex 16) TIME_ZONE=America/Chicago
DATA=$(mktemp -d) kit/bin/with-database tmp/main &
SERVER=$!
curl -sf --retry 60 --retry-delay 1 --retry-all-errors 127.0.0.1:8080/healthz; echo
```

Then, in the same shell, set up a provider, order two hours a week, and claim for two and a half. The ids are those that an empty database gives.

```sh
call() { curl -s -X "$2" "127.0.0.1:8080$3" -H "Authorization: Bearer $1" ${4:+--json "$4"}; echo; }
admin() { call "$ADMIN_TOKEN" "$@"; }

admin POST /providers '{"name": "Acme"}'
admin POST /providers/1/contracts '{"service": "housekeeping", "starts_on": "2026-01-01",
  "hourly_rate": 24.00, "rounding": "nearest", "step_minutes": 15}'
admin PUT /providers/1/workers/W1 '{"name": "Wanda", "starts_on": "2026-01-01"}'
admin POST /residents '{"name": "Ada", "address": "2 Elm Street"}'
admin POST /orders '{"resident_id": 1, "provider_id": 1, "service": "housekeeping",
  "starts_on": "2026-12-01", "weekly_minutes": 120}'
admin POST /accounts '{"name": "Acme billing", "role": "provider", "provider_id": 1}'
ACME=$(admin POST /accounts/1/token | cut -d'"' -f4)

call "$ACME" POST /batches '{"month": "2026-12", "lines": [{"reference": "A-1", "order_id": 1,
  "worker": "W1", "starts_at": "2026-12-02T09:00:00-06:00", "ends_at": "2026-12-02T11:30:00-06:00"}]}'
admin GET /reports/takeovers
kill $SERVER
```

The batch's reply says that the line is paid `partly`, 48.00, for the reason `weekly_limit`. Ada has had no visit since, so the report lists her order for a takeover.

## Terms
- An *order* asks one provider for so many minutes a week of one service, for one resident. That number is its *amount*, and weeks run from Monday to Sunday.
- A day is *due* if it's within the order's dates and the resident's help isn't paused.
- A week's *allowance* is its amount, plus any unused time that the order lets it carry from the week before.
- A provider's *contract* for a service gives its hourly rate, how time is rounded, and any *minimum* that a visit is paid for. Its *roster* says which workers it has on which days.
- A *line*, or *claim*, gives one worker's time on one order. Its *verdict* says what it earns, and lists the *adjustments* that lead from the minutes claimed to the minutes paid.
- A minute *counts* if it's accepted as time worked, even if the allowance then leaves it unpaid.
- An *alert* reports that nobody came (a *no-show*, `no_show`), or that the worker wasn't let in (`no_answer`). It's open until a coordinator upholds or dismisses it. A no-show *stands* while it's open or upheld and its day is due. A *locked door* is an upheld `no_answer`.

## Routes
A provider reads only its own rows, and sees only the part of a pause that's within its order's dates. The admin can do all that a coordinator can. Fields marked `?` may be left out.

| Route | Who | Takes |
|-|-|-|
| `GET`, `POST /accounts` | admin | `name`, `role` (`coordinator` or `provider`), `provider_id?` |
| `POST`, `DELETE /accounts/:id/token` | admin | |
| `POST /providers` | coordinator | `name` |
| `POST /providers/:id/contracts`, `PUT /contracts/:id` | coordinator | `service`, `starts_on`, `ends_on?`, `hourly_rate`, `rounding` (`down`, `nearest` or `up`), `step_minutes`, `minimum_minutes?` (0, if left out) |
| `PUT /providers/:id/workers/:worker` | coordinator | `name`, `starts_on`, `ends_on?` |
| `DELETE /providers/:id/workers/:worker/periods/:starts_on` | coordinator | |
| `GET`, `POST /residents`, `PUT /residents/:id` | coordinator | `name`, `address` |
| `GET`, `POST /residents/:id/pauses`, `PUT`, `DELETE /pauses/:id` | coordinator | `starts_on`, `ends_on?`, `reason`, `service?` (all, if left out) |
| `POST /orders`, `DELETE /orders/:id` | coordinator | `resident_id`, `provider_id`, `service`, `starts_on`, `ends_on?`, `weekly_minutes`, `carry_limit_minutes?` (0, if left out) |
| `PUT /orders/:id/amounts` | coordinator | `monday`, `weekly_minutes`, `carry_limit_minutes?` |
| `PUT /orders/:id/start`, `PUT /orders/:id/end` | coordinator | `starts_on`, or `ends_on` (which may be null) |
| `POST /orders/:id/transfer` | coordinator | `provider_id`, `monday` |
| `POST /claims/:id/void` | coordinator | `reason` |
| `POST /orders/:id/alerts` | both | `day`, `kind` (`no_answer`, or from a coordinator `no_show`), `note` |
| `PUT /alerts/:id/outcome` | coordinator | `state` (`upheld` or `dismissed`), `note` |
| `GET /reports/missed-visits`, `/reports/takeovers`, `/reports/follow-ups` | coordinator | |
| `POST /batches` | provider | `month`, `lines`, `withdraws?` (references). A line has `reference`, `order_id`, `worker`, `starts_at`, `ends_at`, and `replaces?` (the reference that it corrects) |
| `GET /providers`, `/contracts`, `/workers`, `/batches`, `/providers/:id/statements` | both | |
| `GET /orders`, `/orders/:id` | both | Filters: `resident_id`, `provider_id` |
| `GET /claims`, `/claims/:id`, `/claims/:id/overlaps` | both | Filters: `batch_id`, `order_id`, `worker`, `reference` |
| `GET /alerts`, `/alerts/:id` | both | Filters: `order_id`, `state` |
| `GET /ledger` | both | Filters: `provider_id`, `claim_id`, `month` |

Lists other than the reports come in pages: pass a reply's `next` as `?after=`. A write that's repeated with the same `Idempotency-Key` header is done once. The exception is `POST /accounts/:id/token`: tokens aren't stored, so a repeat makes a new one, and the first stops working. `GET /healthz` is for a load balancer, and needs no token.

## How a line is paid
1. A line is cut at the agency's midnight, and each part belongs to its own day.
2. A part counts only on a day that's ordered, not paused and under contract, with a worker on the provider's roster and no open or upheld no-show. Otherwise the reason is the first that applies of `unknown_order`, `not_ordered`, `paused`, `no_contract`, `worker_not_enrolled` and `disputed`.
3. Each minute of a worker's time goes to the earliest batch that claims it, from any provider. Within a batch it goes to the order with the lowest id, and within that order to the line listed first. A line's lost time is an `overlap` if some of it counts on another order, and otherwise a `duplicate`. An order's day on which any line has the reason `overlap` is a *day with an overlap*.
4. A *visit* is one worker's time that counts on one order and day, until a break of 60 minutes or more. A break is neither paid nor counted. A visit that's shorter than the contract's minimum has minutes added to bring it up to that (`minimum`), unless it's on a day with an overlap.
5. An order's time, with those minutes, is added up for the day, and rounded once (`rounding`). A day with an overlap is never rounded up.
6. Days are paid in order out of the week's allowance (`weekly_limit`).
7. A day's pay is shared by who worked when, and each line gets the share of its own minutes. A visit's added minutes follow its last one, on the same line.

Splitting a visit gains nothing so long as its pieces are in one batch. A piece that's sent in a later batch is a late claim, and loses any minute that was claimed in the meantime. If it loses one to another order, its day isn't rounded up, and gets no minimum. That day then earns no more, but pay can move to this visit from the order's others, so the pieces can earn more than the whole would have. Lines an hour apart are two visits, and each gets its own minimum, as does each side of midnight.

A no-show stays on its own order, and doesn't follow its day to another. So if an order is cut short after the event and renewed, even with the same provider, its later no-shows stop standing. Those days can be claimed and paid on the renewal until a coordinator raises them again there.

A correction or a coordinator's change decides the affected claims again, and the ledger gets the difference.

## How the reports judge an order
Claims come monthly, so a week can't be judged at once. A month can be judged once its provider sends a batch for it after its end, or else from the 16th of the next month. The reports cover the last 13 whole weeks that can be judged.

*Help* is time that counts, except on an order's day with a locked door. Such time is still paid, but it isn't the resident's *last visit*, which is the order's last day with any help. An alert has no time of day, so the service can't tell whether the worker was let in later. A real visit on that order and day is left out too.

A week is *missed* if it had no help, and *short* if it had under three quarters of its amount, in proportion to the days due. A week with fewer than four days due is *excused*, until such weeks add up to seven days due, within 13 weeks and with no fuller week between them. A provider's *track record* is made of its orders' weeks that weren't excused, and it skips a missed or short week that has a locked door on a day that's due, and no standing no-show.

If an order ends without ever having had any help, each of its weeks with a day due is missed, once the week of its last day can be judged. But the report keeps to its 13 weeks. So an order with three days due, and then a pause of several months until its end, is never listed.

NOTES.md has the rules that must always hold, and the finer ones.

## What's proved, and what isn't
### Proved
`stet prove` shows that these rules hold for the calculations, provided that they're handed the right rows. A proof says nothing of a call that panics, which fails its request and saves nothing.
- *Refusals.* On one of the provider's own orders, a line's day is refused exactly when it isn't ordered, is paused, has no contract, has a no-show, or its worker isn't on the roster. The reason that's given is true, and is `disputed` only if none of the others applies.
- *Overlaps.* No minute of a worker's day counts for two lines. A refused line counts for nothing, and blocks no other. Any other line loses just the minutes that an earlier one claimed. Its reason is `overlap` if any of those minutes counts on another order, and otherwise `duplicate`. That "earlier" goes by batch and then by order is checked on every call.
- *Repeats.* A line whose minutes all count for earlier lines on its own order is a `duplicate`, and changes no other line's minutes or overlaps. That their pay is then the same is only tested.
- *Minimums.* A short visit gets just the minutes that it lacks, on the line that holds its last minute. A break of under 60 minutes never earns a second minimum. Nothing is added on a day with an overlap, or under a contract with no minimum. A minimum never lowers a day's pay out of the same allowance, though it can leave less for later days.
- *Prices.* A day is paid its time and any added minutes, rounded as the contract says, or what's left of the allowance if that's less. A day with an overlap is never rounded up. Money is rounded to the nearest cent. The lines' shares add up to the day's pay, and none is negative.
- *Allowances.* A week with any day due gets the latest amount that has begun. It also gets the unused time that both its own and the last week's carry limits allow. No more is ever paid, added minutes included, than was ordered or already saved. When only the later weeks are decided again, they get the same allowance as if all had been.
- *Splitting within a batch.* However a batch's visits are cut into lines and listed, each day of each order keeps the same minutes, gets the same minutes added, earns the same and uses the same allowance. A visit's pieces earn no more than the whole, so long as they hold no minute that it wouldn't. That two pieces hold no such minute is proved, and for three or more it's only tested.
- *Splitting across batches.* Two halves of a line never hold a minute that the whole wouldn't, had it been sent with the first. Everyone keeps the same minutes and overlaps, unless another claim for the later half's time comes between the two. In that case the halves can earn more than the whole.
- *Verdicts.* The minutes claimed and the adjustments add up to the minutes paid, and a line that isn't paid fully names the adjustment that cost it most. That all uncounted time was stored with a reason is checked whenever a verdict is made.
- *Missed visits.* The report covers 13 weeks, of which the last ended at most 52 days ago, whatever the provider has or hasn't sent. It lists each of an order's weeks that had at least four days due and no help. However the pauses fall, it lists at least one week if a run of them had seven days due and no help. If an order ended by the last of those weeks and has no last visit, it lists each of them that had even one day due. It also lists each due day that has a no-show, from the first of those weeks through today. All this is for each order, so one visit on an order of a few days can keep it off the report.
- *Takeovers.* Two things that the takeover list goes by are proved. An order's own recent no-shows are those on due days in the last 28. And a provider's track record skips a week exactly when it was missed or short, and its due days have a locked door and no no-show.

### Checked by the database
At every commit, the database checks that a worker's minute is stored as worked just once, and that a replaced, withdrawn or voided claim earns nothing. It also checks that a worker's periods with a provider never share a day, that each claim's ledger entries add up to its pay, and that no entry is altered.

### Only tested
`stet test --scripts` tests these, and nothing proves them.
- *The calculations are handed the right rows.* The service finds the reports' orders, minutes and last visits, the no-shows that stand, and the locked doors. It finds each day's contract, and so its rate, rounding and minimum, and the days on which a worker is enrolled. It cuts lines at midnight, and keeps to one time zone.
- *Their answers are used rightly.* The minutes that count, and the days with an overlap, are passed on to be paid. The results are saved and shown.
- *The rest of a verdict is right.* A line on an unknown order, or on another provider's, earns nothing. The first refusal is named when several apply, and the first listed of two duplicates keeps the time. Each line gets its share of the paid minutes, and each adjustment has the right reason.
- *A locked door is no help.* Time on a day with one isn't counted on a report, and isn't a last visit.
- *Added minutes and breaks aren't work.* They hold no worker's time, and count as no help on a report.
- *Mistakes can be undone.* A correction or a void leaves everyone paid as if the claim had never been sent, and a dismissal as if the no-show had never been raised.
- *Alerts are followed up.* They're raised and decided as NOTES.md says, and the follow-up list has each one that's open.
- *The rest of the reports is right.* No week is listed wrongly, the short weeks are listed, and the items come in order. The takeover list has the right orders, counting the no-shows on earlier ones, and the right providers to take them.
- *Each caller sees and changes only what it may.*

The tests work in these ways:
- Random histories of batches, corrections, voids, alerts, pauses, contracts, rosters, orders and transfers are compared with a plain model after every step. The comparison covers each line's whole verdict, and all three reports as the months pass.
- Random batches are sent whole, and then cut and shuffled, and their pay is compared, with a minimum and without. Others are sent again in pieces, which has to change no verdict.
- A provider's replies are compared between two worlds that differ in a pause's reason, in pauses outside its order's dates, in a coordinator's notes on alerts, in a former resident's address, or in another provider's order and claim. NOTES.md has the two things that it can learn.
- Other tests send batches and alerts at the same time, crash the server, start copies of it in different time zones, and end tokens while a write waits. Scripts run the built server at full size, and one in slow/, which is run by hand, piles up 800,000 lines.

## Speed
Changes take turns, across all copies of the server, and reads don't wait for them. These times were measured on four cores, with Postgres on the same machine. A batch of 10,000 lines took about 10 seconds, and changing the rate of 180,000 claims about a minute and a half. With 45,000 orders and 315,000 alerts, the missed-visits and takeover reports each took under 2 seconds. So did a follow-up list of 500,000 alerts.
