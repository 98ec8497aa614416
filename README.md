# Home Help Visit Claims

An HTTP service for an agency on aging. Coordinators order weekly housekeeping, meals and errands for residents, and providers claim for their visits in monthly batches. The service pays each line fully, partly or not at all, with a reason. It also takes alerts that nobody came or nobody answered, and shows which of those need following up, who has been missing visits, and which orders another provider should take over.

## Running it
It needs Postgres 14 or later, with the `btree_gist` extension that comes with it. Set DATABASE_URL to an empty database, and the server creates its tables. HOST and PORT default to 127.0.0.1:8080. Once a claim has been filed, the server won't start under another TIME_ZONE.

```sh
stet build
export ADMIN_TOKEN=$(openssl rand -hex 16)
TIME_ZONE=America/Chicago tmp/main &
```

Set up a provider, order two hours a week, and claim for two and a half:

```sh
call() { curl -s -X "$2" "127.0.0.1:8080$3" -H "Authorization: Bearer $1" ${4:+--json "$4"}; echo; }
admin() { call "$ADMIN_TOKEN" "$@"; }

admin POST /providers '{"name": "Acme"}'
admin POST /providers/1/contracts '{"service": "housekeeping", "starts_on": "2026-01-01",
  "hourly_rate": 24.00, "rounding": "nearest", "step_minutes": 15}'
admin PUT /providers/1/workers/W1 '{"name": "Wanda", "starts_on": "2026-01-01"}'
admin POST /residents '{"name": "Ada", "address": "2 Elm Street"}'
admin POST /orders '{"resident_id": 1, "provider_id": 1, "service": "housekeeping",
  "starts_on": "2026-12-01", "weekly_minutes": 120}'
admin POST /accounts '{"name": "Acme billing", "role": "provider", "provider_id": 1}'
ACME=$(admin POST /accounts/1/token | cut -d'"' -f4)

call "$ACME" POST /batches '{"month": "2026-12", "lines": [{"reference": "A-1", "order_id": 1,
  "worker": "W1", "starts_at": "2026-12-02T09:00:00-06:00", "ends_at": "2026-12-02T11:30:00-06:00"}]}'
admin GET /reports/takeovers
```

The line is paid `partly`, 48.00, for the reason `weekly_limit`. Ada has had no visit since, so her order is listed for a takeover.

## Routes
A provider reads only its own rows. The admin can do all that a coordinator can. Fields marked `?` may be left out.

| Route | Who | Takes |
|-|-|-|
| `GET`, `POST /accounts` | admin | `name`, `role` (`coordinator` or `provider`), `provider_id?` |
| `POST`, `DELETE /accounts/:id/token` | admin | |
| `POST /providers` | coordinator | `name` |
| `POST /providers/:id/contracts`, `PUT /contracts/:id` | coordinator | `service`, `starts_on`, `ends_on?`, `hourly_rate`, `rounding` (`down`, `nearest` or `up`), `step_minutes`, `minimum_minutes?` (0, if left out) |
| `PUT /providers/:id/workers/:worker` | coordinator | `name`, `starts_on`, `ends_on?` |
| `DELETE /providers/:id/workers/:worker/periods/:starts_on` | coordinator | |
| `GET`, `POST /residents`, `PUT /residents/:id` | coordinator | `name`, `address` |
| `GET`, `POST /residents/:id/pauses`, `PUT`, `DELETE /pauses/:id` | coordinator | `starts_on`, `ends_on?`, `reason`, `service?` (all, if left out) |
| `POST /orders`, `DELETE /orders/:id` | coordinator | `resident_id`, `provider_id`, `service`, `starts_on`, `ends_on?`, `weekly_minutes`, `carry_limit_minutes?` (0, if left out) |
| `PUT /orders/:id/amounts` | coordinator | `monday`, `weekly_minutes`, `carry_limit_minutes?` |
| `PUT /orders/:id/start`, `PUT /orders/:id/end` | coordinator | `starts_on`, or `ends_on` (which may be null) |
| `POST /orders/:id/transfer` | coordinator | `provider_id`, `monday` |
| `POST /claims/:id/void` | coordinator | `reason` |
| `POST /orders/:id/alerts` | both | `day`, `kind` (`no_answer`, or from a coordinator `no_show`), `note` |
| `PUT /alerts/:id/outcome` | coordinator | `state` (`upheld` or `dismissed`), `note` |
| `GET /reports/missed-visits`, `/reports/takeovers`, `/reports/follow-ups` | coordinator | |
| `POST /batches` | provider | `month`, `lines`, `withdraws?` (references). A line has `reference`, `order_id`, `worker`, `starts_at`, `ends_at`, and `replaces?` (the reference that it corrects) |
| `GET /providers`, `/contracts`, `/workers`, `/batches`, `/providers/:id/statements` | both | |
| `GET /orders`, `/orders/:id` | both | Filters: `resident_id`, `provider_id` |
| `GET /claims`, `/claims/:id`, `/claims/:id/overlaps` | both | Filters: `batch_id`, `order_id`, `worker`, `reference` |
| `GET /alerts`, `/alerts/:id` | both | Filters: `order_id`, `state` |
| `GET /ledger` | both | Filters: `provider_id`, `claim_id`, `month` |

Lists other than the reports come in pages: pass a reply's `next` as `?after=`. A write that's repeated with the same `Idempotency-Key` header is done once. `/healthz` is for a load balancer.

## How a line is paid
1. A visit is cut at the agency's midnight, and each part belongs to its own day.
2. A part counts only on a day that's ordered, not paused and under contract, with a worker on the provider's roster and no open or upheld no-show. Otherwise the reason is the first that applies of `unknown_order`, `not_ordered`, `paused`, `no_contract`, `worker_not_enrolled` and `disputed`.
3. Each minute of a worker's time goes to the earliest batch that claims it, from any provider. Within a batch it goes to the order with the lowest id, and within that order to the line listed first (`overlap`, `duplicate`).
4. A visit with some minutes that count, but fewer than the contract's minimum, has minutes added to bring it up to that (`minimum`). For this, a worker's lines that touch or share time on one order are one visit. An order's day that lost time to an overlap gets none.
5. An order's time, with those minutes, is added up for the day, and rounded once (`rounding`).
6. Days are paid in order out of the week's amount and any time carried forward (`weekly_limit`).
7. A day's pay is shared by who worked when, and each line gets the share of its own minutes. A visit's added minutes follow its last one, on the same line.

Splitting a visit gains nothing so long as its pieces are in one batch. A piece that's sent in a later batch is a late claim, and loses any minute that was claimed in the meantime. If it loses one to another order, its day isn't rounded up, and gets no minimum. That day then earns no more, but pay can move to this visit from the order's others, so the pieces can earn more than the whole would have. Lines with even a minute between them are two visits, and each gets its own minimum.

A no-show stays on its own order, and doesn't follow its day to another. So if an order is cut short after the event and renewed, even with the same provider, its later no-shows stop standing. Those days can be claimed and paid on the renewal until a coordinator raises them again there.

A correction or a coordinator's change decides the affected claims again, and the ledger gets the difference. NOTES.md has the finer rules and the open questions.

## What's proved, and what isn't
**Proved,** of the calculations, given the rows that they're handed. A proof says nothing of a call that panics, which fails its request and saves nothing.
- *Overlaps.* No minute of a worker's day counts for two visits. A refused visit counts for nothing. Any other loses just the minutes that one before it claimed, and is then given a reason, which is `overlap` exactly when one of those visits is on another order. That visits are taken by batch and then by order is checked on every call.
- *Splitting.* However each batch's visits are cut into lines and listed, every order is left with the same minutes that count, and the same days with an overlap. Given those, every day of the order has the same minutes added, earns the same and uses the same allowance. A visit's pieces then earn just what it does whole if they hold the same minutes, and no more if the order's other lines hold some of them. Two halves never hold a minute that the whole wouldn't, in the first one's place. They leave everyone's minutes and overlaps as they were, unless a claim for the later half's time comes between them.
- *Minimums.* A worker's unbroken time on an order's day, whichever lines it's on, has just what it lacks of the minimum added, on the line that holds its last minute. Nothing is added on a day that's marked as having an overlap. With no minimum, nothing is added, and each minute earns what it adds to the time worked before it. Out of the same allowance, a day never earns less for having a minimum.
- *Prices.* A day is paid its time and any added minutes, rounded as the contract says, or what's left of the allowance if that's less. Money is rounded to the nearest cent. A day that's marked as having an overlap is never rounded up. Its lines' shares add up to its pay, and none is negative.
- *Allowances.* A week with any day due gets the latest amount that has begun. To that it adds what went unused, as far as both its own and the last week's carry limits allow. Over any run of weeks, no more is paid, added minutes included, than was ordered or already saved, so no minute is spent twice. Starting again from an earlier week's balance gives the later days the same allowance.
- *Refusals.* A visit's day is refused exactly when it isn't ordered, is paused, has no contract, has a no-show, or its worker isn't on the roster, and the reason that's given is true. It's `disputed` only if none of the others applies.
- *Verdicts.* The adjustments lead from the minutes claimed to the minutes paid, and a line that isn't paid fully names the one that cost it most. This needs each stored day's uncounted time to have a reason, which is checked whenever a verdict is made.
- *Missed visits.* Every order that's loaded for the report is listed with each week, of the 13 that are judged, in which it had at least four days due and no time worked. However its pauses fall, it has at least one week listed if a run of those weeks had seven days due and no time worked. The last of those weeks ended at most 52 days ago, whatever the provider has or hasn't sent. The order is also listed with each day that's due and has a no-show, from the first of those weeks through today.
- *Takeovers.* An order's own recent no-shows are those on days that are due, in the last 28. A judged week is marked to be skipped in its provider's record exactly when it was missed or short, and has a locked door and no no-show on its days that are due.

**Checked by the database at every commit:** a worker's minute is stored as worked just once, a replaced, withdrawn or voided claim earns nothing, a worker's periods with a provider never share a day, each claim's ledger entries add up to its pay, and no entry is altered.

**Only tested:** finding the right rows to feed those calculations, including the report's orders and minutes, the no-shows that are open or upheld, and the locked doors that are upheld; passing screening's answer on to be paid, and saving and showing the answers; cutting at midnight, and finding each day's minimum; that added minutes hold no worker's time, and count as no help on a report; that the first listed of two duplicates comes first, and that three or more pieces hold no minute that the whole wouldn't; each line's share of the paid minutes, and that each adjustment has the right reason; that a correction or a void leaves everyone paid as if the claim that it ends had never been sent, and a dismissal as if the no-show had never been raised; raising and deciding alerts, and the follow-up list; which days a worker is enrolled on; keeping to one time zone; that no week is listed wrongly, short weeks, the reports' order, and the rest of takeovers, including the no-shows on earlier orders; and who may see what.
- Random histories of batches, corrections, voids, alerts, pauses, contracts, rosters, orders and transfers are compared with a plain model after every step: each line's whole verdict, and all three reports as the months pass.
- Random batches are sent whole, and then cut and shuffled, and their pay is compared, with a minimum and without.
- A provider's replies are compared between two worlds that differ in a pause's reason, in a coordinator's notes on alerts, in a former resident's address, or in another provider's order and claim. NOTES.md has the two things that it can learn.
- Scenes cover simultaneous batches and alerts, crashes, copies of the server in different time zones, and tokens that end while a write waits. Scripts run the built server at full size, and one in slow/, which is run by hand, piles up 800,000 lines.

**Speed.** Changes take turns, across all copies of the server, and reads don't wait for them. On four cores a batch of 10,000 lines took about 8 seconds, and changing the rate of 180,000 claims about a minute. A follow-up list of 500,000 alerts took 5 seconds.
