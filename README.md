# Home Help Visit Claims

An HTTP service for an agency on aging. Coordinators order weekly housekeeping, meals and errands for residents, and providers claim for their visits in monthly batches. The service pays each line fully, partly or not at all, with a reason. It also shows who has been missing visits, and which orders another provider should take over.

## Running it
It needs Postgres 14 or later, with the `btree_gist` extension that comes with it. Set DATABASE_URL to an empty database, and the server creates its tables. HOST and PORT default to 127.0.0.1:8080.

```sh
stet build
export ADMIN_TOKEN=$(openssl rand -hex 16)
TIME_ZONE=America/Chicago tmp/main &
```

Set up a provider, order two hours a week, and claim for two and a half:

```sh
call() { curl -s -X "$2" "127.0.0.1:8080$3" -H "Authorization: Bearer $1" ${4:+--json "$4"}; echo; }
admin() { call "$ADMIN_TOKEN" "$@"; }

admin POST /providers '{"name": "Acme"}'
admin POST /providers/1/contracts '{"service": "housekeeping", "starts_on": "2026-01-01",
  "hourly_rate": 24.00, "rounding": "nearest", "step_minutes": 15}'
admin PUT /providers/1/workers/W1 '{"name": "Wanda", "starts_on": "2026-01-01"}'
admin POST /residents '{"name": "Ada", "address": "2 Elm Street"}'
admin POST /orders '{"resident_id": 1, "provider_id": 1, "service": "housekeeping",
  "starts_on": "2026-12-01", "weekly_minutes": 120}'
admin POST /accounts '{"name": "Acme billing", "role": "provider", "provider_id": 1}'
ACME=$(admin POST /accounts/1/token | cut -d'"' -f4)

call "$ACME" POST /batches '{"month": "2026-12", "lines": [{"reference": "A-1", "order_id": 1,
  "worker": "W1", "starts_at": "2026-12-02T09:00:00-06:00", "ends_at": "2026-12-02T11:30:00-06:00"}]}'
admin GET /reports/takeovers
```

The line is paid `partly`, 48.00, for the reason `weekly_limit`. Ada has had no visit since, so her order is listed for a takeover.

## Routes
A provider reads only its own rows. The admin can do all that a coordinator can. Fields marked `?` may be left out.

| Route | Who | Takes |
|-|-|-|
| `GET`, `POST /accounts` | admin | `name`, `role` (`coordinator` or `provider`), `provider_id?` |
| `POST`, `DELETE /accounts/:id/token` | admin | |
| `POST /providers` | coordinator | `name` |
| `POST /providers/:id/contracts`, `PUT /contracts/:id` | coordinator | `service`, `starts_on`, `ends_on?`, `hourly_rate`, `rounding` (`down`, `nearest` or `up`), `step_minutes` |
| `PUT /providers/:id/workers/:worker` | coordinator | `name`, `starts_on`, `ends_on?` |
| `GET`, `POST /residents`, `PUT /residents/:id` | coordinator | `name`, `address` |
| `GET`, `POST /residents/:id/pauses`, `PUT`, `DELETE /pauses/:id` | coordinator | `starts_on`, `ends_on?`, `reason`, `service?` (all, if left out) |
| `POST /orders`, `DELETE /orders/:id` | coordinator | `resident_id`, `provider_id`, `service`, `starts_on`, `ends_on?`, `weekly_minutes`, `carry_limit_minutes?` (0, if left out) |
| `PUT /orders/:id/amounts` | coordinator | `monday`, `weekly_minutes`, `carry_limit_minutes?` |
| `PUT /orders/:id/start`, `PUT /orders/:id/end` | coordinator | `starts_on`, or `ends_on` (which may be null) |
| `POST /orders/:id/transfer` | coordinator | `provider_id`, `monday` |
| `GET /reports/missed-visits`, `/reports/takeovers` | coordinator | |
| `POST /batches` | provider | `month`, `lines`, `withdraws?` (references). A line has `reference`, `order_id`, `worker`, `starts_at`, `ends_at`, and `replaces?` (the reference that it corrects) |
| `GET /providers`, `/contracts`, `/workers`, `/batches`, `/providers/:id/statements` | both | |
| `GET /orders`, `/orders/:id` | both | Filters: `resident_id`, `provider_id` |
| `GET /claims`, `/claims/:id`, `/claims/:id/overlaps` | both | Filters: `batch_id`, `order_id`, `worker`, `reference` |
| `GET /ledger` | both | Filters: `provider_id`, `claim_id`, `month` |

Lists other than the reports come in pages: pass a reply's `next` as `?after=`. A write that's repeated with the same `Idempotency-Key` header is done once. `/healthz` is for a load balancer.

## How a line is paid
1. A visit is cut at the agency's midnight, and each part belongs to its own day.
2. A part counts only on a day that's ordered, not paused and under contract, with a worker on the provider's roster. Otherwise the reason is `unknown_order`, `not_ordered`, `paused`, `no_contract` or `worker_not_enrolled`.
3. Each minute of a worker's time goes to the claim that was filed first, by any provider (`overlap`, `duplicate`).
4. An order's time is added up for the day, and rounded once (`rounding`).
5. Days are paid in order out of the week's amount and any time carried forward (`weekly_limit`).

A correction or a coordinator's change decides the affected claims again, and the ledger gets the difference. NOTES.md has the finer rules and the open questions.

## What's proved, and what isn't
**Proved,** of the calculations in src/rules/:
- No minute of a worker's day counts for two visits. A refused visit counts for nothing. Any other loses just the minutes that an earlier one claimed, and is then given a reason.
- However a day's time on an order is cut into lines, it earns the same and uses the same allowance. Two halves of a visit that are paid one after the other earn what the whole does.
- Time is rounded as the contract says, and money to the nearest cent. A day that's marked as having an overlap is never rounded up.
- A week is never paid beyond its amount plus its carry limit, and that limit is zero unless the order allows carrying.
- A visit's day is refused exactly when it isn't ordered, is paused, has no contract, or its worker isn't on the roster.
- A week with at least four days due and no time worked is marked as missed.

**Checked by the database at every commit:** a worker's minute is stored as worked just once, a replaced or withdrawn claim earns nothing, each claim's ledger entries add up to its pay, and no entry is altered.

**Only tested:** finding the right rows to feed those calculations, passing each one's answer to the next, and saving and showing their answers; cutting at midnight; which amount applies to a week, and exactly how much is carried; that splitting a visit leaves its counted minutes alone; that a correction leaves everyone paid as if the original had never been sent; the reports; and who may see what. The tests include random histories compared with a plain model, simultaneous batches, and crashes.

**Speed.** Changes take turns, across all copies of the server. On four cores a batch of 10,000 lines took about 8 seconds, and changing the rate of 180,000 claims about a minute.
