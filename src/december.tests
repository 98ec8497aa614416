// Helpers for the scenes that follow the owner's worked examples. In those, orders run from
// 2026-09-07 or 2026-11-30, and December's claims are sent on 2027-01-08.
import server/scenarios
import ./scene { Line, Provider, add, admin }

pub fn with_server(steps: fn()) {
  scene.with_server(() => {
    scenarios.move_clock(24h * -52)
    steps()
  })
}

pub fn add_contractor(name: Str) -> Provider {
  Provider { ..scene.add_contractor(name), month: "2026-12" }
}

pub fn add_order(provider: Provider, resident: Str, weekly_minutes: Int = 240) -> Int {
  id = scene.add_resident(resident)
  add(
    admin(),
    "/orders",
    scene.order(provider, id, starts_on: "2026-09-07", weekly_minutes: weekly_minutes),
  )
}

// Two hours a week, for a resident whose weeks before December have nothing to judge.
pub fn add_recent_order(provider: Provider, resident: Str) -> Int {
  add(
    admin(),
    "/orders",
    scene.order(provider, scene.add_resident(resident), starts_on: "2026-11-30"),
  )
}

// `day` is one of 2026's, and the times are Chicago's in winter.
pub fn visit(reference: Str, order_id: Int, from: Str, to: Str, day: Str = "12-02") -> Line {
  Line {
    reference,
    order_id,
    worker: "W1",
    starts_at: "2026-{day}T{from}:00-06:00",
    ends_at: "2026-{day}T{to}:00-06:00",
  }
}
