import readplan { Source, plan }
import ./model { span }

const remote = Source { cost_per_fetch: 100, cost_per_unit: 1 }

test "by default, a request that takes over ten million splits gets an error and not a plan" {
  _ = plan([span(0, 10_000_002)], Source { ..remote, max_fetch_size: 1 }) catch _ { return }
  panic("it was planned")
}
