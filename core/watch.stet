// Times the requests of one interrupt.
import ./controller { Controller, Time }
import ./events { Cycles }
import ./histogram { Histogram }

pub data Totals {
  requests: Int,  // Each one has been served, was lost or is pending.
  lost: Int,      // These merged into a request that was already pending.
  is_pending: Bool,
  latencies: Histogram,  // It has one for each request that was served.
}

pub type Watch {
  requests: Int = 0,
  lost: Int = 0,
  is_pending: Bool = false,
  requested_at: Time = 0,
  latencies: Histogram,
}
  claim @requests == @latencies.count + @lost + Int(@is_pending)

pub fn Watch.new() -> Watch { Watch { latencies: Histogram() } }

pub fn Watch.request(edit self, at: Time) {
  claim @is_pending and @requests == old @requests + 1
  claim if old @is_pending {
    @lost == old @lost + 1 and @requested_at == min(old @requested_at, at)
  } else {
    @lost == old @lost and @requested_at == at
  }

  @requests += 1
  if @is_pending {
    @lost += 1

    // Requests within one step may be reported in any order, so this one may have been the first.
    @requested_at = min(@requested_at, at)
    return
  }

  @is_pending = true
  @requested_at = at
}

// Ends the pending request's wait, once the controller has entered its handler.
pub fn Watch.serve(edit self, cpu: Controller) {
  require @is_pending

  @is_pending = false
  @latencies.add(Cycles(cpu.now - @requested_at))
}

pub fn Watch.totals(self) -> Totals {
  Totals { requests: @requests, lost: @lost, is_pending: @is_pending, latencies: @latencies }
}
