// Times the requests of one interrupt, and keeps records of its worst delays.
import ./controller { Controller }
import ./delay { Delay, Record }
import ./events { Cycles, Line }
import ./histogram { Histogram }
import ./ledger { Time }

pub data Totals {
  requests: Int,  // Each one has been served, was lost or is pending.
  lost: Int,      // These merged into a request that was already pending.
  is_pending: Bool,
  latencies: Histogram,  // It has one for each request that was served.
}

pub type Watch {
  line: Line,
  requests: Int = 0,
  lost: Int = 0,
  is_pending: Bool = false,
  latencies: Histogram = Histogram(),
  current: Record = Record {},
  worst: List<Record>,  // The longest comes first. A record that's still unused has 0 cycles.
}
  claim @requests == @latencies.count + @lost + Int(@is_pending)

pub fn Watch.new(line: Line, kept: Size) -> Watch {
  Watch { line, worst: List.filled(kept, Record {}) }
}

pub fn Watch.request(edit self, at: Time, cpu: Controller) {
  claim @is_pending and @requests == old @requests + 1
  claim if old @is_pending {
    @lost == old @lost + 1 and @current.requested_at == min(old @current.requested_at, at)
  } else {
    @lost == old @lost and @current.requested_at == at
  }

  @requests += 1
  if @is_pending {
    @lost += 1
    @current.lost += 1

    // Requests within one step may be reported in any order, so this one may have been the first.
    @current.requested_at = min(@current.requested_at, at)
    return
  }

  @is_pending = true
  @current.requested_at = at
  @current.lost = 0
  @current.first_step = cpu.last_step
  @current.before = cpu.ledger
}

// Ends the pending request's wait, once the controller has entered its handler.
pub fn Watch.serve(edit self, cpu: Controller) {
  require @is_pending

  cycles = Cycles(cpu.now() - @current.requested_at)
  @is_pending = false
  @latencies.add(cycles)

  place = @worst.find_where(record => record.cycles() < cycles) else return
  @current.finish(@line, cpu, is_served: true)

  // Each record from here on moves down one place, and the one that drops out is used next.
  for edit record in @worst[place..] { swap(edit record, edit @current) }
}

pub fn Watch.totals(self) -> Totals {
  Totals { requests: @requests, lost: @lost, is_pending: @is_pending, latencies: @latencies }
}

pub fn Watch.worst_delays(self, cpu: Controller) -> List<Delay> {
  @worst.filter(record => record.is_served).map(record => record.explain(@line, cpu))
}

pub fn Watch.pending_delay(self, cpu: Controller) -> Delay? {
  if not @is_pending { return none }
  var record = copy @current
  record.finish(@line, cpu, is_served: false)
  record.explain(@line, cpu)
}
