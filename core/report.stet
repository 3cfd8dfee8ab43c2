// Writes an investigator's findings for a person to read.
import unicode { Align }
import ../latency { Investigator }
import ./leaderboard { Blockage }
import ./delay { Activity, Cause, Delay, Row }
import ./events { Address, Line }
import ./histogram { Histogram }

const bar_width = 30

pub fn hex_address(address: Address) -> Text { "0x{address.hex(4)}" }

pub data Report { subject: read Investigator, locate: fn(Address) -> Text }

pub fn Report.summary(self) -> Text {
  var rows: List<List<Text>> = [
    [
      "interrupt", "priority", "requests", "lost", "best", "mean", "worst", "estimate",
      "pending for",
    ],
  ]

  for line, interrupt in @subject.interrupts {
    totals = @subject.totals(line)
    rows.push([
      interrupt.name,
      "{interrupt.priority}",
      "{totals.requests}",
      "{totals.lost}",
      cell(totals.latencies.shortest()),
      totals.latencies.mean().map(mean => mean.to_fixed(1)) else "-",
      cell(totals.latencies.longest()),
      cell(@subject.estimate(line)?.cycles),
      cell(@subject.pending_delay(line)?.cycles),
    ])
  }

  unicode.format_table(rows, [Align.left] + List.filled(rows[0].size - 1, Align.right))
}

pub fn Report.details(self, line: Line) -> Text {
  interrupt = @subject.interrupts[line]
  var text = "== {interrupt.name}: line {line}, priority {interrupt.priority} ==\n"
  text.add(section("Latencies, in cycles", bars(@subject.totals(line).latencies)))
  text.add(section("Longest blockages", @blockage_table(@subject.longest_blockages(line))))
  if @subject.estimate(line) is some(estimate) {
    qualifier = if estimate.blockage.is_ongoing { "at least " } else { "" }
    text.add("  A request as the longest began would wait {qualifier}{cycles(estimate.cycles)}.\n")
  }

  if @subject.pending_delay(line) is some(pending) { text.add(@explain("Still pending", pending)) }
  for at, worst in @subject.worst_delays(line) { text.add(@explain("Delay {at + 1}", worst)) }
  text
}

fn bars(latencies: Histogram) -> Text {
  buckets = latencies.buckets()
  tallest = buckets.map(bucket => bucket.count).max() else return ""
  var rows = List<List<Text>>()
  for bucket in buckets {
    end = if bucket.longest == bucket.shortest { "" } else { "-{bucket.longest}" }
    bar = "#".repeat((bucket.count * bar_width).ceil_div(tallest))
    rows.push(["{bucket.shortest}{end}", "{bucket.count}", bar])
  }

  unicode.format_table(rows, [:right, :right])
}

fn Report.blockage_table(self, longest: [Blockage]) -> Text {
  var rows = List<List<Text>>()
  for blockage in longest {
    start = "{if blockage.is_ongoing { "ongoing since" } else { "from" }} cycle {blockage.start}"
    rows.push([cycles(blockage.cycles), start, @cause_name(blockage.culprit)])
  }

  unicode.format_table(rows, [:right])
}

fn Report.explain(self, title: Str, late: Delay) -> Text {
  var heading = "{title}: {cycles(late.cycles)} from cycle {late.requested_at}"
  if late.lost > 0 {
    heading.add(", with {late.lost.with_noun("request", "requests")} lost")
  }

  if late.cycles == 0 { return "\n{heading}\n" }

  var causes = List<List<Text>>()
  for share in late.causes { causes.push(["{share.cycles}", @cause_name(share.cause)]) }
  section(heading, "{unicode.format_table(causes, [:right])}\n{@listing_table(late.listing)}")
}

// An instruction that ran several times for the same cause gets one row, so that loops stay short.
fn Report.listing_table(self, listing: [Row]) -> Text {
  var rows: List<List<Text>> = [["first at", "runs", "cycles", "step", "cause"]]
  for activity, runs in listing.group_by(row => row.activity) {
    (step, cause) = @activity_names(activity)
    offset = runs[0].start - listing[0].start
    rows.push(["+{offset}", "{runs.size}", "{runs.sum(run => run.cycles)}", step, cause])
  }

  unicode.format_table(rows, [:right, :right, :right])
}

fn Report.activity_names(self, activity: Activity) -> (Text, Text) {
  match activity {
    :instruction(address, cause) => (@locate(address), @cause_name(cause))
    :entry(line, cause) => ("(enter {@subject.interrupts[line].name})", @cause_name(cause))
    :unlisted(steps) => ("({steps} more, past Options.steps_listed)", "")
  }
}

fn Report.cause_name(self, cause: Cause) -> Text {
  match cause {
    :handler(line) => "{@subject.interrupts[line].name} handler"
    :mask(mask) => "level {mask.level} mask at {@locate(mask.address)}"
    :instruction(address) => "instruction at {@locate(address)}"
    :entry(line) => "entry to {@subject.interrupts[line].name}"
  }
}

fn section(heading: Str, body: Str) -> Text {
  if body.is_empty() { return "\n{heading}: none\n" }
  var text = "\n{heading}\n"
  for line in body.lines() {
    text.add(if line.is_empty() { "\n" } else { "  {line}\n" })
  }

  text
}

fn cell(number: Int?) -> Text { number.map(value => "{value}") else "-" }
fn cycles(count: Int) -> Text { count.with_noun("cycle", "cycles") }
