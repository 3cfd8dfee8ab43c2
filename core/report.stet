// Writes an investigator's findings for a person to read.
import unicode { Align }
import ../latency { Estimate, Investigator }
import ./delay { Activity, Cause, Share }
import ./digest { Digest, Tally }
import ./events { Address, Line }
import ./histogram { Histogram }
import ./lateness { DeadlineStatus, LateGroup }
import ./leaderboard { Blockage }
import ./ledger { Time }

const bar_width = 30

pub fn hex_address(address: Address) -> Text { "0x{address.hex(4)}" }

pub data Report { subject: read Investigator, locate: fn(Address) -> Text }

pub fn Report.summary(self) -> Text {
  var rows: List<List<Text>> = [
    [
      "interrupt", "priority", "requests", "lost", "best", "mean", "worst", "estimate",
      "pending for",
    ],
  ]

  has_deadlines = @subject.interrupts.any(interrupt => interrupt.deadline is not none)
  if has_deadlines { rows[0].append(["deadline", "late", "verdict"]) }

  for line, interrupt in @subject.interrupts {
    totals = @subject.totals(line)
    var row: List<Text> = [
      interrupt.name,
      "{interrupt.priority}",
      "{totals.requests}",
      "{totals.lost}",
      cell(totals.latencies.shortest()),
      totals.latencies.mean().map(mean => mean.to_fixed(1)) else "-",
      cell(totals.latencies.longest()),
      @subject.estimate(line).map(estimate => "{qualifier(estimate)}{estimate.cycles}") else "-",
      cell(@subject.pending_cycles(line)),
    ]

    if has_deadlines { row.append(deadline_cells(@subject.deadline_status(line))) }
    rows.push(row)
  }

  alignments = [Align.left] + List.filled(rows[0].size - 1, Align.right)
  @measured_from() + unicode.format_table(rows, alignments)
}

fn Report.measured_from(self) -> Text {
  @subject.started_afresh_at().map(cycle => "Measured from cycle {cycle}\n") else ""
}

fn deadline_cells(status: DeadlineStatus?) -> List<Text> {
  match status {
    some(known) => ["{known.deadline}", "{known.late}", "{known.verdict}"]
    none => ["-", "-", "-"]
  }
}

pub fn Report.details(self, line: Line) -> Text {
  require line < @subject.interrupts.size

  interrupt = @subject.interrupts[line]
  var text = "== {printable(interrupt.name)}: line {line}, priority {interrupt.priority} ==\n"
  text.add(@measured_from())
  text.add(section("Latencies, in cycles", bars(@subject.totals(line).latencies)))
  @add_blockages(line, edit text)
  deadline = @subject.deadline_status(line)
  if deadline is some(status) { @add_deadline(line, status, edit text) }
  if @subject.pending_digest(line) is some(pending) {
    @add_delay(pending_title(deadline), pending, edit text)
  }

  @add_worst_delays(line, edit text)
  text
}

fn Report.add_blockages(self, line: Line, edit text: Text) {
  proved require line < @subject.interrupts.size

  text.add(section("Longest blockages", @blockage_table(@subject.longest_blockages(line))))
  if @subject.estimate(line) is some(estimate) {
    wait = "{qualifier(estimate)}{cycles(estimate.cycles)}"
    text.add("  A request as the longest began would wait {wait}.\n")
  }
}

fn Report.add_deadline(self, line: Line, status: DeadlineStatus, edit text: Text) {
  proved require line < @subject.interrupts.size

  served = @subject.totals(line).latencies.count
  text.add("\nDeadline of {cycles(status.deadline)}: {status.verdict}, ")
  text.add("{status.late.with_commas()} late of {served.with_commas()} served\n")
  for group in @subject.late_groups(line) { @add_group(group, edit text) }
}

fn pending_title(status: DeadlineStatus?) -> Str {
  if status?.is_overdue == true { "Still pending and overdue" } else { "Still pending" }
}

fn Report.add_worst_delays(self, line: Line, edit text: Text) {
  proved require line < @subject.interrupts.size

  spec most = @subject.options.delays_kept
  var place: Size = 0
  while @subject.worst_digest(line, place) is some(worst) {
    decreases most - place

    place += 1
    @add_delay("Delay {place}", worst, edit text)
  }
}

// An estimate is only a floor until its blockage ends.
fn qualifier(estimate: Estimate) -> Str {
  if estimate.blockage.is_ongoing { "at least " } else { "" }
}

fn bars(latencies: Histogram) -> Text {
  buckets = latencies.buckets()
  tallest = buckets.map(bucket => bucket.count).max() else return ""
  var rows = List<List<Text>>()
  for bucket in buckets {
    end = if bucket.longest == bucket.shortest { "" } else { "-{bucket.longest}" }
    bar = "#".repeat(bucket.count.mul_div(bar_width, tallest, :up) else never)
    rows.push(["{bucket.shortest}{end}", "{bucket.count}", bar])
  }

  unicode.format_table(rows, [:right, :right])
}

fn Report.blockage_table(self, longest: [Blockage]) -> Text {
  proved require every blockage in longest { blockage.culprit.is_among(@subject.interrupts.size) }

  var rows = List<List<Text>>()
  for blockage in longest {
    start = "{if blockage.is_ongoing { "ongoing since" } else { "from" }} cycle {blockage.start}"
    rows.push([cycles(blockage.cycles), start, @cause_name(blockage.culprit)])
  }

  unicode.format_table(rows, [:right])
}

fn Report.add_group(self, group: LateGroup, edit text: Text) {
  proved require group.can_be_shown(@subject.interrupts.size)

  name = match group.culprit {
    some(culprit) => printable(@cause_name(culprit))
    none => "others (raise Options.groups_kept to split them)"
  }

  worst = group.worst
  text.add("  {name}: {group.late.with_commas()} late, {requests(group.lost)} lost\n")
  text.add("    {delay_heading("Worst", worst.cycles, worst.requested_at, worst.lost)}\n")
  for row in @cause_table(worst.causes).lines() { text.add("      {row}\n") }
}

fn Report.add_delay(self, title: Str, digest: Digest, edit text: Text) {
  proved require digest.can_be_shown(@subject.interrupts.size)

  heading = delay_heading(title, digest.cycles, digest.requested_at, digest.lost)
  if digest.cycles == 0 { return text.add("\n{heading}\n") }

  text.add(section(heading, @cause_table(digest.causes)))
  text.add("\n")
  @add_listing(digest.tallies, edit text)
}

fn delay_heading(title: Str, length: Int, requested_at: Int, lost: Int) -> Text {
  var heading = "{title}: {cycles(length)} from cycle {requested_at}"
  if lost > 0 { heading.add(", with {requests(lost)} lost") }
  heading
}

fn Report.cause_table(self, causes: [Share]) -> Text {
  proved require every share in causes { share.cause.is_among(@subject.interrupts.size) }

  var rows = List<List<Text>>()
  for share in causes { rows.push(["{share.cycles}", @cause_name(share.cause)]) }
  unicode.format_table(rows, [:right])
}

// The widths of a listing's columns, apart from the last.
type Widths { first_at: Int, runs: Int, cycles: Int, step: Int }

inline fn Report.widths_of(self, tallies: Map<Activity, Tally>) -> Widths {
  proved require every activity, _ in tallies { activity.is_among(@subject.interrupts.size) }

  var widths = Widths {
    first_at: "first at".size,
    runs: "runs".size,
    cycles: "cycles".size,
    step: "step".size,
  }

  for activity, tally in tallies {
    widths.first_at = max(widths.first_at, "+".size + digit_count(tally.first_at))
    widths.runs = max(widths.runs, digit_count(tally.runs))
    widths.cycles = max(widths.cycles, digit_count(tally.cycles))
    widths.step = max(widths.step, unicode.display_width(printable(@step_name(activity))))
  }

  widths
}

// This table can have thousands of rows, so it's laid out here, with no Text for each cell.
fn Report.add_listing(self, tallies: Map<Activity, Tally>, edit text: Text) {
  proved require every activity, _ in tallies { activity.is_among(@subject.interrupts.size) }

  widths = @widths_of(tallies)
  text.add("  {"first at".pad_start(widths.first_at)}  {"runs".pad_start(widths.runs)}")
  text.add("  {"cycles".pad_start(widths.cycles)}  {"step".pad_end(widths.step)}  cause\n")

  var names = Map<Cause, Text>()
  for activity, tally in tallies {
    step = printable(@step_name(activity))
    add_spaces(edit text, 2 + widths.first_at - "+".size - digit_count(tally.first_at))
    text.add("+{tally.first_at}")
    add_spaces(edit text, 2 + widths.runs - digit_count(tally.runs))
    text.add("{tally.runs}")
    add_spaces(edit text, 2 + widths.cycles - digit_count(tally.cycles))
    text.add("{tally.cycles}  {step}")
    if activity is :instruction(_, cause) | :entry(_, cause) {
      add_spaces(edit text, widths.step - unicode.display_width(step) + 2)
      text.add(names.get_or_insert_by(cause, () => printable(@cause_name(cause))))
    }

    text.add("\n")
  }
}

// A name with nothing left in it that could break a table. The other tables' names are cleaned by
// unicode.format_table, so to clean this one just as those are, it's laid out as a table of one
// row. The bar marks where the name ends, and is cut off again. Plain ASCII needs none of that.
fn printable(take name: Text) -> Text {
  if name.bytes.all(byte => byte is ' '..='~') { return name }
  unicode.format_table([[name, "|"]], []).trim_suffix("  |\n")
}

fn digit_count(number: Time) -> Int {
  if number == 0 { 1 } else { u64(number).ilog10() + 1 }
}

fn add_spaces(edit text: Text, count: Int) {
  for _ in 0..count { text.push(' ') }
}

fn Report.step_name(self, activity: Activity) -> Text {
  proved require activity.is_among(@subject.interrupts.size)

  match activity {
    :instruction(address, _) => @locate(address)
    :entry(line, _) => "(enter {@subject.interrupts[line].name})"
    :unlisted(steps) => "({steps} more, past Options.steps_listed)"
  }
}

fn Report.cause_name(self, cause: Cause) -> Text {
  proved require cause.is_among(@subject.interrupts.size)

  match cause {
    :handler(line) => "{@subject.interrupts[line].name} handler"
    :mask(mask) => "level {mask.level} mask at {@locate(mask.address)}"
    :instruction(address) => "instruction at {@locate(address)}"
    :entry(line) => "entry to {@subject.interrupts[line].name}"
  }
}

fn section(heading: Str, body: Str) -> Text {
  if body.is_empty() { return "\n{heading}: none\n" }
  var text = "\n{heading}\n"
  for line in body.lines() {
    text.add(if line.is_empty() { "\n" } else { "  {line}\n" })
  }

  text
}

fn cell(number: Int?) -> Text { number.map(value => "{value}") else "-" }
fn cycles(count: Int) -> Text { count.with_noun("cycle", "cycles") }
fn requests(count: Int) -> Text { count.with_noun("request", "requests") }
