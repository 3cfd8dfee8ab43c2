// Counts latencies. Each one under 16 cycles has its own bucket, and after that each doubling is
// split into eight, so a fixed table covers every latency to within an eighth.
import ./events { Cycles }

const bucket_count = 480

// The number of latencies from `shortest` to `longest` cycles, including both.
pub data Bucket { shortest: Int, longest: Int, count: Int }

pub type Histogram {
  counts: [Int; bucket_count] = [0; bucket_count],
  pub readonly count: Int = 0,
  total_cycles: i128 = 0,
  least: Int = Int.max_value(),
  most: Int = 0,
}
  claim @count == @counts.sum()
  claim every count in @counts { count >= 0 }

pub fn Histogram.new() -> Histogram {
  claim result.holds([])

  Histogram {}
}

// Each of these latencies is counted once, in the bucket that covers it, and there are no others.
pub spec fn Histogram.holds(self, latencies: [Int]) -> Bool {
  @count == latencies.size
    and (every index in 0..bucket_count {
      @counts[index]
        == latencies.count(cycles => start_of(index) <= cycles <= start_of(index + 1) - 1)
    })
    and (every cycles in latencies { @least <= cycles <= @most })
    and if @count == 0 {
      @least == Int.max_value() and @most == 0
    } else {
      latencies.has(@least) and latencies.has(@most)
    }
}

internal spec fn Histogram.has_added(self, before: Histogram, latency: Cycles) -> Bool {
  @count == before.count + 1
    and (@least, @most) == (min(before.least, latency), max(before.most, latency))
    and every index in 0..bucket_count {
      @counts[index] == before.counts[index] + Int(index == bucket_of(latency))
    }
}

internal proof fn Histogram.holds_one_more(
  self,
  before: Histogram,
  earlier: [Int],
  latency: Cycles,
) {
  require before.holds(earlier), @has_added(before, latency)
  claim @holds(earlier + [latency])
}

pub fn Histogram.add(edit self, latency: Cycles) {
  claim @has_added(old self, latency)

  @counts[bucket_of(latency)] += 1
  @count += 1
  @total_cycles += latency
  @least = min(@least, latency)
  @most = max(@most, latency)
}

// These three come from the latencies themselves, and aren't rounded to a bucket.
pub fn Histogram.shortest(self) -> Int? {
  if @count == 0 { none } else { @least }
}

pub fn Histogram.longest(self) -> Int? {
  if @count == 0 { none } else { @most }
}

pub fn Histogram.mean(self) -> F64? {
  if @count == 0 { none } else { F64(@total_cycles) / F64(@count) }
}

// The buckets that aren't empty, from the shortest latencies to the longest.
pub fn Histogram.buckets(self) -> List<Bucket> {
  claim result.sum(bucket => bucket.count) == @count
  claim every bucket in result { bucket.count > 0 }
  claim every latencies: List<Int> {
    if @holds(latencies) {
      every bucket in result {
        bucket.count == latencies.count(cycles => bucket.shortest <= cycles <= bucket.longest)
      }
    }
  }

  var buckets = List<Bucket>()
  for index, count in @counts {
    invariant buckets.sum(bucket => bucket.count) == @counts[..index].sum()

    if count == 0 { continue }
    buckets.push(@bucket(index))
  }

  buckets
}

fn Histogram.bucket(self, index: Size) -> Bucket {
  require index < bucket_count

  Bucket { shortest: start_of(index), longest: start_of(index + 1) - 1, count: @counts[index] }
}

fn bucket_of(latency: Cycles) -> Int {
  claim 0 <= result < bucket_count
  claim start_of(result) <= latency < start_of(result + 1)

  dropped_bits = max(latency.bit_width() - 4, 0)
  dropped_bits * 8 + (latency >> dropped_bits)
}

fn start_of(bucket: Int) -> Int {
  require 0 <= bucket <= bucket_count

  if bucket < 16 { bucket } else { (8 + bucket % 8) << (bucket / 8 - 1) }
}
