test "an empty histogram has no statistics" {
  empty = Histogram()
  expect empty.buckets() == []
  expect empty.shortest() is none and empty.longest() is none and empty.mean() is none
}

test "short latencies are exact, and longer ones share a bucket" {
  var histogram = Histogram()
  for latency in [1000, 15, 16, 17, 18] { histogram.add(latency) }
  expect histogram.buckets().map(bucket => (bucket.shortest, bucket.longest, bucket.count))
    == [(15, 15, 1), (16, 17, 2), (18, 19, 1), (960, 1023, 1)]
  expect histogram.shortest() == 15 and histogram.longest() == 1000 and histogram.mean() == 213.2
}

test "the longest possible latency has a bucket" {
  var histogram = Histogram()
  for _ in 0..3 { histogram.add(events.last_cycle) }
  expect histogram.buckets()
    == [Bucket { shortest: 15 << 58, longest: events.last_cycle, count: 3 }]
  expect histogram.mean() == F64(events.last_cycle)
}
