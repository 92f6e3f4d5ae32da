import ./model { Shape, access_of, record }

const shape = Shape { cache_bytes: 8192, page_bytes: 4096, line_bytes: 64 }

test "pages are listed by address, and each line that's touched is one cold miss" {
  trace = record(shape, [access_of(0x5000), access_of(0x1fff, 2), access_of(0x503f)])
  expect trace.addresses == [0x1000, 0x2000, 0x5000]
  expect trace.access_count == 3 and trace.cold_misses == 3
}

test "an access that has to hit takes no step" {
  trace = record(shape, [access_of(0), access_of(0x1040), access_of(8), access_of(0x1048)])
  expect trace.steps.size == 2
}

test "the last byte of the address space has a page" {
  var recorder = Recorder.new(Cache.new(8192, 4096, each(1, 64)), 1)
  recorder.add(Access { first: u64.max_value(), last: u64.max_value() })
  expect recorder.finish().addresses == [0xffff_ffff_ffff_f000]
}

test "recording stops at the first page that's one too many" {
  var recorder = Recorder.new(Cache.new(8192, 4096, 64), 2)
  recorder.add(access_of(0, 8192))
  expect recorder.add(access_of(0, 1 << 60)) fails :too_many_pages
}

test "a sweep through whole pages costs no more steps than one of its columns" {
  sweep = List.filled_by(10 * 64, line => access_of(64 * line))
  trace = record(shape, sweep.repeat(30))
  expect trace.cold_misses == 640 and trace.steps.size <= 40
  expect trace.steps.sum(step => Int(step.weight)) == 29 * 640
}
