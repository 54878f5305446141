// The fraction by which a heap's span may exceed its live bytes, and the sizes that follow from it.

pub data Slack { numerator: u32, denominator: u32 } where denominator > 0

// `Slack(1, 8)` allows an eighth.
pub fn Slack.new(numerator: u32, denominator: u32) -> Slack {
  require denominator > 0
  claim result.numerator == numerator and result.denominator == denominator

  Slack { numerator, denominator }
}

pub fn Slack.percent(percent: u32) -> Slack {
  claim every live: Size {
    every span: Size {
      result.allows(span, live) == (100 * span <= (100 + percent) * live)
    }
  }

  Slack(percent, 100)
}

// Whether `span` is at most `live` plus this fraction of it.
pub spec fn Slack.allows(self, span: Int, live: Int) -> Bool {
  opaque

  (span - live) * @denominator <= live * @numerator
}

// Whether `live` bytes and all of their slack fit in a region.
pub spec fn Slack.fits(self, live: Int, region_size: Int) -> Bool {
  opaque

  live * (@denominator + @numerator) <= region_size * @denominator
}

// Returns the most live bytes that fit in a region together with their slack.
pub fn Slack.capacity_of(self, region_size: Size) -> Size {
  claim result * (@denominator + @numerator) <= region_size * @denominator
  claim @fits(result, region_size)
  claim (result + 1) * (@denominator + @numerator) > region_size * @denominator

  Int(i128(region_size) * @denominator / (i128(@denominator) + @numerator))
}

// Returns the size of the buffer that follows a payload. For a slack of e, that's e / (2 + e) of
// the payload. A buffer counts against the slack twice: once for its own room, and once for the
// holes that it may record.
pub fn Slack.buffer_for(self, payload_size: Size) -> Size {
  claim @allows(span: payload_size + result, live: payload_size - result)
  claim not @allows(span: payload_size + result + 1, live: payload_size - result - 1)

  Int(i128(payload_size) * @numerator / (2 * i128(@denominator) + @numerator))
}

// A span that's within the slack of no more than a region's capacity lies inside that region.
pub proof fn Slack.span_fits(self, span: Int, live: Int, capacity: Int, region_size: Int) {
  require @allows(span, live), live <= capacity, @fits(capacity, region_size)
  claim span <= region_size
}

pub proof fn Slack.less_fits(self, live: Int, capacity: Int, region_size: Size) {
  require live <= capacity, @fits(capacity, region_size)
  claim @fits(live, Size.largest())
}

// Bytes that take up to half of the slack of each of two amounts are within that of the larger.
pub proof fn Slack.halves_fit(self, span: Int, live: Int, other: Int, capacity: Int) {
  require @allows_between(span, live, other), live <= capacity, other <= capacity
  claim @allows(span, capacity)
}

// Whether `span` is at most `live` plus this fraction of the mean of `live` and `other`.
pub spec fn Slack.allows_between(self, span: Int, live: Int, other: Int) -> Bool {
  opaque

  2 * (span - live) * @denominator <= (live + other) * @numerator
}
