// Spans of time. A Moment counts whole microseconds, so a span can include both of its ends.

pub const earliest: Moment = Moment.epoch() - (1 << 59) * 1us
pub const latest: Moment = Moment.epoch() + (1 << 59) * 1us

// The distance from one Moment to the next.
pub const tick: Duration = 1us

// The other claims are written with these constants, so they'd share a mistake in one.
claim every at: Moment { earliest <= at <= latest }

claim every at: Moment {
  every later: Moment { later <= at or at < at + tick <= later }
}

// The moments from `first` to `last`, including both.
pub data Span { first: Moment, last: Moment }

pub fn Span.has(self, at: Moment) -> Bool { @first <= at <= @last }

// Returns the moments that are in both spans.
pub fn Span.overlap(self, other: Span) -> Span {
  Span { first: max(@first, other.first), last: min(@last, other.last) }
}
