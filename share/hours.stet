// Hours count from noon, so that a night's hours stay in order across midnight.
pub type Hour = Int where 0 <= it <= 24

// The hours that begin at `from` or later, and are over by `to`.
pub data Span { from: Hour, to: Hour } where from < to, "Choose an end that's after the start."

pub fn Span.has(self, hour: Int) -> Bool { @from <= hour < @to }

pub fn Span.covers(self, inner: Span) -> Bool { @from <= inner.from and inner.to <= @to }

pub fn Span.label(self) -> Text { "{clock(@from)}–{clock(@to)}" }

pub fn clock(hour: Hour) -> Text { "{((hour + 12) % 24).zero_pad(2)}:00" }

expect Span { from: 8, to: 17 }.label() == "20:00–05:00"
expect clock(12) == "00:00"
