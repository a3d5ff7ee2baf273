// Which of a walk's frames the film strip has.

// A walk can go on all night, so the strip has only this many frames up to the lit one, and in a
// replay this many after it.
const most_frames = 100

// Drawing more new frames than this at once would hold up a replay.
const most_added = 500

// The frames from `first` up to `end`.
pub data Span { first: Int, end: Int } where 0 <= first <= end

pub fn Span.around(step: Int, frame_count: Int) -> Span {
  require 0 <= step < frame_count
  claim result.has(step) and result.end <= frame_count

  Span { first: max(0, step + 1 - most_frames), end: min(frame_count, step + 1 + most_frames) }
}

spec fn Span.has(self, step: Int) -> Bool { @first <= step < @end }

fn Span.size(self) -> Int { @end - @first }

// What a strip that's in use has next, when it would otherwise have just those that are `wanted`.
pub fn Span.widened(self, wanted: Span) -> Span {
  // No frame is taken from under someone's hand.
  claim every step: Int {
    if @has(step) { result.has(step) }
  }

  claim if wanted.first >= @first - 500 and wanted.end <= @end
      or wanted.first >= @first and wanted.end <= @end + 500 {
    every step: Int {
      if wanted.has(step) { result.has(step) }
    }
  }

  both = Span { first: min(@first, wanted.first), end: max(@end, wanted.end) }
  if both.size() - @size() <= most_added { both } else { self }
}

expect Span.around(0, 1) == Span { first: 0, end: 1 }
expect Span.around(150, 999) == Span { first: 51, end: 251 }
expect Span.around(0, 999).widened(Span.around(500, 999)) == Span { first: 0, end: 601 }
expect Span.around(0, 999).widened(Span.around(501, 999)) == Span { first: 0, end: 101 }
