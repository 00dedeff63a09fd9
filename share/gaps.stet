// The park's main rule: a trail is usable only if no gap between its open camps or ends is longer
// than a day's walk.

// A camp or an end of a trail, on one date. An end is always open. `position` is its distance from
// the trail's start.
pub data Stop { position: Size, is_open: Bool }

// A stretch that's too long to walk in a day. These are the indexes of the open stops at its ends.
pub data Gap { from: Size, to: Size }

pub spec fn is_gap(stops: [Stop], limit: Int, from: Int, to: Int) -> Bool {
  0 <= from < to < stops.size
    and stops[from].is_open
    and stops[to].is_open
    and (every between in from + 1..to { not stops[between].is_open })
    and stops[to].position - stops[from].position > limit
}

// Whether `gaps` has every gap that ends before the stop `end`.
pub spec fn has_all(gaps: [Gap], stops: [Stop], limit: Int, end: Int) -> Bool {
  every to in 0..end {
    every from in 0..to {
      if is_gap(stops, limit, from, to) { gaps.has(Gap { from, to }) }
    }
  }
}

pub fn find(stops: [Stop], limit: Int) -> List<Gap> {
  claim every gap in result { is_gap(stops, limit, gap.from, gap.to) }
  claim has_all(result, stops, limit, stops.size)

  var gaps = List<Gap>(), last_open: Size? = none
  for to, stop in stops {
    // The gaps so far are real, and none that ends before this stop is missing.
    invariant every gap in gaps { is_gap(stops, limit, gap.from, gap.to) }
    invariant has_all(gaps, stops, limit, to)
    invariant if last_open is some(from) { from < to and stops[from].is_open }
    invariant every i in 0..to {
      if stops[i].is_open { last_open is some(from) and i <= from }
    }

    if not stop.is_open { continue }
    if last_open is some(from) and Int(stop.position) - stops[from].position > limit {
      gaps.push(Gap { from, to })
    }

    last_open = to
  }

  gaps
}

// The harm that the rule is there to prevent. If no gap is found, a walker at any open stop has
// another within a day's walk, until they reach the end.
pub proof fn nobody_is_stranded(stops: [Stop], limit: Int, here: Size) {
  require find(stops, limit).is_empty()
  require here < stops.size - 1 and stops[here].is_open and stops[stops.size - 1].is_open
  claim any next in here + 1..stops.size {
    stops[next].is_open and stops[next].position - stops[here].position <= limit
  }

  next = next_open(stops, here + 1)
  prove not is_gap(stops, limit, here, next)  // So the very next open stop will do.
}

spec fn next_open(stops: [Stop], from: Int) -> Int {
  require 0 <= from < stops.size and stops[stops.size - 1].is_open
  decreases stops.size - from
  claim from <= result < stops.size and stops[result].is_open
  claim every between in from..result { not stops[between].is_open }

  if stops[from].is_open { from } else { next_open(stops, from + 1) }
}
