// Chooses among overtones by their distances from a peak. It works in whole cents, as the report
// prints them, so a reader can check each verdict against the numbers beside it.

// A peak fits an overtone if it's within a quarter tone, which is about 3%.
pub const tolerance = 50

// Another overtone fits about equally well if it's at most this much further away than the nearest,
// even if that puts it outside the tolerance.
pub const margin = 25

// Each case holds positions in the list of overtones.
pub type Choice = likely(Size) | ambiguous(List<Size>) | no_fit(nearest: Size)

// Returns the position of every overtone that's within `reach` of the peak.
pub fn within_reach(distances: [Size], reach: Int) -> List<Size> {
  claim every at in result { at < distances.size and distances[at] <= reach }
  claim every at, distance in distances {
    if distance <= reach { result.has(at) }
  }

  claim every i in 1..result.size { result[i - 1] < result[i] }

  var found = List<Size>()
  for at, distance in distances {
    if distance <= reach { found.push(at) }
  }

  found
}

// `distances` says how many cents the peak is from each overtone.
pub fn choose(distances: [Size]) -> Choice {
  require distances.size > 0

  // "Fits none" is said exactly when it's true.
  claim (result is :no_fit(_)) == distances.all(distance => distance > 50)
  claim if result is :no_fit(nearest) {
    every other in distances { distances[nearest] <= other }
  }

  // She's never pointed at one overtone when it doesn't fit, or when another is nearly as close.
  claim if result is :likely(chosen) {
    distances[chosen] <= 50
      and every at, distance in distances { at == chosen or distance > distances[chosen] + 25 }
  }

  // Doubt is only raised when there are rivals, and then they're all named, and nothing else is.
  claim if result is :ambiguous(rivals) {
    rivals.size >= 2 and every i in 1..rivals.size { rivals[i - 1] < rivals[i] }
  }

  claim if result is :ambiguous(rivals) {
    every at, distance in distances {
      rivals.has(at) == distances.all(other => distance <= other + 25)
    }
  }

  nearest = distances.find_min_by(distance => distance) else panic("the list isn't empty")
  if distances[nearest] > tolerance { return :no_fit(nearest) }

  rivals = within_reach(distances, distances[nearest] + margin)
  if rivals.size > 1 { :ambiguous(rivals) } else { :likely(nearest) }
}

test choose {
  [800, 6, 500]    => :likely(1)
  [50]             => :likely(0)
  [900, 51, 60]    => :no_fit(1)
  [12, 12]         => :ambiguous([0, 1])
  [0, 25]          => :ambiguous([0, 1])
  [0, 26]          => :likely(0)
  [51, 49]         => :ambiguous([0, 1])
  [30, 90, 10, 20] => :ambiguous([0, 2, 3])
}
