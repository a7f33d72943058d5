// Finds a part's hubs, where eliminating them last is better than cutting it at its separator.
//
// A hub has far more neighbours than most vertices, as a long row of the matrix does. If one is
// left on a side, its neighbours make up the separator. Refining a cut moves a few hubs into the
// separator in their place, but gives up before moving hundreds has paid.
import ./graph { Graph }

// Hubs that have fewer unknowns than this in all are left to the refining of the cut.
const least_hub_weight = 300

// Says which vertices are hubs, or returns none if the separator is the better way to divide.
pub fn to_put_last(part: Graph, separator_weight: Int) -> List<Bool>? {
  // Most separators are too light for any hubs to beat, and then nothing has to be counted.
  if not should_replace(least_hub_weight, separator_weight) { return none }

  degrees = List.filled_by(part.size(), vertex => part.edges_of(vertex).size)
  var rising = copy degrees
  rising.sort_by_int(degree => degree)
  most = max(most_if_ordinary(rising[rising.size / 2]), most_if_lesser(rising))
  is_hub = degrees.map(degree => degree > most)

  var weight = 0
  for vertex, own in part.weights {
    if is_hub[vertex] { weight += own }
  }

  if should_replace(weight, separator_weight) { is_hub } else { none }
}

// Putting hubs last doesn't part the rest, which still needs a separator of its own. So it only
// pays if they're clearly the lighter, which is taken to be under two thirds of the weight.
fn should_replace(hub_weight: Int, separator_weight: Int) -> Bool {
  least_hub_weight <= hub_weight < separator_weight * 2 / 3
}

// A hub has over this many times the median's neighbours. Long rows raise the median themselves, so
// a larger ratio would miss them where they're many. This one finds up to a quarter of all rows.
const hub_ratio = 3

// A regular mesh has vertices with more than that, which add fill if they're put last. So a vertex
// with no more neighbours than a block of 5 by 5 by 5 gives its middle needs the larger ratio.
const regular_degree = 124
const regular_hub_ratio = 5

// The most neighbours that a vertex can have without being a hub.
fn most_if_ordinary(median: Int) -> Int {
  max(hub_ratio * median, min(regular_hub_ratio * median, regular_degree))
}

// The largest hubs are judged by the least of this many, so that a few huge ones don't hide them.
const leader_count = 300

// A hub with no more than half of the leaders' neighbours waits. It may be a long row that only
// links nearby unknowns, which does no harm, and if not it's found in what the others leave.
fn most_if_lesser(rising_degrees: [Int]) -> Int { rising_degrees.last_items(leader_count)[0] / 2 }
