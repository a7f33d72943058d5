// A queue of moves out of a separator. The one that gains most goes first, and of equals the
// latest, which keeps a pass working at one place.
//
// Each gain has a stack of moves. A vertex's gain only rises, so its older moves are left in their
// stacks, and come up after it has gone.

// `under` is the move below it in its stack. Moves are numbered from 1, and 0 is none.
data Move { vertex: u32, under: Size }

pub type Moves {
  most_gain: Size,
  tops: List<Size>,  // of the stacks, from that of a gain of -most_gain
  lowest: Size,      // No stack below this has been used since the start.
  highest: Size,     // Every stack above this is empty.
  stack_of: List<Int>,
  moves: List<Move>,
  last: Size,
}

// No move may gain or lose more than `most_gain`.
pub fn Moves.new(most_gain: Size) -> Moves {
  Moves {
    most_gain,
    tops: List.filled(2 * most_gain + 1, Size(0)),
    lowest: 2 * most_gain,
    highest: 0,
    stack_of: [],
    moves: [],
    last: 0,
  }
}

// Empties the queue, for a graph of some size.
pub fn Moves.start(edit self, size: Int) {
  if @lowest <= @highest { @tops[@lowest..@highest + 1].fill(0) }
  (@lowest, @highest, @last) = (2 * @most_gain, 0, 0)
  @stack_of.grow_to(size, 0)
}

// How many moves have been added since the start.
pub fn Moves.count(self) -> Size { @last }

inline fn Moves.make_room(edit self, count: Size) {
  if @last + count >= @moves.size {
    @moves.grow_to(2 * (@last + count) + 64, Move { vertex: 0, under: 0 })
  }
}

// Adds a vertex's first move.
pub inline fn Moves.set(edit self, vertex: Int, gain: Int) {
  @make_room(1)
  stack = @most_gain + gain
  @stack_of[vertex] = stack
  @last += 1
  @moves[@last] = Move { vertex: u32(vertex), under: replace(edit @tops[stack], @last) }
  (@lowest, @highest) = (min(@lowest, stack), max(@highest, stack))
}

// Adds a move for each of some vertices, which gains more than its last.
pub inline fn Moves.raise(edit self, vertices: [u32], by: Int) {
  @make_room(vertices.size)
  edit tops = @tops[..]
  edit stack_of = @stack_of[..]
  edit added = @moves[@last + 1..@last + 1 + vertices.size]
  var highest = @highest, number = @last
  for index, vertex in vertices {
    stack = stack_of[vertex] + by
    stack_of[vertex] = stack
    number += 1
    added[index] = Move { vertex, under: replace(edit tops[stack], number) }
    highest = max(highest, stack)
  }

  (@highest, @last) = (highest, number)
}

// Removes the best move of a vertex that's still waiting, and returns the vertex.
pub inline fn Moves.pop(edit self, is_waiting: fn(u32) -> Bool) -> u32? {
  for stack in reverse @lowest..@highest + 1 {
    var top = @tops[stack]
    if top == 0 { continue }
    while top > 0 and not is_waiting(@moves[top].vertex) { top = @moves[top].under }
    if top == 0 {
      @tops[stack] = 0
      continue
    }

    @tops[stack] = @moves[top].under
    @highest = stack
    return @moves[top].vertex
  }

  none
}
