// Says where a symmetric matrix has entries, and where their values are kept.
//
// Consecutive unknowns whose columns have the same rows may form a group, as the three
// displacements of a point do. The entries between two groups are a dense block, which is stored
// row by row. Only the blocks on and below the diagonal are stored, one group's column after
// another.
import parallel
import ./lists { Lists }

pub const max_width = 3

pub type Pattern {
  pub readonly firsts: List<Size>,  // each group's first unknown, and then the number of unknowns
  pub readonly neighbours: Lists<u32>,  // in rising order, and with the group itself
  pub readonly value_starts: List<Size>,  // of each group's column, and then the end of the last
  groups: List<u32>,  // of each unknown
  earlier_counts: List<u32>,  // how many of a group's neighbours come before it
  // For each neighbour, the rows that are above its block in the group's column. It's empty if the
  // groups all have one width.
  rows_above: List<u32>,
}
  where firsts.size == neighbours.starts.size,
    earlier_counts.size + 1 == firsts.size,
    value_starts.size > 0

pub fn Pattern.new(take firsts: List<Size>, take neighbours: Lists<u32>) -> Pattern {
  require firsts.size == neighbours.starts.size

  count = neighbours.size()
  earlier_counts = parallel.filled_by(count, group => {
    u32(neighbours.at(group).partition_point(other => other < group))
  })

  groups = groups_of_unknowns(firsts)
  var pattern = Pattern {
    firsts,
    neighbours,
    value_starts: [0],
    groups,
    earlier_counts,
    rows_above: [],
  }

  is_even = every_width_is_equal(pattern.firsts)
  if not is_even {
    pattern.rows_above = List.filled(pattern.neighbours.items.size, u32(0))
  }

  pattern.value_starts.reserve_exact(count)
  for group in 0..count {
    width = pattern.width(group)
    height = if is_even { pattern.later(group).size * width } else { pattern.stack_blocks(group) }
    pattern.value_starts.push(pattern.value_starts[group] + height * width)
  }

  pattern
}

pub fn groups_of_unknowns(firsts: [Size]) -> List<u32> {
  require firsts.size > 0

  var groups = List.filled(firsts[firsts.size - 1], u32(0))
  for group in 0..firsts.size - 1 { groups[firsts[group]..firsts[group + 1]].fill(u32(group)) }
  groups
}

fn every_width_is_equal(firsts: [Size]) -> Bool {
  for group in 2..firsts.size {
    if firsts[group] - firsts[group - 1] != firsts[1] { return false }
  }

  true
}

// Fills in a group's `rows_above`, and returns the height of its column.
fn Pattern.stack_blocks(edit self, group: Int) -> Int {
  var height = 0
  for at in @neighbours.starts[group] + @earlier_counts[group]..@neighbours.starts[group + 1] {
    @rows_above[at] = u32(height)
    height += @width(@neighbours.items[at])
  }

  height
}

// The number of unknowns.
pub fn Pattern.size(self) -> Size { @firsts[@firsts.size - 1] }

pub fn Pattern.group_count(self) -> Size { @firsts.size - 1 }

pub fn Pattern.value_count(self) -> Size { @value_starts[@value_starts.size - 1] }

pub inline fn Pattern.width(self, group: Int) -> Int { @firsts[group + 1] - @firsts[group] }

pub inline fn Pattern.group_of(self, unknown: Int) -> Int { @groups[unknown] }

// The number of entries in an unknown's row, in both triangles.
pub fn Pattern.row_size(self, unknown: Int) -> Int {
  @neighbours.at(@group_of(unknown)).sum(other => @width(other))
}

// The groups that have blocks in this one's column, starting with itself.
pub inline fn Pattern.later(self, group: Int) -> [u32] {
  @neighbours.at(group)[@earlier_counts[group]..]
}

// Where the values of a group's block for `later(group)[index]` start.
pub inline fn Pattern.block_start(self, group: Int, index: Int) -> Int {
  width = @width(group)
  if @rows_above.is_empty() { return @value_starts[group] + index * width * width }
  at = @neighbours.starts[group] + @earlier_counts[group] + index
  @value_starts[group] + Int(@rows_above[at]) * width
}

// Where the values start of the block in one group's rows and another's columns, if it's stored.
pub inline fn Pattern.find_block(self, row_group: Int, column_group: Int) -> Int? {
  later = @later(column_group)
  index = later.partition_point(other => other < row_group)
  if index < later.size and later[index] == row_group {
    @block_start(column_group, index)
  } else {
    none
  }
}

// Where a block's values are, whether it or its mirror image is stored.
pub data Block { start: Int, row_step: Int, column_step: Int }

pub inline fn Block.at(self, row: Int, column: Int) -> Int {
  @start + row * @row_step + column * @column_step
}

// The block in a group's columns, and in the rows of `neighbours.at(group)[index]`.
pub inline fn Pattern.block_for(self, group: Int, index: Int) -> Block {
  if index >= @earlier_counts[group] {
    start = @block_start(group, index - @earlier_counts[group])
    return Block { start, row_step: @width(group), column_step: 1 }
  }

  other = @neighbours.at(group)[index]
  start = @find_block(group, other) else panic("the pattern is symmetric")
  Block { start, row_step: 1, column_step: @width(other) }
}

// Cuts the groups into runs that have about as many values each, and returns the runs' bounds.
pub fn Pattern.even_runs(self, count: Size) -> List<Int> {
  List.filled_by(count + 1, run => {
    @value_starts.partition_point(start => start * count < @value_count() * run)
  })
}
