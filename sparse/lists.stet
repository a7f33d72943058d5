// Many short lists, stored end to end.
import parallel

// Building this many lists is enough work for a thread.
const least_batch_size = 2048

// A batch may need scratch space as large as all of the lists, so there are few.
const max_batch_count = 16

pub type Lists<T: Plain> {
  pub readonly starts: List<Size> = [0],  // of each list, and then the end of the last
  pub readonly items: List<T> = [],
} where starts.size > 0

pub fn Lists.new() -> Lists<T> { Lists {} }

pub fn Lists.size(self) -> Size { @starts.size - 1 }

pub inline fn Lists.at(self, index: Int) -> [T] { @items[@starts[index]..@starts[index + 1]] }

pub inline fn Lists.push(edit self, list: [T]) {
  @items.extend(list)
  @starts.push(@items.size)
}

// Makes room for more lists, which have some items in all.
pub fn Lists.reserve(edit self, list_count: Int, item_count: Int) {
  @starts.reserve_exact(list_count)
  @items.reserve_exact(item_count)
}

// Builds lists on several threads. `build(from, to, lists)` has to push those from `from` up to
// `to`.
pub fn in_batches<T: Plain>(count: Size, build: pure fn(Int, Int, edit Lists<T>)) -> Lists<T> {
  batch_size = max(least_batch_size, count.ceil_div(max_batch_count))
  joined(parallel.filled_by(count.ceil_div(batch_size), batch => {
    var lists = Lists<T>.new()
    build(batch * batch_size, min((batch + 1) * batch_size, count), edit lists)
    lists
  }))
}

fn joined<T: Plain>(take batches: List<Lists<T>>) -> Lists<T> {
  if batches.size == 1 { return batches.remove(0) }
  var lists = Lists<T>.new()
  lists.reserve(batches.sum(batch => batch.size()), batches.sum(batch => batch.items.size))
  for batch in take batches {
    for start in batch.starts[1..] { lists.starts.push(lists.items.size + start) }
    lists.items.extend(batch.items)
  }

  lists
}

// Sorts items into `count` lists, and keeps their order in each. `visit` is called twice, and both
// times has to give each item and its list's number to its argument.
pub inline fn dealt<T: Plain>(count: Size, blank: T, visit: fn(fn(Size, T))) -> Lists<T> {
  var starts = List.filled(count + 2, Size(0))
  visit((list, _) => { starts[list + 2] += 1 })
  for list in 0..count { starts[list + 2] += starts[list + 1] }
  var items = List.filled(starts[count + 1], blank)
  visit((list, item) => {
    items[starts[list + 1]] = item
    starts[list + 1] += 1
  })

  starts.pop()
  Lists { starts, items }
}
