// Finds where the matrix's entries and the children's updates go in a front.
import ./front { Child, Update }
import ./matrix { Matrix }
import ./pattern { max_width }
import ./strips { Lanes }
import ./substitution { shape_of }
import ./tree { Node, Tree }

// Puts the matrix's own entries in a panel of zeros.
pub fn put_entries(edit panel: [Lanes], matrix: Matrix, tree: Tree, node: Node) {
  touch(edit panel)
  (pattern, values, shape) = (matrix.layout(), matrix.blocks(), shape_of(node))
  var pivot = 0
  while pivot < node.pivot_count {
    // A group's unknowns are eliminated one after another.
    group = pattern.group_of(tree.unknown_at[node.first_pivot + pivot])
    width = pattern.width(group)
    var guess = 0
    for index, other in pattern.neighbours.at(group) {
      place = tree.place_of[pattern.firsts[other]]
      if place < node.first_pivot + pivot { continue }
      (top, block) = (tree.row_of(node, place, guess), pattern.block_for(group, index))
      guess = top + pattern.width(other)
      for row in top..guess {
        (at, lane) = shape.locate(row, pivot)
        if width == max_width and top > pivot {
          edit columns = panel[at..at + max_width]
          for column in 0..max_width { columns[column][lane] = values[block.at(row - top, column)] }
        } else {
          for column in 0..min(width, row - pivot + 1) {
            panel[at + column][lane] = values[block.at(row - top, column)]
          }
        }
      }
    }

    pivot += width
  }
}

// A page of memory has at least this many columns, and a huge one has this many.
const page_size = 64
const huge_page_size = 1 << 15

// Writes to each page of a panel of zeros. If one were read first, the system would map it twice.
fn touch(edit panel: [Lanes]) {
  panel.parallel_chunks(huge_page_size, (_, edit pages) => {
    for at in 0..pages.size by page_size { pages[at][0] = 0.0 }
    pages[pages.size - 1][0] = 0.0
  })
}

// Finds where each child's rows are in its parent's front.
pub fn place_children(
  tree: Tree,
  parent: Node,
  children: [u32],
  take updates: List<Update>,
) -> List<Child> {
  require children.size == updates.size

  var placed = List<Child>()
  for index, update in take updates {
    var row = -1
    rows = tree.border(tree.nodes[children[index]]).map(place => {
      row = tree.row_of(parent, place, row + 1)
      u32(row)
    })

    placed.push(Child(update, rows, shape_of(parent)))
  }

  placed
}
