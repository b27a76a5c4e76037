// What the suggestions cost the export. The scan only meets what the export reaches with them all
// left in, so that's every node which it doesn't reach without them.
import ./bulk { Bulk, Measure }
import ./gaps { has_gap }
import ./library { Library }
import ./link_graph { Node }
import ./meaning { is_reached }
import ./reach { marks_reached }

// `books` has each of them once. `is_partial` means that the shelves hold something unreadable.
pub data CutOff { shelves: Set<Size>, books: Bulk, is_partial: Bool }

pub spec fn CutOff.is_right_for(self, library: Library, left: [Node]) -> Bool {
  (every at: Size {
    @shelves.has(at)
      == (at < library.places.size and library.places[at].is_folder and not is_reached(left, at))
  })
    and @is_partial == (any at in @shelves { has_gap(library.uncounted, at) })
    and every measure: Measure {
      @books.amount(measure)
        == range_list(0, left.size).sum(at => amount_if_lost(left, at, measure))
    }
}

spec fn amount_if_lost(nodes: [Node], at: Int, measure: Measure) -> Int {
  if 0 <= at < nodes.size and not is_reached(nodes, at) { nodes[at].own.amount(measure) } else { 0 }
}

// `left` is the library's graph without the suggested links, and `reached` marks its nodes.
pub fn cut_off(library: Library, left: [Node], reached: [Bool]) -> CutOff {
  proved require left.size == library.places.size, marks_reached(left, reached)
  claim result.is_right_for(library, left)

  var shelves = Set<Size>(), books = Bulk.zero()
  for at, is_marked in reached {
    if is_marked { continue }
    if library.places[at].is_folder { shelves.add(at) }
    books = books.plus(left[at].own)
  }

  is_partial =
    library.uncounted.any(entry => entry.reason is :unreadable(_) and shelves.has(entry.folder))
  CutOff { shelves, books, is_partial }
}
