// Finds the planned links that the export has to skip, but would miss if they were deleted.
import ./analysis { Analysis }
import ./library { Library }
import ./spellings { UnreadSpelling, needed_links }

// `paths` is in the plan's order. If a spelling is `unread`, it may go through any link, so that's
// the whole plan.
pub data UnsafeLinks { paths: List<Text>, unread: UnreadSpelling? = none }

// `library_name` is LIBRARY as the user spelled it.
pub fn unsafe_links(library_name: Str, library: Library, analysis: Analysis) -> UnsafeLinks {
  planned = analysis.planned_paths(library)
  if planned.is_empty() { return UnsafeLinks { paths: [] } }

  // The ranking has every link that the planned export follows.
  followed = analysis.ranking.map(entry => library.link_paths[entry.link.number][..])
  needed = needed_links(library_name, followed) catch unread {
    return UnsafeLinks { paths: planned, unread }
  }

  UnsafeLinks { paths: planned.filter(path => needed.has(path)) }
}
