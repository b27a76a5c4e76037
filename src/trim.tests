import ./samples { Sample, bulk, doubling_chain, graph_of, reached_in, walk }
import ./suggestions { suggest }

test "the check refuses a choice that's too large, loses a shelf or has a needless link" {
  graph = graph_of(3, subfolders: [(0, 1)], links: [(0, 1), (0, 1), (0, 2)])
  size = Nat.from_u64(8)
  expect is_sound(measure(graph, Set.of([0])), graph, size, kept: Set())
  expect not is_sound(measure(graph, Set()), graph, size, kept: Set())
  expect not is_sound(measure(graph, Set.of([2])), graph, size, kept: Set())
  expect not is_sound(measure(graph, Set.of([0, 1])), graph, size, kept: Set())
}

test "the check refuses a choice that has a kept link" {
  graph = graph_of(2, subfolders: [(0, 1)], links: [(0, 1), (0, 1)])
  expect is_sound(measure(graph, Set.of([0])), graph, Nat.from_u64(5), Set.of([1]))
  expect not is_sound(measure(graph, Set.of([0])), graph, Nat.from_u64(5), Set.of([0]))
}

test "one byte decides, beyond 128 bits" {
  graph = doubling_chain(200)
  whole = total_of_top(graph).bytes
  expect trim(graph, whole, kept: Set()).links == []
  one_less = whole.checked_sub(Nat.from_u64(1)) else panic("it has books")
  expect trim(graph, one_less, kept: Set()).links.size == 1
  expect trim(graph, Nat.from_u64(20_100), kept: Set()).total == bulk(200, 20_100)
}

test "a trimmed link's bulk is what a walk gains with it back" (sample: Sample, spare: u8) {
  graph = suggest(sample.graph(), kept: Set()).remaining
  reached = reached_in(graph)
  size = reached.sum(node => node + 1) + spare % 32
  Trim { links, total, .. } = trim(graph, Nat.from_u64(u64(size)), kept: Set())

  numbers = links.map(entry => entry.link.number)
  (files, bytes) = walk(graph, top, numbers) else panic("the suggestions leave no cycle")
  expect total == bulk(files, bytes)

  var expected = List<(Size, Int, Int)>()
  for number in numbers {
    others = numbers.filter(other => other != number)
    (more_files, more_bytes) = walk(graph, top, others) else panic("nor is there one now")
    expected.push((number, more_files - files, more_bytes - bytes))
  }

  expected.sort_by(entry => (-entry.2, -entry.1, entry.0))
  expect links.map(entry => (entry.link.number, entry.added))
    == expected.map(entry => (entry.0, bulk(entry.1, entry.2)))
}
