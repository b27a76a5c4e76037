import ./samples { Sample, bulk, walk }

test "the total is what a walk finds that skips the cut links" (sample: Sample) {
  graph = sample.graph()
  Plan { cuts, total, .. } = plan(graph)
  walked = walk(graph, top, cuts.map(cut => cut.link.number))
  expect walked.map(((files, bytes)) => bulk(files, bytes)) == total
}
