fn runs_of(hits: [(Index, Index, Sign)]) -> Text {
  var runs = List<Run>()
  add_runs(edit runs, 0, 0, hits.map(((first, last, sign)) => Hit {
    zs: Span { first, last },
    sign,
  }))

  runs.map(run => "{run.kind.name} {run.bottom}..{run.top}").join(", ")
}

test "the cubes between a floor and a roof are filled, whichever way both face" {
  sign = each(1, -1)
  expect runs_of([(0, 1, -sign), (5, 5, sign)]) == "surface 0..1, interior 2..4, surface 5..5"
}

test "hits that overlap, nest or adjoin make one run" {
  expect runs_of([(0, 6, -1), (1, 2, 0), (5, 7, 0), (8, 8, 1)]) == "surface 0..8"
}

test "the gap between two solids stays empty" {
  expect runs_of([(0, 0, -1), (1, 1, 1), (5, 5, -1), (6, 6, 1)]) == "surface 0..1, surface 5..6"
}

test "the overlap of two solids is filled" {
  expect runs_of([(0, 0, -1), (1, 1, -1), (5, 5, 1), (6, 6, 1)])
    == "surface 0..1, interior 2..4, surface 5..6"
}

test "a column that doesn't balance has only its surface" {
  expect runs_of([(0, 0, -1), (3, 3, 1), (6, 6, 1)]) == "surface 0..0, surface 3..3, surface 6..6"
}

test "a column with no hits has no runs" { expect runs_of([]) == "" }
