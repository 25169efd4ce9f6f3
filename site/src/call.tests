const above = Request { dye: 2, row: 80, x: 100.0 }
const below = Request { dye: 2, row: 400, x: 300.0 }

// These are at y = 100 and y = 500.
fn both(bend: Bend) -> List<Call> {
  with_request(with_request([], above, :toward_it), below, bend)
}

test "each bend makes for its own spots, from as far above them as it says" {
  expect lures_at(both(:toward_it), 0.0) == [above] and lures_at(both(:toward_it), 389.0) == []
  expect lures_at(both(:toward_it), 390.0) == [below] and lures_at(both(:toward_it), 501.0) == []
  expect lures_at(both(:as_before), 0.0) == [above] and lures_at(both(:as_before), 390.0) == []
  expect lures_at(both(:not_at_all), 0.0) == [] and lures_at(both(:not_at_all), 390.0) == []
  expect lures_at(both(:from_afar), 0.0) == [below, above]
  expect Bend.all.all(bend => requests_of(both(bend)) == [above, below])
}

test "a withdrawn call needs no cord, and pulls until the bands bend afresh" {
  withdrawn = [Call { request: below, pull: :far, is_withdrawn: true }]
  expect requests_of(with_request(withdrawn, above, :toward_it)) == [above]
  expect lures_at(with_request(withdrawn, above, :toward_it), 0.0) == [below, above]
  expect lures_at(with_request(withdrawn, below, :toward_it), 0.0) == [below, below]
  expect lures_at(with_request(withdrawn, above, :from_afar), 0.0) == [above]
}
