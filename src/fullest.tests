import ./fixtures { field_camera, marks, sight }

fn visible(ahead: F64, low: Length, high: Length) -> Visible {
  Visible { index: 0, sight: sight(0.0, 0.0, ahead), marks: marks<Length>(low, high, 0.5) }
}

fn runs(points: [Visible], fewest: Int = 1) -> List<(Length, Length, Int)> {
  views(field_camera(), field_camera().focus, points, 0.1, fewest)
    .map(view => (view.focus.low, view.focus.high, view.sights.size))
}

// Its image is at 150 mm, and f/64 keeps it sharp for a few millimeters either way.
const far = 1e6

test "the run with the most points wins, at either end, and a tie keeps both" {
  (shorter, longer) = (visible(far, 148, 149.5), visible(far, 150, 151))
  expect runs([shorter, shorter, longer]) == [(148, 149.5, 2)]
  expect runs([shorter, longer, longer]) == [(150, 151, 2)]
  expect runs([shorter, longer]) == [(148, 149.5, 1), (150, 151, 1)]
  expect runs([shorter, longer], fewest: 2) == []
}

test "a point that can't be sharp rules out just the marks that show it" {
  expect runs([visible(far, 148, 153), visible(300.0, 150, 150.5)])
    == [(148, 149.5, 1), (151, 153, 1)]
}
