import ./demo
import ./inspection { plain_job }

const screen = Room { columns: 80, rows: [2, 3, 5] }

fn widened(times: Int, focus: Int, shaft: Trace) -> Viewport {
  var viewport = Viewport.new()
  for _ in 0..times { viewport.widen(1, focus, shaft, screen) }
  viewport
}

test "the whole trace is in view at first, on any screen" (columns: Cells) {
  shaft = Trace { step: 1000.0, heights: List.filled(5900, 0) }
  window = Viewport.new().window(shaft, Room { ..screen, columns })
  expect window.shows(0) and window.shows(5899)
}

test "magnifying keeps its focus in view, and stops at sixteen dots to a sample" {
  (shaft, focus) = (demo.shaft(), each(0, 1730, 5899))
  expect widened(each(1, 5), focus, shaft).window(shaft, screen).shows(focus)
  window = widened(50, focus, shaft).window(shaft, screen)
  expect window.shows(focus) and window.magnification.label() == "×16000"
}

test "shrinking stops at the whole trace" {
  shaft = demo.shaft()
  var viewport = widened(3, 3000, shaft)
  for _ in 0..10 { viewport.widen(-1, 3000, shaft, screen) }
  expect viewport.window(shaft, screen) == Viewport.new().window(shaft, screen)
}

test "panning reaches each end, and turns back at once" {
  (shaft, (direction, end)) = (demo.shaft(), each((1, 5899), (-1, 0)))
  var viewport = widened(5, 3000, shaft)
  for _ in 0..100 { viewport.pan(direction, shaft, screen) }
  expect viewport.window(shaft, screen).shows(end)
  viewport.pan(-direction, shaft, screen)
  expect not viewport.window(shaft, screen).shows(end)
}

test "each band has its own vertical magnification" {
  found = Inspection.new(demo.shaft(), plain_job(), :usual)
  var viewport = Viewport.new()
  viewport.heighten(2, found, :roughness, screen)
  expect Band.all.map(band => viewport.vertical_for(found, band, screen).label())
    == ["×160", "×1600", "×2500"]
}

test "a band that's too tall slides to keep a height in view" {
  expect middle_height([-100, 300], 400.0, -100) == 100.0
  expect middle_height([-100, 300], 100.0, -100) == -50.0
}
