import ./inspection { Job }
import ./stylus { Height, Trace }

test "each share is within two thirds of a point, and a larger part's is never smaller" {
  exact = [each(0, 1, 7, 333), each(0, 2, 7, 332, 9000), each(1, 7, 335, 1000)]
  (feed, wave, rest) = shares(exact[0], exact[1], exact[2])
  shown = [feed, wave, rest]
  expect shown.sum() == 100
  for i, share in shown {
    expect F64(share).is_near(100.0 * F64(exact[i]) / F64(exact.sum()), 0.667)
    for j, other in shown { expect exact[i] <= exact[j] or share >= other }
  }
}

test "any measured trace can be diagnosed" (motif: List<Height>, given: Job, extra: u8) {
  cycle = motif + [0]
  heights = List.filled_by(40 + Int(extra), i => cycle[i % cycle.size])
  feed = each(given.feed, units.Millimeters.units(40_000 * cycle.size))
  found = Inspection.new(Trace { step: 40_000.0, heights }, Job { ..given, feed }, :usual)
  why = diagnose(found) else panic("it wasn't measured")
  expect [why.feed, why.wave].sum(part => if part.spacing is none { 0 } else { part.share })
    == 100 - why.rest.share
}
