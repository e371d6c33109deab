// Lemmas about a report's rows.
part of reports

proof fn shows_joined(a: [Row], for_a: [Entry], b: [Row], for_b: [Entry], tolerance: Tolerance) {
  require shows_all(a, for_a, tolerance), shows_all(b, for_b, tolerance)
  claim shows_all(a + b, for_a + for_b, tolerance)
}
