import sim

with worker.Workers = worker.OnThisThread {}

test "a panic in the worker gives no proposal, and its caller goes on" {
  sim.allow_panics(1)
  expect in_worker(() => panic("a bug in the flow")) is none
}
