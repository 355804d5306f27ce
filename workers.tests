with Workers = WorkerSet()

fn ended_worker() -> tasks.UnitId { tasks.isolated(() => tasks.current_unit()) }

test "a worker that ends without a word is reported once, at the second look, and no other is" {
  lost = ended_worker()
  finished = ended_worker()
  for worker in [lost, finished, tasks.current_unit()] { Workers.join(worker) }
  Workers.leave(finished)

  Workers.look_for_lost()
  expect Workers.next_crashed() is none

  Workers.look_for_lost()
  Workers.report(lost)
  expect Workers.next_crashed() == lost and Workers.next_crashed() is none
}

test "when the pool has ended, those that never left are reported at once" {
  lost = ended_worker()
  Workers.join(lost)
  Workers.close()
  expect Workers.next_crashed() == lost
}
