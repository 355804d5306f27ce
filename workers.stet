// Keeps track of one copy's workers, so that its thread hears of each one that's stopped.
//
// Usually the worker's last cleanup says so. But a memory limit can stop a worker at any line, and
// stop its cleanups too, so the thread also looks for those that have ended without a word.

import tasks
import ./core/elastic_map { ElasticMap }
import ./memory { Taking }

pub shared port Workers = WorkerSet {
  changes,
  join,
  leave,
  report,
  look_for_lost,
  close,
  is_closed,
  next_crashed,
  taking,
  set_taking,
}

pub type WorkerSet {
  changed: tasks.Notify,
  // Each worker is here from before it takes a letter until it has answered its last.
  members: ElasticMap<tasks.UnitId, Sighting> = ElasticMap(),
  crashed: List<tasks.UnitId> = [],
  has_pool_ended: Bool = false,
  taking_rule: Taking = :if_room,
}

// How a worker was at the last look.
type Sighting = alive | ended

pub fn WorkerSet.new() -> WorkerSet { WorkerSet { changed: tasks.Notify().core_local() } }

// This is woken at each crash, and when the pool ends.
pub fn WorkerSet.changes(self) -> tasks.Notify { @changed }

pub fn WorkerSet.join(edit self, worker: tasks.UnitId) { @members.put(worker, :alive) }

pub fn WorkerSet.leave(edit self, worker: tasks.UnitId) { @members.remove(worker) }

// This is safe to repeat, as a cleanup has to be.
pub fn WorkerSet.report(edit self, worker: tasks.UnitId) {
  if @members.remove(worker) is none { return }
  @crashed.push(worker)
  @changed.wake_all()
}

// Reports the workers that had already ended at the last look, which gave their cleanups time.
pub fn WorkerSet.look_for_lost(edit self) {
  for worker in @members.entries.keys().into_filtered(each => each.has_ended()) {
    if @members.get(worker) is some(:ended) {
      @report(worker)
    } else {
      @members.put(worker, :ended)
    }
  }
}

// Says that the pool has ended, and so has any worker that's still here.
pub fn WorkerSet.close(edit self) {
  for worker in @members.entries.keys() { @report(worker) }
  @has_pool_ended = true
  @changed.wake_all()
}

pub fn WorkerSet.is_closed(self) -> Bool { @has_pool_ended }

pub fn WorkerSet.next_crashed(edit self) -> tasks.UnitId? {
  if @crashed.is_empty() { @crashed.shrink_to_fit() }
  @crashed.pop()
}

// When these workers may take a letter. shortages.stet decides that.
pub fn WorkerSet.taking(self) -> Taking { @taking_rule }

pub fn WorkerSet.set_taking(edit self, taking: Taking) { @taking_rule = taking }

// Reports its worker if that's stopped. It's made before a handler's own values, so a crash is
// answered after their cleanups.
pub unique type CrashAlarm { worker: tasks.UnitId } cleanup Workers.report(worker)

pub fn CrashAlarm.new(worker: tasks.UnitId) -> CrashAlarm { CrashAlarm { worker } }

pub fn CrashAlarm.leave_quietly(take self) {
  Workers.leave(@worker)
  @cancel_cleanup()
}
