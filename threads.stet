// Starts a thread for each copy, and runs its handlers there.

part of hotswap

import cores
import net { ThisCore }
import tasks
import ./core/trail { CopyId }
import ./memory
import ./workers { CrashAlarm, WorkerSet, Workers }

// A crew doesn't say when it has a thread to spare, so it's asked again this often.
const thread_retry_interval = 1ms

// Until a task ends, Stet keeps memory for as many as its thread had when it began. So a worker
// that's idle for this long, and may date from a peak, leaves the pool to start another.
const idle_worker_lifetime = 500ms

locked port Threads = cores.Crew<CopyId>

pub type StartError = already_started | no_thread | canceled

StartError is Shown {
  fn text(self) -> Text {
    match self {
      :already_started => "a runtime can only be run once"
      :no_thread => "the system refused to start a thread for each component"
      :canceled => "the runtime was canceled as it started"
    }
  }
}

// Starts the components, and runs `body` while they serve. When `body` returns or fails, new
// requests are refused, the accepted ones finish, and the threads end. A cancel or a deadline
// around this call interrupts them instead. Only `main`'s own task can call it.
//
// `handle` is called for each message, on the thread of the copy that received it, and is given
// that copy's version. While it waits, other tasks there handle later messages. If it fails, so
// does the call that it's answering.
pub fn run<Version: Owned, Message: Owned, Reply: Owned, Result: Copy + Owned, E: Copy>(
  runtime: port Runtime<Version, Message, Reply>,
  handle: concurrent fn(Context, Version, take Message) -> Reply fails Failure,
  body: concurrent fn() -> Result fails E,
) -> Result fails E | StartError uses tasks {
  first_copies = runtime.start()
  with Threads = cores.Crew<CopyId>.new() {
    cores.with_threads(
      Threads,
      () => tasks.cancel_when(
        () => {
          result = {
            start_threads(runtime, first_copies)

            // In a group of its own, the body's `tasks.cancel_siblings` can't reach `start_offers`.
            tasks.cancel_when(() => tasks.all(body, () => {}).0, () => start_offers(runtime))
          } catch failure {
            drain(runtime)
            fail failure
          }

          drain(runtime)
          result
        },
        () => supervise(runtime),
      ),
      id => if runtime.activate(id, ThisCore.me()) is some(assignment) {
        serve(runtime, assignment, handle)
        runtime.deactivate(ThisCore.me())
      },
    )
  }
}

fn start_threads<Version: Owned, Message: Owned, Reply: Owned>(
  runtime: port Runtime<Version, Message, Reply>,
  copies: [CopyId],
) fails StartError {
  for id in copies {
    if not Threads.start(id) { fail :no_thread }
  }

  if not runtime.changes().wait_until(() => runtime.is_running()) { fail :canceled }
}

// Finds a thread for each version that's offered, until it's canceled. It takes one at a time, so
// that installs and releases go into service in the order that they were asked for, and no two
// releases can each have some of the threads.
fn start_offers<Version: Owned, Message: Owned, Reply: Owned>(
  runtime: port Runtime<Version, Message, Reply>,
) {
  changes = runtime.changes()
  while changes.wait_for_item(() => runtime.next_offer()) is :ok(id) {
    if Threads.start(id) {
      _ = changes.wait_until(() => not runtime.is_pending([id]))
    } else if tasks.sleep(thread_retry_interval) is not :woke {
      return
    }
  }
}

fn drain<Version: Owned, Message: Owned, Reply: Owned>(
  runtime: port Runtime<Version, Message, Reply>,
) {
  runtime.drain()
  _ = runtime.changes().wait_until(() => runtime.is_idle())
}

// Stops the runtime when this task is canceled, which is once the runtime has drained, or as soon
// as the run is canceled. That needs a task of its own, since every copy may be computing, and the
// body may be slow to return. Until then, it frees the answers of callers that have crashed.
fn supervise<Version: Owned, Message: Owned, Reply: Owned>(
  runtime: port Runtime<Version, Message, Reply>,
) {
  wait_for_cancel(at_each_check: () => runtime.drop_stranded_answers())
  runtime.stop()
}

// The whole life of one copy's thread.
fn serve<Version: Owned, Message: Owned, Reply: Owned>(
  runtime: port Runtime<Version, Message, Reply>,
  assignment: Assignment<Version>,
  handle: concurrent fn(Context, Version, take Message) -> Reply fails Failure,
) {
  with Workers = WorkerSet() {
    _ = tasks.all(
      () => {
        tasks.cancel_when(
          () => run_workers(runtime, assignment, handle),
          () => watch_for_shortages(runtime, assignment),
        )

        Workers.close()
      },
      // Handlers can outlast a cancel, and then crash.
      () => tasks.uncanceled(forever, () => answer_crashes(runtime, assignment)),
      // A canceled pool takes no more letters, and a body that's computing holds up `supervise`.
      () => {
        _ = Workers.changes().wait_until(() => Workers.is_closed())
        if tasks.is_canceled() { runtime.stop() }
      },
    )
  }
}

fn run_workers<Version: Owned, Message: Owned, Reply: Owned>(
  runtime: port Runtime<Version, Message, Reply>,
  assignment: Assignment<Version>,
  handle: concurrent fn(Context, Version, take Message) -> Reply fails Failure,
) {
  // With a limit on tasks, a cycle of calls could fill the pool with handlers that wait for it.
  tasks.workers(
    max_tasks: tasks.unlimited,
    () => {
      Workers.join(tasks.current_unit())
      next_letter(runtime, assignment)
    },
    letter => answer_queued_letters(runtime, assignment, letter, handle),
  )
}

fn next_letter<Version: Owned, Message: Owned, Reply: Owned>(
  runtime: port Runtime<Version, Message, Reply>,
  assignment: Assignment<Version>,
) -> tasks.Next<Letter<Message>> {
  loop {
    match take runtime.receive(assignment.id, tasks.current_unit(), Workers.taking()) {
      :ok(letter) => return :ok(letter)
      :done => return :done
      :no_room => if not wait_for_room() { return :done }
      :not_yet => {
        end = assignment.has_mail.wait(memory.if_limited(idle_worker_lifetime))
        if end is not :woke and tasks.is_canceled() { return :done }
        if end is :timed_out and memory.has_room_for_a_worker() {
          Workers.leave(tasks.current_unit())
          return :not_yet
        }
      }
    }
  }
}

// Answers `first`, and then any letters that have queued meanwhile. While a handler waits, the
// pool's other tasks read the mailbox.
//
// The handlers run as one side of a group. Otherwise a `tasks.cancel_siblings` in one of them would
// end the pool, and nobody would read the mailbox again. A group for each letter would cost 5 to 9%
// of the throughput.
fn answer_queued_letters<Version: Owned, Message: Owned, Reply: Owned>(
  runtime: port Runtime<Version, Message, Reply>,
  assignment: Assignment<Version>,
  take first: Letter<Message>,
  handle: concurrent fn(Context, Version, take Message) -> Reply fails Failure,
) {
  worker = tasks.current_unit()
  alarm = CrashAlarm(worker)
  var unread = some(first)
  _ = tasks.all(
    () => while take unread.take() is some(letter) {
      answer_letter(runtime, assignment, worker, letter, handle)
      if tasks.may_wait()
          and take runtime.receive(assignment.id, worker, Workers.taking()) is :ok(next) {
        unread = next
      }
    },
    () => {},
  )

  alarm.leave_quietly()
}

fn answer_letter<Version: Owned, Message: Owned, Reply: Owned>(
  runtime: port Runtime<Version, Message, Reply>,
  assignment: Assignment<Version>,
  worker: tasks.UnitId,
  take letter: Letter<Message>,
  handle: concurrent fn(Context, Version, take Message) -> Reply fails Failure,
) {
  // Unless the handler panics, its call is answered once, with what it returned or failed with.
  claim give_answer.calls.size == 1 and call_handler.calls.size == 1 except [handle]
  claim before give_answer<Version, Message, Reply>(_, answerer, given) {
    answerer == worker and match given {
      :replied(reply) => any call_handler<Version, Message, Reply> returned made {
        identical(made, reply)
      }
      :failed(failure) => any call_handler<Version, Message, Reply> failed raised {
        raised == failure
      }
    }
  } except [handle]

  Letter { slot, message } = take letter
  context = Context { component: assignment.name, version: assignment.id.version, slot }
  answer: Answer<Reply> = {
    reply = call_handler(context, assignment.version, message, handle)
    :replied(reply)
  } catch failure {
    :failed(failure)
  }

  give_answer(runtime, worker, answer)
}

// A claim can't name the calls of a function parameter, so it names this one's.
fn call_handler<Version: Owned, Message: Owned, Reply: Owned>(
  context: Context,
  version: Version,
  take message: Message,
  handle: concurrent fn(Context, Version, take Message) -> Reply fails Failure,
) -> Reply fails Failure {
  handle(context, version, message)
}

// Answers the call that a worker is running, if it has one.
fn give_answer<Version: Owned, Message: Owned, Reply: Owned>(
  runtime: port Runtime<Version, Message, Reply>,
  worker: tasks.UnitId,
  take answer: Answer<Reply>,
) {
  if runtime.finish(worker, answer) is some(key) { _wake = OwedWake { key } }
}

// Crashes
//
// The switchboard notes which worker takes each letter, and the thread's own task, which no limit
// stops, answers for those that die. That costs much less than putting every handler in
// `tasks.isolated`.

fn Assignment.crash(self) -> Failure { :crashed(@name, @id.version) }

// Returns once the pool has ended.
fn answer_crashes<Version: Owned, Message: Owned, Reply: Owned>(
  runtime: port Runtime<Version, Message, Reply>,
  assignment: Assignment<Version>,
) {
  tasks.cancel_when(
    () => loop {
      while Workers.next_crashed() is some(worker) {
        give_answer(runtime, worker, :failed(assignment.crash()))
      }

      if Workers.is_closed() or Workers.changes().wait() is not :woke { return }
    },
    () => wait_for_cancel(at_each_check: () => Workers.look_for_lost()),
  )
}
