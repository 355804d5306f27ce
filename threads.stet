// Starts a thread for each copy, and runs its handlers there.

part of hotswap

import cores
import tasks
import ./core/trail { CopyId }

// A crew doesn't say when it has a thread to spare, so it's asked again this often.
const thread_retry_interval = 1ms

locked port Threads = cores.Crew<CopyId>

pub type StartError = already_started | no_thread | canceled

StartError is Shown {
  fn text(self) -> Text {
    match self {
      :already_started => "a runtime can only be run once"
      :no_thread => "the system refused to start a thread for each component"
      :canceled => "the runtime was canceled as it started"
    }
  }
}

// Starts the components, and runs `body` while they serve. When `body` returns or fails, new
// requests are refused, the accepted ones finish, and the threads end. A cancel or a deadline
// around this call interrupts them instead. Only `main`'s own task can call it.
//
// `handle` is called for each message, on the thread of the copy that received it, and is given
// that copy's version. While it waits, other tasks there handle later messages. If it fails, so
// does the call that it's answering.
pub fn run<Version: Owned, Message: Owned, Reply: Owned, Result: Copy + Owned, E: Copy>(
  runtime: port Runtime<Version, Message, Reply>,
  handle: concurrent fn(Context, Version, take Message) -> Reply fails Failure,
  body: concurrent fn() -> Result fails E,
) -> Result fails E | StartError uses tasks {
  first_copies = runtime.start()
  with Threads = cores.Crew<CopyId>.new() {
    cores.with_threads(
      Threads,
      () => {
        result = {
          start_threads(runtime, first_copies)
          tasks.cancel_when(body, () => start_offers(runtime))
        } catch failure {
          shut_down(runtime)
          fail failure
        }

        shut_down(runtime)
        result
      },
      id => if runtime.activate(id) is some(assignment) { serve(runtime, assignment, handle) },
    )
  }
}

fn start_threads<Version: Owned, Message: Owned, Reply: Owned>(
  runtime: port Runtime<Version, Message, Reply>,
  copies: [CopyId],
) fails StartError {
  for id in copies {
    if not Threads.start(id) { fail :no_thread }
  }

  if not runtime.changes().wait_until(() => runtime.is_running()) { fail :canceled }
}

// Finds a thread for each version that's offered, until it's canceled. It takes one at a time, so
// that versions go into service in the order of their numbers.
fn start_offers<Version: Owned, Message: Owned, Reply: Owned>(
  runtime: port Runtime<Version, Message, Reply>,
) {
  changes = runtime.changes()
  while changes.wait_for_item(() => runtime.next_offer()) is :ok(id) {
    if Threads.start(id) {
      _ = changes.wait_until(() => not runtime.is_pending(id))
    } else if tasks.sleep(thread_retry_interval) is not :woke {
      return
    }
  }
}

fn shut_down<Version: Owned, Message: Owned, Reply: Owned>(
  runtime: port Runtime<Version, Message, Reply>,
) {
  runtime.drain()
  _ = runtime.changes().wait_until(() => runtime.is_idle())
  runtime.stop()
}

// The whole life of one copy's thread.
fn serve<Version: Owned, Message: Owned, Reply: Owned>(
  runtime: port Runtime<Version, Message, Reply>,
  assignment: Assignment<Version>,
  handle: concurrent fn(Context, Version, take Message) -> Reply fails Failure,
) {
  with Crashes = CrashedCalls { has_mail: assignment.has_mail } {
    // With a limit on tasks, a cycle of calls could fill the pool with handlers that wait for it.
    tasks.workers(
      max_tasks: tasks.unlimited,
      () => next_letter(runtime, assignment),
      letter => answer_queued_letters(runtime, assignment, letter, handle),
    )

    answer_crashes(runtime, assignment)
  }

  // Nobody will read this mailbox again, so its callers mustn't be left waiting.
  if tasks.is_canceled() { runtime.stop() }
}

fn next_letter<Version: Owned, Message: Owned, Reply: Owned>(
  runtime: port Runtime<Version, Message, Reply>,
  assignment: Assignment<Version>,
) -> tasks.Next<Letter<Message>> {
  loop {
    answer_crashes(runtime, assignment)
    next = runtime.receive(assignment.id)
    if next is not :not_yet { return next }
    if assignment.has_mail.wait() is not :woke and tasks.is_canceled() { return :done }
  }
}

// Answers `first`, and then any letters that have queued meanwhile. While a handler waits, the
// pool's other tasks read the mailbox.
//
// The handlers run as one side of a group. Otherwise a `tasks.cancel_siblings` in one of them would
// end the pool, and nobody would read the mailbox again. A group for each letter would cost 5 to 9%
// of the throughput.
fn answer_queued_letters<Version: Owned, Message: Owned, Reply: Owned>(
  runtime: port Runtime<Version, Message, Reply>,
  assignment: Assignment<Version>,
  take first: Letter<Message>,
  handle: concurrent fn(Context, Version, take Message) -> Reply fails Failure,
) {
  var unread = some(first)
  _ = tasks.all(
    () => while take unread.take() is some(letter) {
      answer_letter(runtime, assignment, letter, handle)
      answer_crashes(runtime, assignment)
      if tasks.may_wait() and take runtime.receive(assignment.id) is :ok(next) { unread = next }
    },
    () => {},
  )
}

fn answer_letter<Version: Owned, Message: Owned, Reply: Owned>(
  runtime: port Runtime<Version, Message, Reply>,
  assignment: Assignment<Version>,
  take letter: Letter<Message>,
  handle: concurrent fn(Context, Version, take Message) -> Reply fails Failure,
) {
  // Unless the handler panics, its call is answered once, with what it returned or failed with.
  claim OwedAnswer.give.calls.size == 1 and call_handler.calls.size == 1 except [handle]
  claim before OwedAnswer.give<Version, Message, Reply>(debt, _, given) {
    debt.slot == letter.slot and match given {
      :replied(reply) => any call_handler<Version, Message, Reply> returned made {
        identical(made, reply)
      }
      :failed(failure) => any call_handler<Version, Message, Reply> failed raised {
        raised == failure
      }
    }
  } except [handle]

  Letter { slot, message } = take letter
  owed = OwedAnswer { slot }
  context = Context { component: assignment.name, version: assignment.id.version, slot }
  answer: Answer<Reply> = {
    reply = call_handler(context, assignment.version, message, handle)
    :replied(reply)
  } catch failure {
    :failed(failure)
  }

  owed.give(runtime, answer)
}

// A claim can't name the calls of a function parameter, so it names this one's.
fn call_handler<Version: Owned, Message: Owned, Reply: Owned>(
  context: Context,
  version: Version,
  take message: Message,
  handle: concurrent fn(Context, Version, take Message) -> Reply fails Failure,
) -> Reply fails Failure {
  handle(context, version, message)
}

// Crashes
//
// Only cleanups run after a handler panics, and one can't name the user's port. So it leaves the
// call with its thread, which answers it before reading more mail. That costs much less than
// putting every handler in `tasks.isolated`.

unique type OwedAnswer { slot: Size } cleanup Crashes.report(slot)

fn OwedAnswer.give<Version: Owned, Message: Owned, Reply: Owned>(
  take self,
  runtime: port Runtime<Version, Message, Reply>,
  take answer: Answer<Reply>,
) {
  answered = runtime.answer(@slot, answer)
  @cancel_cleanup()
  answered.wake_all()
}

shared port Crashes = CrashedCalls { report, next }

type CrashedCalls { has_mail: tasks.Notify, slots: List<Size> = [] }

fn CrashedCalls.report(edit self, slot: Size) {
  @slots.push(slot)
  @has_mail.wake_all()
}

fn CrashedCalls.next(edit self) -> Size? { @slots.pop() }

fn answer_crashes<Version: Owned, Message: Owned, Reply: Owned>(
  runtime: port Runtime<Version, Message, Reply>,
  assignment: Assignment<Version>,
) {
  while Crashes.next() is some(slot) {
    runtime.answer(slot, :failed(:crashed(assignment.name, assignment.id.version))).wake_all()
  }
}
