// What a copy's thread does when memory is short. There are three stages:
//
// 1. Its workers leave a letter in the mailbox while there seems to be no room for it.
// 2. If the mailbox hasn't moved for a second, they take letters regardless.
// 3. If that doesn't move it, or no worker could even start, the thread answers the letters unread.

part of hotswap

import tasks
import ./memory
import ./workers { Workers }

// Nothing says when memory is freed, so a worker that has no room for a letter looks this often.
const room_retry_interval = 5ms

// Nor does anything announce what a memory limit has done, so that's looked for this often.
const memory_check_interval = 1s

// Waits until it's worth looking for room again. Returns false if the task is canceled.
fn wait_for_room() -> Bool {
  tasks.sleep(room_retry_interval) is :woke or not tasks.is_canceled()
}

// Returns false if the task is canceled first. With no memory limit, that's the only way it ends.
fn wait_for_memory_check() -> Bool {
  tasks.sleep(memory.if_limited(memory_check_interval)) is :woke
}

// Waits until the task is canceled. Under a memory limit, it calls `at_each_check` meanwhile.
fn wait_for_cancel(at_each_check: fn()) {
  while wait_for_memory_check() { at_each_check() }
}

// Moves a copy from one stage to the next, and back to the first once the shortage has ended. It
// returns if it's canceled, or finds that the mailbox has closed.
fn watch_for_shortages<Version: Owned, Message: Owned, Reply: Owned>(
  runtime: port Runtime<Version, Message, Reply>,
  assignment: Assignment<Version>,
) {
  var last_oldest: tasks.Notify? = none
  while wait_for_memory_check() {
    if not memory.is_short() {
      Workers.set_taking(:if_room)
      continue
    }

    match runtime.oldest_call(assignment.id) {
      :ok(oldest) if oldest == last_oldest => {
        // The room that a letter needs is only estimated, so it's tried before any is shed.
        if Workers.taking() is :if_room and memory.has_room_for_a_worker() {
          Workers.set_taking(:regardless)
        } else {
          shed_letters(runtime, assignment)
        }
      }
      :ok(oldest) => last_oldest = oldest
      :not_yet => {}
      :done => return
    }
  }
}

// Answers letters unread, when there's no memory for a worker. Waiting for some won't do, since it
// may be held by those very letters, or by the handlers that sent them.
fn shed_letters<Version: Owned, Message: Owned, Reply: Owned>(
  runtime: port Runtime<Version, Message, Reply>,
  assignment: Assignment<Version>,
) {
  thread = tasks.current_unit()
  while tasks.yield_now()
      and memory.is_short()
      and runtime.receive(assignment.id, thread, :regardless) is :ok(_) {
    give_answer(runtime, thread, :failed(assignment.crash()))
  }
}
