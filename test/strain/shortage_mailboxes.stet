// Checks what a shortage of memory does to calls that are waiting in a mailbox: when they wait for
// room, when they're served, and when they're shed. shortage_replies.stet has the calls that have
// begun.

import hotswap { Component, Context }
import tasks
import ../support/checks { check, patience, pause, with_memory_held }

const mib = 1 << 20

// A message is a list of parts, and a reply is their total size.
locked port Shop = hotswap.Runtime<(), List<List<u8>>, Int>

fn handle(_context: Context, _version: (), parts: List<List<u8>>) -> Int {
  parts.sum(part => part.size)
}

// The body holds `held` bytes for a time, and makes its requests early in that.
data Shortage { held: Int, time: Duration = 200ms, size: Int, parts: Int = 1, requests: Int = 1 }

// Returns none if the reply is that tax crashed.
fn ask(size: Int, parts: Int = 1) -> Int? {
  message = List.filled_by(parts, _ => List.filled(size / parts, u8(1)))
  tasks.limit_waits(
    patience,
    () => some(hotswap.request(Shop, "tax", message)),
  ) catch :crashed("tax", 1) {
    none
  }
}

data Outcome {
  replies: List<Int?>,
  // How long they took to come, and whether that was before the shortage ended.
  time: Duration,
  is_early: Bool,
}

fn ask_during(shortage: Shortage) -> Outcome {
  (end, (sent, replies, last_reply)) = tasks.all(
    () => {
      with_memory_held(shortage.held, () => pause(shortage.time))
      Clock.monotonic()
    },
    () => {
      pause(min(shortage.time / 4, 50ms))
      (
        Clock.monotonic(),
        tasks.map_index(shortage.requests, _ => ask(shortage.size, shortage.parts)),
        Clock.monotonic(),
      )
    },
  )

  Outcome { replies, time: last_reply - sent, is_early: last_reply < end }
}

fn is_outlasted(shortage: Shortage) -> Bool {
  ask_during(shortage).replies == List.filled(shortage.requests, some(shortage.size))
}

fn check_brief_shortages() {
  for held in [40, 50, 56] {
    shortage = Shortage { held: held * mib, size: 8 * mib }
    check("8 MiB are served with {held} held", is_outlasted(shortage))
  }

  for _ in 0..10 {
    shortage = Shortage { held: 56 * mib, size: mib, requests: 10 }
    check("so are ten of 1 MiB", is_outlasted(shortage))
  }
}

fn check_a_lasting_shortage() {
  Outcome { replies, is_early, .. } =
    ask_during(Shortage { held: 50 * mib, time: 5s, size: 8 * mib })
  check("a lasting shortage leaves nobody waiting", is_early)
  check("its reply is the size or a crash", replies[0] is none or replies[0] == 8 * mib)
  check("a small request is served after it", ask(1) == 1)
}

// Whatever the message, it has to outlast a shortage of any depth: one that stops no task, one that
// stops just the larger ones, and one that stops them all.
fn check_every_depth(size: Int, parts: Int) {
  for total in 48..=66 {
    shortage = Shortage { held: total * mib - size, time: 40ms, size, parts }
    if not is_outlasted(shortage) { check("{shortage} is outlasted", false) }
  }

  check("{size} bytes in {parts} parts outlast every brief shortage", true)
}

// Waiting for room mustn't hold up a call that there's room for.
fn check_mild_shortages() {
  for (held, size) in [(57 * mib, 100), (54 * mib, mib), (42 * mib, 8 * mib), (1, 48 * mib)] {
    Outcome { replies, is_early, .. } = ask_during(Shortage { held, time: 900ms, size })
    check("{size} bytes don't wait with {held} held", replies[0] == size and is_early)
  }

  Outcome { replies, is_early, .. } =
    ask_during(Shortage { held: 46 * mib, time: 5s, size: 8 * mib })
  check("one that only just fits is served in the end", replies[0] == 8 * mib and is_early)
}

// A copy first looks at its mailbox a second after it starts. This shortage begins just before
// that, and leaves no room for any worker.
fn ask_at_first_look(time: Duration) -> Outcome {
  pause(700ms)
  ask_during(Shortage { held: 72 * mib, time, size: 100 })
}

fn check_a_brief_shortage_at_a_look() {
  check("a call that's seen waiting once is served", ask_at_first_look(600ms).replies[0] == 100)
}

fn check_shedding() {
  Outcome { replies, time, .. } = ask_at_first_look(3300ms)
  check("a call is shed in a long shortage", replies[0] is none)
  check("it waits {time} first, which is at least a second", time >= 1s)
}

pub fn check_shortages(kind: Str) {
  tasks.set_process_memory_limit(64 * mib)
  with Shop = hotswap.Runtime.new([Component { name: "tax", version: () }]) {
    hotswap.run(Shop, handle, () => match kind {
      "brief" => check_brief_shortages()
      "brief_at_a_look" => check_a_brief_shortage_at_a_look()
      "shedding" => check_shedding()
      "lasting" => check_a_lasting_shortage()
      "mild" => check_mild_shortages()
      "every_depth" => for size in [1 << 10, 1 << 16, mib, 4 * mib, 16 * mib] {
        for parts in [1, 1024] { check_every_depth(size, parts) }
      }
      else => panic("there's no such shortage")
    })
  }
}
