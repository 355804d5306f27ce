// What becomes of answers whose callers have gone. tests/ has the rest of the tests with threads.

import sim

locked port Echo = Runtime<Int, Int, Int>

fn echo_slowly(_context: Context, _version: Int, message: Int) -> Int {
  expect tasks.sleep(1s) is :woke
  message
}

test "answers that nobody collects don't pile up" {
  sim.allow_panics(20)
  with Echo = Runtime.new([Component { name: "echo", version: 0 }]) {
    run(Echo, echo_slowly, () => {
      for _ in 0..20 {
        expect tasks.limit_waits(100ms, () => request(Echo, "echo", 1)) fails :interrupted
        expect tasks.isolated(
          () => tasks.all(
            () => request(Echo, "echo", 2),
            () => if tasks.sleep(100ms) is :woke { panic("the caller crashes as it waits") },
          )
        ) fails tasks.StopReport { .. }
        expect request(Echo, "echo", 3) == 3
      }

      expect Echo.call_counts().unanswered == 0 and Echo.call_counts().uncollected <= 2
    })
  }
}

test "the answers of callers that died are freed by later traffic, however light" {
  sim.allow_panics(1)
  with Echo = Runtime.new([Component { name: "echo", version: 0 }]) {
    run(Echo, echo_slowly, () => {
      expect tasks.isolated(
        () => tasks.all(
          () => tasks.map_index(40, i => request(Echo, "echo", i)),
          () => if tasks.sleep(100ms) is :woke { panic("the callers crash as they wait") },
        )
      ) fails tasks.StopReport { .. }
      for _ in 0..40 { expect request(Echo, "echo", 3) == 3 }

      expect Echo.call_counts() == CallCounts { unanswered: 0, uncollected: 0 }
    })
  }
}
