// A simulation can't keep a copy computing, so switchboard.tests has the cases that need a backlog.

import hotswap
import tasks
import ./scripted { Shop, handle, new_shop }

with Shop = new_shop()

test "a handover needs a caller that can wait, then a known component, then a running runtime" {
  expect_not_running()
  hotswap.run(Shop, handle, () => {
    expect hotswap.hand_over(Shop, "tax") == 0
    expect hotswap.hand_over(Shop, "nobody") fails :unknown_component("nobody")
    for name in ["tax", "nobody"] { expect_interrupted(name) }
  })

  expect_not_running()
}

fn expect_not_running() {
  expect hotswap.hand_over(Shop, "tax") fails :not_running
  expect hotswap.hand_over(Shop, "nobody") fails :unknown_component("nobody")
  expect_interrupted("tax")
}

fn expect_interrupted(name: Str) {
  tasks.limit_waits(0s, () => { expect hotswap.hand_over(Shop, name) fails :interrupted })
  _ = tasks.all(
    () => {
      expect tasks.sleep(forever) is :canceled
      expect hotswap.hand_over(Shop, name) fails :interrupted
    },
    () => tasks.cancel_siblings(),
  )
}
