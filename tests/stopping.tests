import hotswap
import sim
import tasks
import ./scripted { Shop, Step, ask, handle, new_shop, pause, versions }

with Shop = new_shop()

data Closing {}

test "a request that's in flight when the body ends gets its reply, and later ones are refused" {
  does_body_fail = each(false, true)
  tasks.all(
    () => {
      has_failed = hotswap.run(Shop, handle, () => {
        pause(2s)
        if does_body_fail { fail Closing {} }
        false
      }) catch Closing(_) {
        true
      }

      expect has_failed == does_body_fail
    },
    () => {
      pause(1s)
      expect ask("checkout", [:sleep(1m), :call("tax", [])]) == "checkout v1, tax v1"
    },
    () => {
      pause(3s)
      expect ask("search") fails :not_running
    },
  )
}

test "a deadline around the run interrupts the requests in flight" {
  start = Clock.monotonic()
  tasks.limit_waits(1s, () => hotswap.run(Shop, handle, () => {
    expect ask("checkout", [:call("tax", [:sleep(1h)])]) fails :interrupted
  }))

  expect Clock.monotonic() - start < 2s
}

test "whenever the run is canceled, a caller outside it still gets one reply" {
  simulate(() => {
    deadline = 1ms * Sim.below(12)
    tasks.all(
      () => tasks.limit_waits(deadline, () => hotswap.run(Shop, handle, () => {
        expect tasks.sleep(1h) is not :woke
      })) catch :canceled {},
      () => tasks.each_index(6, i => {
        pause(2ms * i)
        reply = ask("checkout", [:sleep(1ms), :call("tax", [])]) catch failure {
          expect failure is :interrupted | :not_running
          return
        }

        expect reply == "checkout v1, tax v1"
      }),
    )
  })

  expect ["checkout", "tax"].all(name => Shop.copies(name).all(each => each.requests == 0))
}

// In these two tests, a message that did get sent would panic, which fails the test.
test "a caller that's already canceled sends nothing and installs nothing" {
  hotswap.run(Shop, handle, () => tasks.limit_waits(1s, () => {
    expect hotswap.wait_for_takeover(Shop, "tax", 2) fails :interrupted
    expect ask("tax", [:crash]) fails :interrupted
    expect hotswap.install(Shop, "tax", "v2") fails :interrupted
  }))

  expect versions("tax") == [1]
}

test "a handler whose deadline has passed sends no more calls" {
  call = each(Step.call("tax", [:crash]), Step.last_call("tax", [:crash]))
  hotswap.run(Shop, handle, () => {
    expect ask("checkout", [:attempt(1s, :in_turn([:attempt(1h, :sleep(1h)), call]))])
      == "checkout v1"
  })
}

test "an install that races with the end of the run has either gone into service or left no trace" {
  (_, number) = simulate(
    () => tasks.all(
      () => hotswap.run(Shop, handle, () => pause(1m)),
      () => {
        pause(1m)
        hotswap.install(Shop, "tax", "v2") catch :not_running { 1 }
      },
    )
  )

  expect versions("tax") == [number] and not Shop.is_running()
}

test "a run that's canceled as it starts never runs its body" {
  tasks.limit_waits(1s, () => {
    expect tasks.sleep(1h) is not :woke
    expect hotswap.run(Shop, handle, () => 0) fails :canceled
  })

  expect ask("tax") fails :not_running
}

test "a call that its caller gave up on stays on the request's versions" {
  hotswap.run(Shop, handle, () => {
    expect ask("checkout", [
      :call("tax", []),
      :attempt(1s, :call("shipping", [:sleep(1m), :call("tax", [:sleep(1m)])])),
    ]) == "checkout v1, tax v1"
    hotswap.install(Shop, "tax", "v2")

    pause(90s)
    expect Shop.copies("tax").map(each => each.requests) == [1, 0]
    pause(1m)
    expect versions("tax") == [2]
  })
}
