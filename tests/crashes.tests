import hotswap
import sim
import tasks
import ./scripted { Shop, ask, handle, new_shop, pause, versions }

with Shop = new_shop()

test "a handler's panic is its request's reply, and the copy goes on serving" {
  sim.allow_panics(1)
  simulate(() => hotswap.run(Shop, handle, () => {
    (_, bystander) = tasks.all(
      () => {
        expect ask("checkout", [:call("tax", [:crash])]) fails :crashed("tax", 1)
      },
      () => ask("tax", [:sleep(1s)]),
    )

    expect bystander == "tax v1" and ask("tax") == "tax v1"
  }))
}

test "a handler that panics after a wait gets its reply at once, though no more mail comes" {
  sim.allow_panics(1)
  hotswap.run(Shop, handle, () => {
    expect tasks.limit_waits(2s, () => ask("tax", [:sleep(1s), :crash])) fails :crashed("tax", 1)
  })
}

test "a caller can carry on after its callee has crashed" {
  sim.allow_panics(1)
  hotswap.run(Shop, handle, () => {
    expect ask("checkout", [:attempt(1m, :call("tax", [:crash])), :call("tax", [])])
      == "checkout v1, tax v1"
  })
}

test "a crash lets go of its copies, apart from those that its unfinished calls need" {
  sim.allow_panics(1)
  hotswap.run(Shop, handle, () => {
    expect ask("checkout", [:together([:call("tax", [:sleep(1m)]), :crash])]) fails :crashed(
      "checkout",
      1,
    )
    hotswap.install(Shop, "checkout", "v2")
    hotswap.install(Shop, "tax", "v2")
    expect versions("checkout") == [2] and versions("tax") == [1, 2]

    pause(2m)
    expect versions("tax") == [2]
  })
}
