import hotswap { Component, CopyStatus }
import sim
import tasks
import ./scripted { Shop, ask, handle, new_shop, pause, versions }

with Shop = new_shop()

test "an idle copy is replaced at once" {
  hotswap.run(Shop, handle, () => {
    expect hotswap.install(Shop, "tax", "v2") == 2
    expect versions("tax") == [2] and ask("tax") == "tax v2"
  })
}

test "a request keeps the versions that it has used, and gets the newest of the rest" {
  hotswap.run(Shop, handle, () => {
    (reply, _) = tasks.all(
      () => ask("checkout", [:call("tax", []), :sleep(1m), :call("shipping", [:call("tax", [])])]),
      () => {
        pause(1s)
        hotswap.install(Shop, "tax", "v2")
        hotswap.install(Shop, "shipping", "v2")
        expect Shop.copies("tax")
          == [CopyStatus { version: 1, requests: 1 }, CopyStatus { version: 2, requests: 0 }]
        expect versions("shipping") == [2]
      },
    )

    expect reply == "checkout v1, tax v1, shipping v2, tax v1"
    expect versions("tax") == [2]
  })
}

test "a request that's stuck in an old copy holds up no install and no other request" {
  hotswap.run(Shop, handle, () => {
    start = Clock.monotonic()
    _ = tasks.all(
      () => ask("tax", [:sleep(1h)]),
      () => {
        pause(1s)
        for number in 2..=3 {
          hotswap.install(Shop, "tax", "v{number}")
          expect ask("tax") == "tax v{number}" and ask("search") == "search v1"
        }

        expect versions("tax") == [1, 3] and Clock.monotonic() - start < 2s

        hotswap.wait_for_takeover(Shop, "tax", 3)
        expect versions("tax") == [3] and Clock.monotonic() - start >= 1h
      },
    )
  })
}

test "installs that are made together go into service in order" {
  simulate(() => hotswap.run(Shop, handle, () => {
    numbers = tasks.map_index(3, i => hotswap.install(Shop, "tax", "from {i}"))
    expect numbers.sorted() == [2, 3, 4] and versions("tax") == [4]
    expect numbers.find(4) is some(last) and ask("tax") == "tax from {last}"
  }))
}

test "an install needs a running runtime and a known component" {
  expect hotswap.install(Shop, "tax", "v2") fails :not_running
  expect hotswap.wait_for_takeover(Shop, "tax", 2) fails :not_running
  hotswap.run(Shop, handle, () => {
    expect hotswap.install(Shop, "vat", "v2") fails :unknown_component("vat")
  })

  expect hotswap.install(Shop, "tax", "v2") fails :not_running
  expect hotswap.wait_for_takeover(Shop, "tax", 2) fails :not_running
}

test "an install that times out has either gone into service or left no trace" {
  simulate(() => hotswap.run(Shop, handle, () => {
    number = tasks.limit_waits(
      1ms * Sim.below(3),
      () => hotswap.install(Shop, "tax", "v2"),
    ) catch :interrupted {
      1
    }

    pause(1s)
    expect versions("tax") == [number] and ask("tax") == "tax v{number}"
  }))
}

test "when old copies hold every thread, an install waits for one, and traffic doesn't" {
  components =
    List.filled_by(hotswap.max_components, i => Component { name: "{i}", version: Text("v1") })
  with Shop = hotswap.Runtime.new(components) {
    hotswap.run(Shop, handle, () => {
      _ = tasks.all(
        () => ask("0", [:sleep(3s)]),
        () => {
          pause(2s)
          hotswap.install(Shop, "0", "v2")
          expect tasks.limit_waits(100ms, () => hotswap.install(Shop, "1", "v2")) fails :interrupted
          expect ask("1") == "1 v1"

          expect hotswap.install(Shop, "1", "v3") == 3
          expect versions("0") == [2] and ask("1") == "1 v3"
        },
      )
    })
  }
}

test "an install that's waiting for a thread is refused as soon as the body ends" {
  components =
    List.filled_by(hotswap.max_components, i => Component { name: "{i}", version: Text("v1") })
  with Shop = hotswap.Runtime.new(components) {
    _ = tasks.all(
      () => hotswap.run(Shop, handle, () => pause(1s)),
      () => {
        while not Shop.is_running() { pause(100ms) }
        tasks.all(
          () => ask("0", [:sleep(1m)]),
          () => {
            pause(700ms)
            hotswap.install(Shop, "0", "v2")
            expect Shop.is_running()
            expect hotswap.install(Shop, "1", "v2") fails :not_running
            expect versions("0") == [1, 2] and versions("1") == [1]
          },
        )
      },
    )
  }
}
