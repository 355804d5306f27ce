import hotswap { Component, Failure, GraphError, StartError }

test "each failure is shown in plain words" {
  expect "{Failure.unknown_component("vat")}" == "no component is named vat"
  expect "{Failure.repeated_component("tax")}" == "the release names tax more than once"
  expect "{Failure.release_too_large}" == "there aren't enough threads for a release of that size"
  expect "{Failure.not_running}" == "the runtime isn't running"
  expect "{Failure.call_not_allowed("checkout", "tax")}" == "checkout may not call tax"
  expect "{Failure.crashed("tax", 2)}" == "version 2 of tax crashed"
  expect "{Failure.interrupted}" == "the wait was canceled or ran out of time"
}

fn error_in_making(take components: List<Component<()>>) -> Text {
  _ = hotswap.Runtime<(), (), ()>.new(components) catch error { return "{error}" }
  "there's no error"
}

test "each error in making a runtime is shown in plain words" {
  tax = Component { name: "tax", version: () }
  expect error_in_making([tax, tax]) == "tax is declared twice"
  expect error_in_making([Component { name: "checkout", version: (), calls: ["vat"] }])
    == "checkout calls vat, which isn't declared"
  expect error_in_making(List.filled_by(255, i => Component { name: "{i}", version: () }))
    == "there are threads for only 254 components"
}

test "each error in starting a runtime is shown in plain words" {
  expect "{StartError.already_started}" == "a runtime can only be run once"
  expect "{StartError.no_thread}" == "the system refused to start a thread for each component"
  expect "{StartError.canceled}" == "the runtime was canceled as it started"
}
