test "Ann pays the old tax on her goods and her shipping, and Bo the new" {
  expect main() == 0
  expect Console.print.calls.map(call => "{call.args.t}") == [
    "Ann checks out",
    "Tax goes from 10% to 20%",
    "  versions of tax in service: [1, 2]",
    "Bo checks out",
    "Bo pays 12000 cents",
    "Ann can't return to tax now, so its old copy is retired",
    "  versions of tax in service: [2]",
    "Ann pays 11000 cents",
  ]
}
