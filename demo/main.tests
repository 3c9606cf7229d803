test "each event is handled as soon as its kind is unmasked" {
  main()
  expect Console.print.calls.map(call => call.args.t) == [
    "reloading the settings",
    "  mask [0], pending timers 1, pending exits 0",
    "starting a worker",
    "  handled: a request came in",
    "  mask [0, 1], pending timers 2, pending exits 1",
    "the worker is on record",
    "  handled: the worker exited",
    "  mask [0], pending timers 2, pending exits 0",
    "the settings are loaded",
    "  handled: first tick",
    "  handled: second tick",
    "  mask [], pending timers 0, pending exits 0",
  ]
}
