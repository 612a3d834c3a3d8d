import system { FakeLog, FakeStdout }

test "the demo prints its rota" {
  var stdout = FakeStdout.new()
  code = with Console = edit stdout, Log = FakeLog.new() { main() }
  expect code == 0
  expect stdout.out.utf8_lossy() == """
    19 rotas obey the rules, and the cheapest costs 890.
         cheapest  possible
    Mon  night     night
    Tue  night     night rest
    Wed  night     night rest
    Thu  rest      day night rest
    Fri  rest      day night rest
    Sat  rest      rest
    Sun  rest      day rest
    Mon  day       day rest
    Tue  day       day rest
    Wed  day       day
    Thu  day       day rest
    Fri  day       day rest
    Sat  rest      day night rest
    Sun  rest      night rest

    """
}
