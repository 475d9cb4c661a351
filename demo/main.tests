import system { FakeLog, FakeStdout }

test "the demo refuses two changes, and reports Lyon's sales three ways" {
  var stdout = FakeStdout.new()
  code = with Console = edit stdout, Log = FakeLog.new() { main() }
  expect code == 0
  expect stdout.out.utf8_lossy().trim() == """
    Lyon is under North from 2025-01-01 until 2026-04-01
    Lyon is under North from 2030-01-01 until 2031-01-01
    Refused: moving North under Lyon would form a loop from 2030-01-01 until 2031-01-01
    Refused: South would be left without its parent North from 2030-01-01 until 2031-01-01

    Sales in 2026, as they were made
      World           142.50
        North         140.00
          Oslo        100.00
        South           2.50
          Lyon         42.50

    Restated for December's territories
      World           142.50
        North         100.00
          Oslo        100.00
        South          42.50
          Lyon         42.50

    Restated once Lyon is part of Oslo
      World           142.50
        North           0.00
        South           0.00
        Oslo          142.50
    """
}
