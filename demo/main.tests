import sim
import system { FakeLog, FakeStdout }

test "the power display shows each alarm change, and the thermal one is told of its overflow" {
  sim.set_max_delay(0ms)
  var stdout = FakeStdout.new()
  code = with Console = edit stdout, Log = FakeLog.new() { main() }
  expect code == 0

  printed = stdout.out.utf8_lossy()
  lines = printed.lines()
  power_alarms = lines.filter(line => line.starts_with("power: ALARM"))
  expect power_alarms.map(line => line.cut(',').1 else "")
    == [" normal to warning", " warning to critical", " critical to warning", " warning to normal"]
  expect lines.count(line => line.starts_with("thermal: OVERFLOW")) == 1
}
