import system { FakeLog, FakeStdout }

test "the demo prints both plans" {
  var stdout = FakeStdout.new()
  code = with Console = edit stdout, Log = FakeLog.new() { main() }
  expect code == 0
  expect stdout.out.utf8_lossy() == """
    A busy day: 0 unserved, 50 on reserve
      dublin -> dublin: 600 in tier 0
      dublin -> paris: 200 in tier 1
      dublin -> virginia: 100 in tier 2
      frankfurt -> frankfurt: 600 in tier 0
      frankfurt -> paris: 150 in tier 1, 50 of it on reserve
      paris -> paris: 500 in tier 0
      virginia -> virginia: 1400 in tier 0
      dublin sends 67% to dublin, 22% to paris, 11% to virginia and rejects 0%
      frankfurt sends 80% to frankfurt, 20% to paris and rejects 0%
      paris sends 100% to paris and rejects 0%
      virginia sends 100% to virginia and rejects 0%
    Paris is down: 150 unserved, 200 on reserve
      dublin -> dublin: 600 in tier 0
      dublin -> virginia: 300 in tier 2, 75 of it on reserve
      frankfurt -> frankfurt: 600 in tier 0
      paris -> virginia: 500 in tier 2, 125 of it on reserve
      virginia -> virginia: 1400 in tier 0
      dublin sends 67% to dublin, 33% to virginia and rejects 0%
      frankfurt sends 80% to frankfurt and rejects 20%
      paris sends 100% to virginia and rejects 0%
      virginia sends 100% to virginia and rejects 0%

    """
}
