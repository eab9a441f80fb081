import system { FakeLog, FakeStdout }

test "the demo prints both plans" {
  var stdout = FakeStdout.new()
  code = with Console = edit stdout, Log = FakeLog.new() { main() }
  expect code == 0
  expect stdout.out.utf8_lossy() == """
    A busy day: 50 unserved
      dublin -> dublin: 600 in tier 0
      dublin -> paris: 200 in tier 1
      dublin -> virginia: 100 in tier 2
      frankfurt -> frankfurt: 600 in tier 0
      frankfurt -> paris: 100 in tier 1
      paris -> paris: 500 in tier 0
      virginia -> virginia: 1400 in tier 0
      dublin sends 67% to dublin, 22% to paris, 11% to virginia and rejects 0%
      frankfurt sends 80% to frankfurt, 13% to paris and rejects 7%
      paris sends 100% to paris and rejects 0%
      virginia sends 100% to virginia and rejects 0%
    Paris is down: 350 unserved
      dublin -> dublin: 600 in tier 0
      dublin -> virginia: 225 in tier 2
      frankfurt -> frankfurt: 600 in tier 0
      paris -> virginia: 375 in tier 2
      virginia -> virginia: 1400 in tier 0
      dublin sends 67% to dublin, 25% to virginia and rejects 8%
      frankfurt sends 80% to frankfurt and rejects 20%
      paris sends 75% to virginia and rejects 25%
      virginia sends 100% to virginia and rejects 0%

    """
}
