import system { FakeLog, FakeStdout }

test "index waits for the share that video leaves" {
  var stdout = FakeStdout.new()
  code = with Console = edit stdout, Log = FakeLog.new() { main() }
  expect code == 0
  expect stdout.out.utf8_lossy() == """
    slot 00  video   sensor
    slot 01  video   audio
    slot 02  backup  sensor
    slot 03  video   audio
    slot 04  video   sensor
    slot 05  video   audio
    slot 06  backup  sensor
    slot 07  video   sensor
    video leaves, and its share is held back until slot 11
    index has to wait: there would be too few workers until slot 11
    slot 08  audio   sensor
    slot 09  audio   backup
    slot 10  sensor  backup
    index joins
    slot 11  audio   index
    slot 12  sensor  index
    slot 13  -       -
    slot 14  sensor  index
    slot 15  audio   index
    slot 16  sensor  backup

    """
}
