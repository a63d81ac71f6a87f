import system { FakeLog, FakeStdout }

test "the demo tells its story" {
  var stdout = FakeStdout.new()
  code = with Console = edit stdout, Log = FakeLog.new() { main() }
  expect code == 0
  expect stdout.out.utf8_lossy().trim_end() == """
    == Two threads want the same page
    thumbnails touches page 70000
      parked, and decoder is asked for it
      decoder now has urgency 3
    screen touches page 70000
      parked, and decoder has been asked already
      decoder now has urgency 9
    decoder starts on page 70000

    == The decoder faults too
    decoder touches page 17
      parked, and disk is asked for it
      disk now has urgency 9
      the chain is: screen waits on decoder, decoder waits on disk
    disk starts on page 17

    == The disk driver strays into the decoder's region
    disk touches page 1500
      that would be a circle: disk waits on decoder, decoder waits on disk

    == The answers come back
    disk supplies page 17
      decoder wakes with frame 0
      disk now has urgency 1
    decoder supplies page 70000
      screen wakes with frame 1
      thumbnails wakes with frame 1
      decoder now has urgency 1
    screen touches page 70000
      it's in frame 1

    == The reader opens another manuscript while a page is being decoded
    screen touches page 70001
      parked, and decoder is asked for it
      decoder now has urgency 9
    decoder starts on page 70001
    the scan is replaced
      page 70000 gives up frame 1
      screen has to try again
      decoder now has urgency 1
    screen touches page 70001
      parked, and decoder is asked for it
      decoder now has urgency 9
    decoder supplies page 70001
      too late, so frame 2 stays free
    decoder starts on page 70001
    decoder supplies page 70001
      screen wakes with frame 2
      decoder now has urgency 1
    """
}
