import system { FakeLog, FakeStdout }

test "the demo tells its story" {
  var stdout = FakeStdout.new()
  code = with Console = edit stdout, Log = FakeLog.new() { main() }
  expect code == 0
  expect stdout.out.utf8_lossy().trim_end() == """
    == Two threads want the same page
    thumbnails touches page 70000
      parked, and decoder is asked for it
      decoder now has urgency 3
    screen touches page 70000
      parked, and decoder has been asked already
      decoder now has urgency 9
    decoder starts on page 70000

    == The decoder faults too
    decoder touches page 17
      parked, and disk is asked for it
      disk now has urgency 9
      the chain is: screen waits on decoder, decoder waits on disk
    disk starts on page 17

    == The disk driver strays into the decoder's region
    disk touches page 1500
      that would be a circle: disk waits on decoder, decoder waits on disk

    == The answers come back
    disk supplies page 17
      decoder wakes with frame 0
      disk now has urgency 1
    decoder supplies page 70000
      screen wakes with frame 1
      thumbnails wakes with frame 1
      decoder now has urgency 1
    screen touches page 70000
      it's in frame 1

    == The reader opens another manuscript while a page is being decoded
    screen touches page 70001
      parked, and decoder is asked for it
      decoder now has urgency 9
    decoder starts on page 70001
    the scan is replaced
      page 70000 gives up frame 1
      screen has to try again
      decoder now has urgency 1
    screen touches page 70001
      parked, and decoder is asked for it
      decoder now has urgency 9
    decoder supplies page 70001
      too late, so frame 2 stays free
    decoder starts on page 70001
    decoder supplies page 70001
      screen wakes with frame 2
      decoder now has urgency 1

    == An atlas is decoded in tiles of four pages
    thumbnails touches page 5000002
      parked, and decoder is asked for it
      decoder now has urgency 3
    screen touches page 5000000
      parked, and decoder has been asked already
      decoder now has urgency 9
    decoder starts on pages 5000000 to 5000003
    decoder supplies pages 5000000 to 5000003
      screen wakes with frame 3
      thumbnails wakes with frame 5
      decoder now has urgency 1
    screen touches page 5000003
      it's in frame 6

    == One page of that tile is evicted, and then wanted again
    screen touches page 5000001
      parked, and decoder is asked for it
      decoder now has urgency 9
    decoder starts on pages 5000000 to 5000003
    decoder supplies pages 5000000 to 5000003
      frame 7 is spare, and can be freed
      frame 9 is spare, and can be freed
      frame 10 is spare, and can be freed
      screen wakes with frame 8
      decoder now has urgency 1

    == The viewer reads ahead, and then jumps elsewhere
    decoder is asked for 4 more tiles
    decoder starts on pages 5000004 to 5000007
    decoder supplies pages 5000004 to 5000007
    screen touches page 5000004
      it's in frame 11
    screen touches page 5900001
      parked, and decoder is asked for it
      decoder now has urgency 9
    decoder starts on pages 5900000 to 5900003
    the viewer cancels 3 tiles
    decoder supplies pages 5900000 to 5900003
      screen wakes with frame 16
      decoder now has urgency 1

    == The decoder hangs on the second of a psalter's three tiles
    decoder is asked for 3 tiles
    decoder starts on pages 7000000 to 7000003
    decoder supplies pages 7000000 to 7000003
    screen touches page 7000005
      parked, and decoder has been asked already
      decoder now has urgency 9
    decoder starts on pages 7000004 to 7000007

    == Another helper takes over, though not one that's waiting on the psalter
    the region is handed to screen
      that would be a circle: screen waits on screen
    the region is handed to standby
      standby has 2 messages
      standby now has urgency 9
      decoder now has urgency 1
    decoder supplies pages 7000004 to 7000007
      too late, so its frames stay free
    standby starts on pages 7000004 to 7000007
    standby supplies pages 7000004 to 7000007
      screen wakes with frame 24
      standby now has urgency 1

    == What the first decoder had finished is still there
    screen touches page 7000000
      it's in frame 19
    """
}
