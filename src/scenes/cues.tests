// Loading cues, and trying them with CHECK and GAPS.
import server/scenarios
import ./client { ask, with_server }
import ./stages { hang_wall_on_l_and_r, hang_wall_on_left_and_right }

test "a cue is loaded only if its pieces can hang where it puts them" with scenarios {
  with_server(() => {
    hang_wall_on_left_and_right()
    expect ask("a", "CUE out wall to=9 time=12 wait=0.5") == "OK"
    expect ask("a", "CUE high wall to=14") == "ERR grid piece=wall"
    expect ask("a", "CUE lost wall to=9; moon to=3") == "ERR unknown piece=moon"
    expect ask("a", "CUE torn wall to=9; wall to=3") == "ERR syntax wall is named twice"
    expect ask("a", "CUE torn wall to=left:9,left:3") == "ERR syntax left is named twice"
    expect ask("a", "CUE odd wall to=9;") == "ERR syntax a piece is missing beside a ';'"
    expect ask("a", "CUE odd wall to=left:9,3").starts_with("ERR syntax write each rope's height")
    expect ask("a", "CUE snap wall to=1 time=1").starts_with("ERR syntax time takes numbers from 2")
    expect ask("a", "REMOVE cue high") == "ERR unknown cue=high"
    expect ask("a", "REMOVE cue out") == "OK"
    expect ask("a", "REMOVE cue out") == "ERR unknown cue=out"
  })
}

test "a cue isn't loaded if a rope would lean too far where it ends" with scenarios {
  with_server(() => {
    expect ask("a", "WINCH a at=-8,0,18 capacity=500 speed=1") == "OK"
    expect ask("a", "WINCH b at=8,0,18 capacity=500 speed=1") == "OK"
    expect ask("a", "PIECE span on=a,b size=16,0.3,0.3 weight=300 height=12") == "OK"
    expect ask("a", "CUE rake span to=a:10,b:16") == "ERR lean piece=span winch=b"
    expect ask("a", "CUE rake span to=a:2,b:8") == "OK"
    expect ask("a", "CHECK rake").starts_with("OK 4\n")
  })
}

test "CHECK reports a cue's speeds and loads, and moves nothing" with scenarios {
  with_server(() => {
    hang_wall_on_left_and_right()
    before = ask("a", "STATUS")
    expect ask("a", "CUE out wall to=9") == "OK"
    expect ask("a", "CHECK out") == """
      OK 4
      cue out time=10.000
      move wall height=9.000 lowest=9.000 tilt=0.0,0.0 wait=0.000 time=10.000
      rope left speed=1.000 load=165.3 capacity=250.0
      rope right speed=1.000 load=165.3 capacity=250.0
      """
    expect ask("a", "STATUS") == before

    expect ask("a", "CHECK out in") == "ERR unknown cue=in"
    expect ask("a", "CHECK" + " out".repeat(101)) == "ERR full cues=100"
    expect ask("a", "REMOVE piece wall") == "OK"
    expect ask("a", "CHECK out") == "ERR unknown piece=wall cue=out"
  })
}

test "GAPS reports a cue's tight spots, and moves nothing" with scenarios {
  with_server(() => {
    hang_wall_on_l_and_r()
    expect ask("a", "FIXED bridge at=0,5.65 size=16,1,2 height=9") == "OK"
    before = ask("a", "STATUS")
    expect before.ends_with("\nfixed bridge height=9.000 top=11.000")
    for cues in ["in", "in out", "in ".repeat(101)] {
      refusal = ask("a", "CHECK {cues}")
      expect refusal.starts_with("ERR") and ask("a", "GAPS {cues}") == refusal
    }

    expect ask("a", "REMOVE fixed bridge\nFIXED bridge at=0,5.7 size=16,1,2 height=9") == "OK\nOK"
    expect ask("a", "GAPS in").starts_with("OK 1\ngap wall with=bridge distance=0.100 cue=in time=")
    expect ask("a", "STATUS") == before
  })
}
