// Rigging winches, hanging pieces and placing fixed things.
import tasks
import server/scenarios
import ./client { ask, with_server }
import ./stages {
  hang_wall_on_l_and_r, hang_wall_on_l_r_and_moon_on_s, hang_wall_on_left_and_right,
}

test "clients share the winches" with scenarios {
  with_server(() => {
    expect ask("a", "# the rig\n\nWINCH left at=-4,2,18 capacity=250 speed=1.2 # new") == "OK"
    expect ask("b", "winch left at=0,0,18 capacity=1 speed=1") == "ERR exists winch=left"
    expect ask("b", "STATUS") == "OK 1\nwinch left capacity=250.0"
  })
}

test "of clients that add the same winch at once, only one succeeds" with scenarios {
  with_server(() => {
    request = "WINCH w at=0,0,9 capacity=1 speed=1"
    replies = simulate(only: [], () => tasks.map_index(3, i => ask("client-{i}", request)))
    expect replies.sorted() == ["ERR exists winch=w", "ERR exists winch=w", "OK"]
  })
}

test "a piece is hung, reported and taken down" with scenarios {
  with_server(() => {
    hang_wall_on_left_and_right()
    expect ask("a", "STATUS") == """
      OK 3
      piece wall height=0.000 lowest=0.000 tilt=0.0,0.0
      winch left capacity=250.0 piece=wall height=0.000 load=150.0
      winch right capacity=250.0 piece=wall height=0.000 load=150.0
      """

    box = "size=1,1,1 weight=1 height=9"
    expect ask("a", "PIECE wall on=left {box}") == "ERR exists piece=wall"
    expect ask("a", "PIECE box on=left {box}") == "ERR in-use piece=wall winch=left"
    expect ask("a", "PIECE box on=spare {box}") == "ERR unknown winch=spare"
    expect ask("a", "PIECE box on=left,left {box}") == "ERR syntax left is named twice"
    expect ask("a", "PIECE box on=left {box} balance=0,0,1")
      == "ERR syntax balance has to be inside the piece"
    expect ask("a", "REMOVE winch left") == "ERR in-use piece=wall winch=left"
    expect ask("a", "REMOVE piece wall") == "OK"
    expect ask("a", "REMOVE piece wall") == "ERR unknown piece=wall"
    expect ask("a", "REMOVE winch left") == "OK"
    expect ask("a", "STATUS") == "OK 1\nwinch right capacity=250.0"
  })
}

test "fixed things are placed, listed in order and taken away" with scenarios {
  with_server(() => {
    hang_wall_on_l_and_r()
    box = "at=20,20 size=1,1,2 height=9"
    expect ask("a", "FIXED c {box}\nFIXED l {box}\nFIXED b {box}") == "OK\nOK\nOK"
    expect ask("a", "WINCH b at=20,20,10 capacity=9 speed=1") == "OK"
    expect ask("a", "FIXED wall at=20,20 size=1,1,1 height=0") == "ERR exists piece=wall"
    expect ask("a", "FIXED c {box}") == "ERR exists fixed=c"
    expect ask("a", "PIECE c on=b size=1,1,1 weight=1 height=0") == "ERR exists fixed=c"
    expect ask("a", "PIECE d on=b size=1,1,1 weight=1 height=0")
      == "ERR clash piece=d with=c rope=b time=0.0"
    expect ask("a", "FIXED d size=1,1,1 height=0") == "ERR syntax at is missing"
    expect ask("a", "FIXED d {box} clear=5.001")
      .starts_with("ERR syntax clear takes numbers from 0 to 5,")
    expect ask("a", "FIXED d {box} platform=1") == "ERR syntax platform takes yes or no"
    expect ask("a", "REMOVE piece c") == "ERR unknown piece=c"
    expect ask("a", "REMOVE fixed wall") == "ERR unknown fixed=wall"
    expect ask("a", "REMOVE fixed c") == "OK"
    expect ask("a", "STATUS").lines()[4..] == [
      "winch b capacity=9.0",
      "fixed l height=9.000 top=11.000",
      "fixed b height=9.000 top=11.000",
    ]

    replies = ask("a", List.filled_by(255, i => "FIXED {i} {box}").join("\n"))
    expect replies == "OK\n".repeat(254) + "ERR full fixed=256"
  })
}

test "FIXED is refused for a taken name, then for a full stage, and then for a clash"
    with scenarios {
  with_server(() => {
    hang_wall_on_l_r_and_moon_on_s()
    requests = List.filled_by(256, i => "FIXED f{i} at=20,20 size=1,1,1 height=0")
    expect ask("a", requests.join("\n")).count("OK") == 256

    in_wall = "at=0,5 size=1,1,1 height=13"
    expect ask("a", "FIXED wall {in_wall}") == "ERR exists piece=wall"
    expect ask("a", "FIXED f0 {in_wall}") == "ERR exists fixed=f0"
    expect ask("a", "FIXED box {in_wall}") == "ERR full fixed=256"
    expect ask("a", "REMOVE fixed f0") == "OK"
    expect ask("a", "FIXED box {in_wall}") == "ERR clash piece=wall with=box time=0.0"
  })
}
