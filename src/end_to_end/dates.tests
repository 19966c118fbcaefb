// Reports that are dated in the future, or written late.
import server/scenarios { move_clock, wait }
import /src/main { in_lab }
import /src/testing/boards { lists, open_board, screen, shows }
import /src/testing/folder { sign_in, submit }

test "a board that held a report back agrees with one that opened later" with scenarios {
  in_lab(() => {
    submit("ann", "+a -b", ago: -2s)
    submit("ann", "-a +b", ago: 1m)
    kim = open_board("kim")
    expect shows(kim, "Holding back 1 report")
    wait(3s)
    for board in [kim, open_board("lee")] {
      expect shows(board, "++") and shows(board, "b fails")
      expect not screen(board).contains("Holding back")
    }
  })
}

test "a board whose clock is set back says that it's holding reports back" with scenarios {
  in_lab(() => {
    submit("ann", "+a -b")
    kim = open_board()
    expect shows(kim, "steady")
    move_clock(-1h)
    expect shows(kim, "Holding back 1 report") and not screen(kim).contains("steady")
  })
}

test "a misdated arrival that comes due doesn't hide a silence" with scenarios {
  in_lab(() => {
    sign_in("Ann", ago: 50m)
    sign_in("Ann", ago: -5s)
    submit("Ann", "+a -b -c", ago: 40m)
    kim = open_board("Kim")
    expect shows(kim, "Holding back 1 report") and shows(kim, "Nothing submitted for 40 min")
    wait(6s)
    for board in [kim, open_board("Lee")] {
      expect lists(board, "Ann", "silent 1/3 + b fails")
      expect shows(board, "Nothing submitted for 40 min") and not screen(board).contains("Holding")
    }
  })
}

test "a report that's written late counts before those that are dated after it" with scenarios {
  in_lab(() => {
    submit("Ann", "+a +b -c", ago: 2m)
    kim = open_board("Kim")
    submit("Ann", "+a -b -c", ago: 3m)
    for board in [kim, open_board("Lee")] { expect lists(board, "Ann", "steady 2/3 ++ c fails") }
  })
}
