// Signing in, roles, time limits and lines that end a connection.
import server/scenarios { wait, write_bytes }
import ./helpers {
  Login, open_lot, send, sign_in_buyer, sign_in_instrument, unmeasured, widths, with_instruments,
  with_server,
}

with scenarios

test "nothing is run without a valid token" {
  with_server(() => {
    first_line = each(
      "OPEN bat 1",
      "BUYER",
      "BUYER guess",
      "BUYER saraa",
      "BUYER token-of-instrument-east",
      "INSTRUMENT {Login.first.token}",
      "",
    )
    reply = write_bytes("stranger", "{first_line}\nOPEN bat 1\n", 1s)
    expect reply.bytes() == "ERR token\n"
    expect reply.is_closed()
    expect send("buyer", "OPEN bat 1") == "OK draw=1"
  })
}

test "a buyer can't send fibers, and an instrument can't open a lot" {
  with_server(() => {
    expect sign_in_instrument("east", "east") == "OK next=1"
    expect send("east", "OPEN bat 1") == "ERR unknown"
    expect send("buyer", "OPEN bat 1") == "OK draw=1"
    expect send("buyer", "FIBERS 1 bat 1 1 15") == "ERR unknown"
  })
}

test "an instrument can't correct a weight" {
  with_instruments((_, _) => {
    draw = open_lot("w", 2, "5 6")
    reply = write_bytes("east", "WEIGH w 1 7\n", 1s)
    expect reply.bytes() == "ERR unknown\n"
    expect reply.is_closed()
    expect send("buyer", "SACKS w") == unmeasured(draw, "5.00 6.00")
  })
}

test "a line that isn't a command closes the connection, and the lines after it aren't run" {
  with_server(() => {
    sign_in_buyer("stranger")
    reply = write_bytes("stranger", "HELLO\nOPEN bat 1\n", 1s)
    expect reply.bytes() == "ERR unknown\n"
    expect reply.is_closed()
    expect send("buyer", "OPEN bat 1") == "OK draw=1"
  })
}

test "no part of a line that's too long is counted" {
  with_instruments((east, _) => {
    reply = write_bytes("east", east.message("FIBERS", "bat 1 1 {widths("15", 22_000)}\n"), 1s)
    expect reply.bytes() == "ERR long\n"
    expect reply.is_closed()
    expect send("buyer", "COUNT bat") == "OK down=0 coarse=0 rejected=0 unchecked=0"
  })
}

test "a connection is closed after 30 minutes of silence, and no sooner" {
  with_server(() => {
    wait(29m)
    expect send("buyer", "COUNT bat") == "ERR missing"
    expect not write_bytes("buyer", "", 29m).is_closed()
    expect write_bytes("buyer", "", 2m).is_closed()
  })
}

test "a line may take a minute to arrive, and one that's cut short isn't run" {
  with_server(() => {
    expect not write_bytes("buyer", "OPEN bat", 55s).is_closed()
    expect send("buyer", " 1") == "OK draw=1"
    expect write_bytes("buyer", "OPEN dorj 1", 65s).is_closed()
    sign_in_buyer("after")
    expect send("after", "COUNT dorj") == "ERR missing"
  })
}
