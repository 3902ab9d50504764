// Who may correct a lot.
import tasks
import server/scenarios { close, start }
import ./helpers {
  Login, first_grade, open_lot, restart, send, sign_in_buyer, unmeasured, with_instruments,
  with_server,
}

with scenarios

test "only the buyer who opened a lot can correct it, with any of her tokens, even after a restart" {
  with_instruments((east, _) => {
    draw = open_lot("mine", 6, "60 8 35 40 40 25")
    restart()
    sign_in_buyer("other", :other)
    expect send("other", "WEIGH mine 1 0") == "ERR bad"
    expect send("other", "WEIGH mine 7 6") == "ERR missing"
    expect send("other", "WEIGH mine 1 6") == "ERR owner"
    expect send("other", "SACKS mine") == unmeasured(draw, "60.00 8.00 35.00 40.00 40.00 25.00")
    expect send("other", "GRADE mine") == "OK SAMPLE sack={draw[0]} need=start"

    sign_in_buyer("spare", :spare)
    expect send("spare", "WEIGH mine 1 6") == "OK kg=154.00"

    _ = east.fibers("mine 1 1 15")
    expect send("spare", "WEIGH mine 1 6") == "ERR fixed"
    expect send("other", "WEIGH mine 1 6") == "ERR owner"
  })
}

test "a lot belongs to its buyer's name as it was spelled, and not to her token" {
  with_server(() => {
    _ = open_lot("mine", 2, "60 8")
    for (name, reply) in [("Saraa", "ERR owner"), ("saraa", "OK kg=14.00")] {
      start(["BUYERS={name}:{Login.first.token}"])
      sign_in_buyer(name)
      expect send(name, "WEIGH mine 1 6") == reply
    }
  })
}

test "another buyer can save a lot's grade, and is still told that the lot isn't his" {
  with_instruments((east, _) => {
    sign_in_buyer("other", :other)
    expect send("other", "WEIGH bat 1 6") == "ERR owner"
    east.sample_bat()
    _ = east.check("16")
    expect send("other", "GRADE bat") == first_grade
    expect send("other", "WEIGH bat 1 6") == "ERR owner"
  })
}

test "when two buyers open the same lot at once, it belongs to the one who succeeded" {
  with_server(() => {
    sign_in_buyer("other", :other)
    buyers = ["buyer", "other"]
    opened = simulate(only: [], () => tasks.map(buyers, buyer => send(buyer, "OPEN bat 1 5")))
    corrected = buyers.map(buyer => send(buyer, "WEIGH bat 1 7"))
    expect opened.sorted() == ["ERR exists", "OK draw=1"]
    for i, reply in opened {
      expect corrected[i] == if reply == "OK draw=1" { "OK kg=7.00" } else { "ERR owner" }
    }
  })
}

type WholeKilograms = Int where 1 <= it <= 9
type Deal = open(Login, WholeKilograms) | weigh(Login, WholeKilograms) | grade(Login) | restart
type Deals = List<Deal> where it.size <= 8

test "whatever buyers ask for, a lot has the weight that its opener last gave it" (
  opener: Login,
  deals: Deals,
) {
  with_instruments((_, _) => {
    for login in Login.all { sign_in_buyer(login.name, login) }
    expect send(opener.name, "OPEN w 1 10") == "OK draw=1"
    var given = 10
    for deal in deals {
      match deal {
        :open(login, kg) => _ = send(login.name, "OPEN w 1 {kg}")
        :weigh(login, kg) => {
          _ = send(login.name, "WEIGH w 1 {kg}")
          if login.buyer == opener.buyer { given = kg }
        }
        :grade(login) => _ = send(login.name, "GRADE w")
        :restart => {
          for login in Login.all { close(login.name) }
          restart()
          for login in Login.all { sign_in_buyer(login.name, login) }
        }
      }

      expect send("buyer", "SACKS w") == unmeasured([1], "{given}.00")
    }
  })
}
