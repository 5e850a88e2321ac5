// How often a member is mailed about one mentor's offers. A scene starts at 09:00 on a Monday.
import random
import server/scenarios {
  Checkpoint, OutgoingCall, TestClient, checkpoint, kill, set_peer, start, wait,
}
import ./account { joined, signed_in }
import ./association {
  TestMentor, add_job_types, ask_call, edit_profile, entries, held_for, is_saved,
  nurse_turned_teacher, pass_call, stop_waiting, take_place, wait_for,
}
import ./main { play }
import ./waiting

const at_once = "A place is held for you for 72 hours"

fn set_shown(mentor: TestMentor, is_listed: Bool) {
  edit_profile(mentor.client, it => { it.is_listed = is_listed })
}

// Bob waits, and Mia is on a break.
fn bob_and_mia() -> (TestClient, TestMentor, Checkpoint) {
  add_job_types()
  (bob, mia) = (joined("bob"), nurse_turned_teacher("mia", places: 1))
  set_shown(mia, false)
  wait_for(bob)
  (bob, mia, checkpoint())
}

fn mails(since: Checkpoint) -> List<OutgoingCall> {
  since.outgoing_calls("MAIL bob@example.com").filter(it => it.body.contains("held for you"))
}

fn subjects(since: Checkpoint) -> List<Text> {
  wait(5s)
  mails(since).map(it => it.header("subject"))
}

// Bob is mailed about an offer that ends at once. At 15:00 he gets one that lasts.
fn offer_twice(mia: TestMentor) {
  for is_listed in [true, false] { set_shown(mia, is_listed) }
  wait(6h)
  set_shown(mia, true)
}

test "50 offers bring one mail, and one that's still open is mailed after 24 hours and a restart"
    with scenarios {
  play(() => {
    (bob, mia, since) = bob_and_mia()
    for _ in 0..50 {
      for is_listed in [true, false] { set_shown(mia, is_listed) }
    }

    expect subjects(since) == [at_once]
    wait(6h)
    set_shown(mia, true)
    expect "{bob.send(Server.waiting.mine())[0].held?.until else Moment.epoch()}".starts_with(
      "2027-03-04T15:00"
    )

    kill()
    start([])
    wait(18h - 1m)
    expect subjects(since) == [at_once]
    wait(90s)
    expect subjects(since) == [at_once, "A place is held for you until 2027-03-04 at 15:00 UTC"]
    expect mails(since)[1].body.lines().filter(it => not it.is_blank()) == [
      "A place is held for you until 2027-03-04 at 15:00 UTC. You can read it here:",
      "https://app.example/conversations?side=member",
    ]

    wait(24h * 4)
    expect mails(since).size == 2
  })
}

test "a mail that had to wait goes within a minute, and gives its deadline with leading zeros"
    with scenarios {
  play(() => {
    (_, mia, since) = bob_and_mia()
    for is_listed in [true, false] { set_shown(mia, is_listed) }
    wait(18h + 5m)
    set_shown(mia, true)
    wait(5h + 54m)
    expect subjects(since) == [at_once]
    wait(90s)
    expect subjects(since) == [at_once, "A place is held for you until 2027-03-05 at 03:05 UTC"]
  })
}

test "a later offer isn't mailed if it no longer awaits an answer" with scenarios {
  play(() => {
    (bob, mia, since) = bob_and_mia()
    offer_twice(mia)
    match each("asks", "passes", "leaves", "break", "outage") {
      "asks" => _ = bob.send(ask_call(mia))
      "passes" => bob.send(pass_call(mia))
      "leaves" => stop_waiting(bob)
      "break" => set_shown(mia, false)
      else => {
        kill()
        wait(72h)
        start([])
      }
    }

    wait(48h)
    expect subjects(since) == [at_once]
  })
}

test "another mentor's offer is mailed at once, and so is the same one's after 24 hours"
    with scenarios {
  play(() => {
    (bob, mia, since) = bob_and_mia()
    offer_twice(mia)
    lou = nurse_turned_teacher("lou", places: 1)
    wait(1h)
    bob.send(pass_call(mia))
    expect held_for(bob) == ["lou"] and subjects(since) == [at_once, at_once]

    set_shown(lou, false)
    wait(24h)
    set_shown(lou, true)
    expect subjects(since) == [at_once, at_once, at_once]
  })
}

test "the 24 hours count from when a mail went, and an outage of the relay loses no open offer"
    with scenarios {
  set_time_limit(2m)
  play(() => {
    (_, mia, since) = bob_and_mia()
    set_peer("smtp", :down)
    for is_listed in [true, false] { set_shown(mia, is_listed) }
    is_given_up = each(false, true)  // The queue tries a mail for three days.
    wait(if is_given_up { 48h } else { 20h })
    set_shown(mia, true)
    wait(if is_given_up { 26h } else { 10h })
    set_peer("smtp", :ok)
    wait(23h)
    expect mails(since).size == 1
    wait(2h)
    expect mails(since).size == if is_given_up { 1 } else { 2 }
    expect subjects(since).last()?.contains("until") == true
    expect held_for(signed_in("bob")) == ["mia"]
  })
}

test "whatever a mentor, the member and the relay do, no two mails come within 24 hours"
    with scenarios {
  set_time_limit(3m)
  var rng = random.new(each(0..4))
  play(() => {
    (bob, mia, since) = bob_and_mia()
    (there, back) = (
      entries(bob, [("Nurse", 2010), ("Teacher", 2018)]),
      entries(bob, [("Teacher", 2010), ("Nurse", 2018)]),
    )

    stop_waiting(bob)
    set_shown(mia, true)
    _ = take_place(mia, "ann")
    for _ in 0..120 {
      _ = is_saved(() => wait_for(bob))
      is_open = rng.below(4) > 0
      match rng.below(10) {
        0 | 1 => set_shown(mia, is_open)
        2 | 3 => edit_profile(mia.client, it => {
          it.places = if is_open { 2 } else { 1 }
        })
        4 => edit_profile(mia.client, it => {
          it.jobs = if is_open { there } else { back }
        })
        5 => stop_waiting(bob)
        6 => set_peer("smtp", if is_open { :ok } else { :down }, optional: true)
        7 => {
          wait(5s)
          kill()
          start([])
        }
        else => wait([1m, 5h, 23h][rng.below(3)])
      }

      // Otherwise he'd seldom be able to rejoin.
      if held_for(bob).is_empty() { set_shown(mia, false) }
    }

    times = mails(since).map(it => it.at)
    for at in 1..times.size { expect times[at] - times[at - 1] >= 24h.ms() }
    expect times.size >= 2
  })
}
