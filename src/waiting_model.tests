// Five people wait, ask, answer, undo and change their careers at random, as time passes. After
// each step, what the server shows and mails them is compared with a plain model, which is written
// from the rules for waiting lists and uses none of the server's code.
import random
import server/scenarios { TestClient, checkpoint, kill, move_clock, start, wait }
import ./account { signed_in }
import ./asking
import ./association { add_job_types, edit_profile, is_saved, type_id }
import ./conversations { Status }
import ./main { play }
import ./overview
import ./people { invited }
import ./profile { JobEntry, Profile }
import ./requests
import ./search
import ./undoing
import ./waiting

const names: List<Text> = ["mia", "ann", "zoe", "bob", "kit"]
const jobs: List<Text> = ["Nurse", "Trainer", "Teacher"]
const all_moves: List<(Int, Int)> = [(0, 2), (0, 1), (1, 2)]

// People are positions in `names`, and jobs in `jobs`. Times are in hours. Each job of a career
// begins a year after the last, and no career has one twice.
data Person { career: List<Int> = [], since: Int = 2000, places: Int = 0, is_listed: Bool = false }

data Asked {
  id: Text,
  member: Int,
  mentor: Int,
  move: (Int, Int),
  status: Status,
  asked_at: Int,
  changed_at: Int = 0,
  finisher: Int = 0,
  undoers: List<Int> = [],
}

data Held { mentor: Int, until: Int, is_asked: Bool = false }
data Turn { member: Int, move: (Int, Int), held: Held? = none, never_again: List<Int> = [] }

// `has_news` says that this mentor has made this member another offer since the mail.
data Mailed { member: Int, mentor: Int, at: Int, has_news: Bool = false }

// `turns` and `mails` have the oldest first.
data Model {
  people: List<Person> = List.filled(5, Person {}),
  asked: List<Asked> = [],
  turns: List<Turn> = [],
  mails: List<Mailed> = [],
  now: Int = 0,
}

// None unless this mentor is listed and made this move.
fn Model.rank(self, mentor: Int, move: (Int, Int)) -> (Int, Int, Int)? {
  person = @people[mentor]
  (start, end) = (try person.career.find(move.0), try person.career.find(move.1))
  if not person.is_listed or start >= end { return none }
  (end - start, -(person.since + end), mentor)
}

fn Model.found(self, member: Int, move: (Int, Int)) -> List<Int> {
  [0, 1, 2, 3, 4]
    .filter_map(it => @rank(it, move))
    .sorted()
    .map(it => it.2)
    .filter(it => it != member)
}

fn Model.unfilled(self, mentor: Int) -> Int {
  @people[mentor].places - @asked.count(it => it.mentor == mentor and it.status is :accepted)
}

fn Model.holders(self, mentor: Int) -> List<Int> {
  @turns.filter(it => it.held?.mentor == mentor).map(it => it.member)
}

fn Model.free_to(self, member: Int, mentor: Int) -> Int {
  @unfilled(mentor) - @holders(mentor).count(it => it != member)
}

fn Model.could_ask(self, member: Int, move: (Int, Int)) -> List<Int> {
  @found(member, move).filter(mentor => {
    earlier = @asked.filter(it => it.member == member and it.mentor == mentor)
    @free_to(member, mentor) > 0
      and not earlier.any(it => it.status is :waiting | :accepted)
      and not earlier.any(it => it.status is :declined and @now - it.changed_at < 30 * 24)
  })
}

// Makes the one offer that's due first, if there is one.
fn Model.offer_next(edit self) -> Bool {
  for at, turn in copy @turns {
    if turn.held is not none { continue }
    mentor = @could_ask(turn.member, turn.move).first_where(it => {
      not turn.never_again.has(it) and not @holders(it).has(turn.member)
    }) else continue

    @turns[at].held = Held { mentor, until: @now + 72 }
    last = @mails.find_last_where(it => it.member == turn.member and it.mentor == mentor)
    if last is some(recent) and @now - @mails[recent].at < 24 {
      @mails[recent].has_news = true
    } else {
      @mails.push(Mailed { member: turn.member, mentor, at: @now })
    }

    return true
  }

  false
}

fn Model.follow_up(edit self) {
  now = @now
  @turns.retain(it => not (it.held is some(held) and not held.is_asked and held.until <= now))
  for at, turn in copy @turns {
    if turn.held is some(held) and (held.until <= now or @rank(held.mentor, turn.move) is none) {
      @turns[at].held = none
    }
  }

  for mentor in 0..5 {
    while @holders(mentor).size > @unfilled(mentor) {
      youngest =
        @turns.find_last_where(it => it.held?.mentor == mentor) else panic("it has holders")
      @turns[youngest].held = none
    }
  }

  for at, mail in copy @mails {
    if not mail.has_news or now - mail.at < 24 { continue }
    @mails[at].has_news = false
    held =
      @turns.first_where(it => it.member == mail.member and it.held?.mentor == mail.mentor)?.held
    if held?.is_asked == false { @mails.push(Mailed { ..mail, at: now, has_news: false }) }
  }

  while @offer_next() {}
}

// ## Steps

data Scene { clients: List<TestClient>, ids: List<Text>, types: List<Text> }

fn join(edit model: Model, scene: Scene, member: Int, move: (Int, Int)) {
  is_waiting = model.turns.any(it => it.member == member and it.move == move)
  is_allowed = is_waiting or model.could_ask(member, move).is_empty()
  call = Server.waiting.join(scene.types[move.0], scene.types[move.1])
  expect is_saved(() => scene.clients[member].send(call)) == is_allowed
  if is_allowed and not is_waiting { model.turns.push(Turn { member, move }) }
}

fn leave(edit model: Model, scene: Scene, member: Int, move: (Int, Int)) {
  scene.clients[member].send(Server.waiting.leave(scene.types[move.0], scene.types[move.1]))
  model.turns.retain(it => it.member != member or it.move != move)
}

fn pass(edit model: Model, scene: Scene, member: Int, move: (Int, Int), mentor: Int) {
  offered = model.turns.find_where(it => {
    (it.member, it.move) == (member, move)
      and it.held?.mentor == mentor
      and it.held?.is_asked == false
  })

  call = Server.waiting.pass(scene.types[move.0], scene.types[move.1], scene.ids[mentor])
  expect is_saved(() => scene.clients[member].send(call)) == (offered is not none)
  at = offered else return
  model.turns[at].held = none
  model.turns[at].never_again.push(mentor)
}

fn ask(edit model: Model, scene: Scene, member: Int, move: (Int, Int), mentor: Int) {
  sent_today = model.asked.count(it => it.member == member and model.now - it.asked_at < 24)
  is_allowed = model.could_ask(member, move).has(mentor) and sent_today < 5
  call = Server.asking.ask(scene.ids[mentor], scene.types[move.0], scene.types[move.1], "How?")
  var id = ""
  expect is_saved(() => { id = scene.clients[member].send(call) }) == is_allowed
  if not is_allowed { return }

  model.asked.push(Asked { id, member, mentor, move, status: :waiting, asked_at: model.now })
  at = model.turns.find_where(it => it.member == member and it.held?.mentor == mentor) else return
  model.turns[at].held = Held { mentor, until: model.now + 14 * 24, is_asked: true }
  model.turns[at].never_again.push(mentor)
}

// A waiting request is given the status `answer`. An accepted one is finished, by the mentor if
// that's a decline and otherwise by the member.
fn move_on(edit model: Model, scene: Scene, at: Int, answer: Status) {
  Asked { id, member, mentor, move, status: was, .. } = copy model.asked[at]
  status: Status = if was is :accepted { :finished } else { answer }
  (sender, call) = match status {
    :accepted => (mentor, Server.requests.accept(id, ""))
    :declined => (mentor, Server.requests.decline(id, ""))
    :withdrawn => (member, Server.requests.withdraw(id))
    else => (if answer is :declined { mentor } else { member }, Server.requests.finish(id))
  }

  is_allowed = status is not :accepted or model.unfilled(mentor) > 0
  expect is_saved(() => scene.clients[sender].send(call)) == is_allowed
  if not is_allowed { return }

  model.asked[at].status = status
  model.asked[at].changed_at = model.now
  if status is :finished { model.asked[at].finisher = sender }
  if status is :accepted {
    model.turns.retain(it => it.member != member or it.move != move)
  }

  for edit turn in model.turns {
    if turn.member == member and turn.held?.mentor == mentor { turn.held = none }
  }
}

fn undo(edit model: Model, scene: Scene, at: Int) {
  Asked { id, member, mentor, changed_at, finisher, undoers, .. } = copy model.asked[at]
  places = if finisher == mentor { model.unfilled(mentor) } else { model.free_to(member, mentor) }
  is_allowed = model.now - changed_at < 24
    and places > 0
    and not undoers.has(finisher)
    and not model.asked[at + 1..].any(it => it.member == member and it.mentor == mentor)
  expect is_saved(() => scene.clients[finisher].send(Server.undoing.undo_finish(id))) == is_allowed
  if not is_allowed { return }

  model.asked[at].status = :accepted
  model.asked[at].undoers.push(finisher)
  for edit turn in model.turns {
    if turn.member == member and turn.held?.mentor == mentor { turn.held = none }
  }
}

fn save_career(edit model: Model, scene: Scene, who: Int, wanted: Person) {
  is_allowed = wanted.places >= model.people[who].places - model.unfilled(who)
  entries = List.filled_by(wanted.career.size, at => JobEntry {
    id: at,
    type_id: scene.types[wanted.career[at]],
    since: wanted.since + at,
    until: none,
  })

  expect is_allowed == is_saved(() => edit_profile(scene.clients[who], it => {
    it = Profile { jobs: entries, places: wanted.places, is_listed: wanted.is_listed }
  }))

  if is_allowed { model.people[who] = wanted }
}

fn disable_briefly(edit model: Model, edit scene: Scene, who: Int) {
  admin = signed_in("admin")
  for is_disabled in [true, false] {
    admin.send(Server.people.set_disabled(scene.ids[who], is_disabled))
  }

  scene.clients[who] = signed_in(names[who])
  model.people[who].is_listed = false
  model.turns.retain(it => it.member != who)
  for edit asked in model.asked {
    if asked.status is :waiting | :accepted and (asked.member == who or asked.mentor == who) {
      asked.status = :canceled
    }
  }
}

// The time passes all at once, whether or not the server is running.
fn pass_time(edit model: Model, edit scene: Scene, hours: Int, is_running: Bool) {
  if not is_running { kill() }
  move_clock(1h * hours)
  if not is_running { start([]) }
  wait(20s)
  model.now += hours
  scene.clients = names.map(name => signed_in(name))
}

fn take_step(edit model: Model, edit scene: Scene, edit rng: random.Rng) {
  // Few steps would be saved if they didn't favor the members who have offers.
  offered = model.turns.filter(it => it.held?.is_asked == false)
  (who, move, mentor) = if not offered.is_empty() and rng.below(3) > 0 {
    turn = offered[rng.below(offered.size)]
    (
      turn.member,
      if rng.below(5) > 0 { turn.move } else { all_moves[rng.below(3)] },
      turn.held?.mentor else 0,
    )
  } else {
    (rng.below(5), all_moves[rng.below(3)], rng.below(3))
  }

  open = model.asked.filter(it => it.status is :waiting | :accepted)
  match rng.below(43) {
    0 => disable_briefly(edit model, edit scene, rng.below(5))
    1..=3 => pass_time(
      edit model,
      edit scene,
      [1, 71, 13 * 24, 23, 16 * 24][rng.below(5)],
      rng.below(3) > 0,
    )
    4 => leave(edit model, scene, who, move)
    5..=7 => pass(edit model, scene, who, move, mentor)
    8..=13 => {
      careers: List<List<Int>> = [[0, 1, 2], [0, 1, 2], [0, 2], [1, 0, 2]]
      save_career(edit model, scene, rng.below(3), Person {
        career: careers[rng.below(4)],
        since: 2000 + rng.below(2),
        places: 1 + rng.below(2),
        is_listed: rng.below(5) > 0,
      })
    }
    14..=20 if not open.is_empty() => {
      id = open[rng.below(open.size)].id
      at = model.asked.find_where(it => it.id == id) else panic("it's one of them")
      move_on(
        edit model,
        scene,
        at,
        [Status.accepted, :accepted, :declined, :withdrawn][rng.below(4)],
      )

      // An undo that came only at random would seldom find the place still on offer.
      if model.asked[at].status is :finished and rng.below(2) == 0 {
        model.follow_up()
        undo(edit model, scene, at)
      }
    }
    21..=29 => ask(edit model, scene, who, move, mentor)
    40..=42 if model.asked.find_last_where(it => it.status is :finished) is some(at) =>
      undo(edit model, scene, at)
    else => join(edit model, scene, rng.below(5), all_moves[rng.below(3)])
  }

  model.follow_up()
}

// ## What each person is shown

fn check_screens(model: Model, scene: Scene, who: Int, move: (Int, Int)) {
  client = scene.clients[who]
  shown = client.send(Server.waiting.mine())
  own = model.turns.filter(it => it.member == who)
  expect shown.map(it => (it.move.from, it.move.to))
    == own.map(it => (jobs[it.move.0], jobs[it.move.1]))
  for at, turn in own {
    expect shown[at].ahead == model.turns.filter(it => it.move == turn.move).find(turn)
    expect shown[at].held.map(it => (it.mentor_name, it.is_asked))
      == turn.held.map(it => (names[it.mentor], it.is_asked))
  }

  expect client.send(Server.conversations.waiting_count())
    == own.count(it => it.held?.is_asked == false)
      + model.asked.count(it => it.mentor == who and it.status is :waiting)

  expect client.send(Server.conversations.mine()).held == model.holders(who).size
  found = client.send(Server.search.mentors(scene.types[move.0], scene.types[move.1]))
  askable = model.could_ask(who, move)
  expect found.map(it => (it.name, it.free_places, it.standing is :may_ask))
    == model.found(who, move).map(it => (names[it], model.free_to(who, it), askable.has(it)))
}

fn check_totals(model: Model) {
  (admin, listed) = (signed_in("admin"), [0, 1, 2].filter(it => model.people[it].is_listed))
  expect admin.send(Server.overview.totals()).free_places == listed.sum(it => model.free_to(-1, it))

  counted = all_moves.map(move => {
    (
      -model.turns.count(it => it.move == move),
      jobs[move.0],
      jobs[move.1],
      model.found(-1, move).size,
    )
  })

  expect admin.send(Server.overview.wanted())
      .map(it => (-it.waiting, it.from, it.to, it.mentor_count))
    == counted.filter(it => it.0 < 0).sorted()
}

test "the server agrees with a plain waiting list" with scenarios {
  set_time_limit(5m)
  var rng = random.new(each(0..8))
  play(() => {
    add_job_types()
    people = names.map(name => invited(name))
    var model = Model {}
    var scene = Scene {
      clients: people.map(it => it.0),
      ids: people.map(it => it.1),
      types: jobs.map(job => type_id(people[0].0, job)),
    }

    since = checkpoint()
    for step in 0..215 {
      take_step(edit model, edit scene, edit rng)
      wait(2s)  // A mail that's still queued isn't sent if its member is disabled.
      for who in 0..5 {
        check_screens(model, scene, who, all_moves[(step + who) % 3])
        expect model.mails.count(it => it.member == who)
          == since.outgoing_calls("MAIL {names[who]}@example.com")
            .count(it => it.body.contains("held for you"))
      }

      if step % 20 == 19 { check_totals(model) }
    }

    expect model.mails.size >= 10
  })
}
