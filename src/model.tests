// Three mentors ask, answer, finish and undo at random, and change names that an admin confirms.
// After each step, what the server shows them is compared with a plain model, which is written from
// NOTES.md and uses none of the server's code.
import random
import server/scenarios { kill, start, wait }
import ./account { rename_to, signed_in }
import ./association {
  TestMentor, add_job_types, ask_call, edit_profile, is_saved, nurse_turned_teacher, type_id,
}
import ./conversations { Conversation, Status }
import ./main { play }
import ./overview { Totals }
import ./people { confirm_call }
import ./requests
import ./search
import ./undoing

const names: List<Text> = ["mia", "ann", "zoe"]

data Person { name: Text, is_confirmed: Bool = true, places: Int = 1, is_listed: Bool = true }

// `member` and `mentor` are positions in `names`, and times are in hours.
data Asked {
  id: Text,
  member: Int,
  mentor: Int,
  status: Status = :waiting,
  asked_at: Int,
  changed_at: Int = 0,
  question: Text,
  reply: Text = "",
  finisher: Int? = none,
  is_resumed: Bool = false,
  undoers: List<Int> = [],
}

data Model { people: List<Person>, asked: List<Asked> = [], now: Int = 0 }

fn Model.mentees(self, mentor: Int) -> Int {
  @asked.count(it => it.mentor == mentor and it.status is :accepted)
}

fn Model.free_places(self, mentor: Int) -> Int { @people[mentor].places - @mentees(mentor) }

fn Model.is_offered(self, member: Int, mentor: Int) -> Bool {
  earlier = @asked.filter(it => it.member == member and it.mentor == mentor)
  member != mentor
    and @people[mentor].is_listed
    and @free_places(mentor) > 0
    and not earlier.any(it => it.status is :waiting | :accepted)
    and not earlier.any(it => it.status is :declined and @now - it.changed_at < 30 * 24)
}

fn Model.has_undo(self, who: Int, asked: Asked) -> Bool {
  latest = @asked.last_where(it => it.member == asked.member and it.mentor == asked.mentor)
  asked.finisher == who
    and @now - asked.changed_at < 24
    and not asked.undoers.has(who)
    and latest?.id == asked.id
}

// ## Steps

fn ask(edit model: Model, people: [TestMentor], member: Int, mentor: Int, question: Str) {
  sent_today = model.asked.count(it => it.member == member and model.now - it.asked_at < 24)
  is_allowed = model.is_offered(member, mentor) and sent_today < 5
  var id = ""
  expect is_saved(() => {
    id = people[member].client.send(ask_call(people[mentor], question))
  }) == is_allowed

  if is_allowed {
    model.asked.push(Asked { id, member, mentor, asked_at: model.now, question })
  }
}

fn decide(edit model: Model, people: [TestMentor], who: Int, at: Int, status: Status, reply: Str) {
  Asked { id, member, mentor, status: was, .. } = copy model.asked[at]
  (call, is_allowed) = match status {
    :accepted => (
      Server.requests.accept(id, reply),
      was is :waiting and who == mentor and model.free_places(mentor) > 0,
    )
    :declined => (Server.requests.decline(id, reply), was is :waiting and who == mentor)
    :withdrawn => (Server.requests.withdraw(id), was is :waiting and who == member)
    else => (Server.requests.finish(id), was is :accepted and (who == member or who == mentor))
  }

  expect is_saved(() => people[who].client.send(call)) == is_allowed
  if not is_allowed { return }
  model.asked[at].status = status
  model.asked[at].changed_at = model.now
  if status is :accepted | :declined { model.asked[at].reply = reply }
  if status is :finished { model.asked[at].finisher = who }
  model.asked[at].is_resumed = false
}

fn undo(edit model: Model, people: [TestMentor], who: Int, at: Int) {
  asked = copy model.asked[at]
  is_allowed = model.has_undo(who, asked) and model.free_places(asked.mentor) > 0
  expect is_saved(() => people[who].client.send(Server.undoing.undo_finish(asked.id))) == is_allowed
  if is_allowed {
    model.asked[at] = Asked { ..asked, status: :accepted, finisher: none, is_resumed: true }
    model.asked[at].undoers.push(who)
  }
}

fn offer(edit model: Model, people: [TestMentor], who: Int, wanted: Person) {
  is_allowed = wanted.places >= model.mentees(who)
  was_saved = is_saved(() => edit_profile(people[who].client, it => {
    it.places = wanted.places
    it.is_listed = wanted.is_listed
  }))

  expect was_saved == is_allowed
  if is_allowed { model.people[who] = wanted }
}

fn rename(edit model: Model, person: TestMentor, who: Int, name: Str) {
  rename_to(person.client, name)
  if name != model.people[who].name { model.people[who].is_confirmed = false }
  model.people[who].name = name
}

fn confirm(edit model: Model, person: TestMentor, who: Int, shown: Str) {
  is_allowed = shown == model.people[who].name
  admin = signed_in("admin")
  expect is_saved(() => admin.send(confirm_call(person.id, shown))) == is_allowed
  if is_allowed { model.people[who].is_confirmed = true }
}

fn take_back(edit model: Model, person: TestMentor, who: Int) {
  signed_in("admin").send(Server.people.unconfirm_name(person.id))
  model.people[who].is_confirmed = false
}

// ## What each person is shown

fn check_entries(model: Model, shown: [Conversation], expected: [Asked], who: Int) {
  expect shown.map(it => it.id) == expected.reversed().map(it => it.id)
  for at, asked in expected.reversed() {
    (entry, other) = (shown[at], if asked.member == who { asked.mentor } else { asked.member })
    expect (entry.name, entry.status) == (model.people[other].name, asked.status)
    expect entry.is_name_confirmed == model.people[other].is_confirmed
    expect (entry.question, entry.reply) == (asked.question, asked.reply)
    expect (entry.undo_until is not none) == model.has_undo(who, asked)
    expect entry.is_resumed == asked.is_resumed
    expect entry.is_finish_final == (asked.status is :accepted and asked.undoers.has(who))
    expect (entry.contact is not none) == (asked.status is :accepted)
    if entry.contact is some(contact) { expect contact.email == "{names[other]}@example.com" }
  }
}

fn check_screens(model: Model, person: TestMentor, who: Int, from: Str, to: Str) {
  own = person.client.send(Server.conversations.mine())
  check_entries(model, own.sent, model.asked.filter(it => it.member == who), who)
  check_entries(model, own.received, model.asked.filter(it => it.mentor == who), who)
  expect own.places == model.people[who].places
  expect person.client.send(Server.conversations.waiting_count())
    == model.asked.count(it => it.mentor == who and it.status is :waiting)

  found = person.client.send(Server.search.mentors(from, to))
  listed = [0, 1, 2].filter(it => it != who and model.people[it].is_listed)
  expect found.map(it => (it.name, it.free_places, it.standing is :may_ask))
    == listed.map(it => (model.people[it].name, model.free_places(it), model.is_offered(who, it)))
  expect found.map(it => it.is_name_confirmed) == listed.map(it => model.people[it].is_confirmed)
}

fn check_totals(model: Model) {
  listed = [0, 1, 2].filter(it => model.people[it].is_listed)
  expect signed_in("admin").send(Server.overview.totals()) == Totals {
    mentors: listed.size,
    free_places: listed.sum(it => model.free_places(it)),
    waiting: model.asked.count(it => it.status is :waiting),
    under_way: model.asked.count(it => it.status is :accepted),
  }
}

test "the server agrees with a plain list of requests" with scenarios {
  set_time_limit(5m)
  var rng = random.new(each(0..8))
  play(() => {
    add_job_types()
    var people = names.map(name => nurse_turned_teacher(name, places: 1))
    var model = Model { people: names.map(name => Person { name }) }
    (from, to) = (type_id(people[0].client, "Nurse"), type_id(people[0].client, "Teacher"))
    for step in 0..260 {
      who = rng.below(3)
      some_name = [names[who], names[who].upper_ascii(), names[0]][rng.below(3)]
      match rng.below(52) {
        0 => {
          kill()
          start([])
        }
        1 => {
          hours = [1, 23, 29 * 24][rng.below(3)]
          wait(1h * hours)
          model.now += hours
          for at, name in names { people[at].client = signed_in(name) }
        }
        2..=5 => {
          wanted = Person {
            ..model.people[who],
            places: 1 + rng.below(2),
            is_listed: rng.below(4) > 0,
          }

          offer(edit model, people, who, wanted)
        }
        6..=27 if not model.asked.is_empty() => {
          // Few steps would be saved if they didn't favor open requests, and a decline stops a pair
          // from asking for a long time.
          first = rng.below(model.asked.size)
          at = first
            + (model.asked[first..].find_where(it => it.status is :waiting | :accepted) else 0)
          status: Status = match rng.below(10) {
            0 => :declined
            1..=4 => :accepted
            5..=7 => :withdrawn
            else => :finished
          }

          decide(edit model, people, who, at, status, "Reply {step}")
        }
        40 | 41 => rename(edit model, people[who], who, some_name)
        42..=44 => confirm(edit model, people[who], who, some_name)
        45 => take_back(edit model, people[who], who)
        46..=51 if not model.asked.is_empty() => {
          last = rng.below(model.asked.size)
          at = model.asked.find_last_where(it => it.finisher == who) else last
          undo(edit model, people, who, if rng.below(4) > 0 { at } else { last })
        }
        else => ask(edit model, people, who, rng.below(3), "Question {step}")
      }

      for at, person in people { check_screens(model, person, at, from, to) }
    }

    check_totals(model)
  })
}
