import calls { Edit }
import tasks
import server/scenarios { stored_rows, wait }
import ./account { joined, signed_in }
import ./association { add_job_types, ask_call, edit_profile, nurse_turned_teacher, race }
import ./conversations
import ./main { play }
import ./people
import ./profile { Profile }

test "a full mentor can't accept, be asked or offer fewer places, until one is freed"
    with scenarios {
  play(() => {
    add_job_types()
    mentor = nurse_turned_teacher("mia", places: 2)
    (mia, members) = (mentor.client, ["ann", "bo", "cy"].map(name => joined(name)))
    ids = members.map(member => member.send(ask_call(mentor)))
    for id in ids[..2] { mia.send(Server.requests.accept(id, "")) }

    expect mia.send(Server.requests.accept(ids[2], "")) fails e
      and e.message.starts_with("All your places are taken.")
    expect joined("di").send(ask_call(mentor)) fails e
      and e.message == "mia has no place free just now."
    expect edit_profile(mia, it => { it.places = 1 }) fails e
      and e.message.starts_with("You have 2 mentees")

    members[0].send(Server.requests.finish(ids[0]))
    mia.send(Server.requests.accept(ids[2], ""))
    mia.send(Server.requests.finish(ids[1]))
    edit_profile(mia, it => { it.places = 1 })
  })
}

test "a mentor who states 11 mentees can accept just eleven of twelve requests" with scenarios {
  play(() => {
    add_job_types()
    mia = nurse_turned_teacher("mia", places: 11)
    ids = List.filled_by(12, number => joined("member-{number}").send(ask_call(mia)))
    for id in ids[..11] { mia.client.send(Server.requests.accept(id, "")) }
    expect mia.client.send(Server.requests.accept(ids[11], "")) fails e
      and e.message.starts_with("All your places are taken.")
  })
}

test "of four requests that are accepted at once, two get the two places" with scenarios {
  set_time_limit(2m)
  play(() => {
    add_job_types()
    mia = nurse_turned_teacher("mia", places: 2)
    ids = ["ann", "bo", "cy", "di"].map(name => joined(name).send(ask_call(mia)))
    replies = simulate(only: [], () => {
      tasks.map_index(ids.size, i => mia.client.post_call(Server.requests.accept(ids[i], "")))
    })

    expect replies.count(reply => reply.status() == 200) == 2
    expect replies.count(reply => reply.contains("All your places are taken.")) == 2
  })
}

test "a mentee takes one place, even if the server crashes as they're accepted" with scenarios {
  set_time_limit(2m)
  play(() => {
    add_job_types()
    mia = nurse_turned_teacher("mia", places: 2)
    ids = ["ann", "bo", "cy"].map(name => joined(name).send(ask_call(mia)))
    repeating = mia.client.with_header("idempotency-key", "first-answer")
    _ = simulate(() => repeating.post_call(Server.requests.accept(ids[0], "")))
    repeating.send(Server.requests.accept(ids[0], ""))
    mia.client.send(Server.requests.accept(ids[1], ""))
    expect mia.client.send(Server.requests.accept(ids[2], "")) fails e
      and e.message.starts_with("All your places are taken.")
  })
}

test "each person takes only their own part in a request, and others can't find it" with scenarios {
  play(() => {
    add_job_types()
    (mia, ann) = (nurse_turned_teacher("mia"), joined("ann"))
    id = ann.send(ask_call(mia))
    (accepting, declining) = (Server.requests.accept(id, ""), Server.requests.decline(id, ""))
    (withdrawing, finishing) = (Server.requests.withdraw(id), Server.requests.finish(id))

    for call in [accepting, declining] { expect ann.send(call) fails e and e.kind is :forbidden }
    expect mia.client.send(withdrawing) fails e and e.kind is :forbidden
    expect ann.send(finishing) fails e and e.message == "That request hasn't been answered yet."
    for stranger in [joined("bo"), signed_in("admin")] {
      for call in [accepting, declining, withdrawing, finishing] {
        expect stranger.send(call) fails e and e.kind is :not_found
      }
    }
  })
}

test "a member can ask again at once after withdrawing, but 30 days after a decline"
    with scenarios {
  play(() => {
    add_job_types()
    (mia, ann) = (nurse_turned_teacher("mia"), joined("ann"))
    call = ask_call(mia)
    first = ann.send(call)
    ann.send(Server.requests.withdraw(first))
    expect mia.client.send(Server.requests.accept(first, "")) fails e
      and e.message == "That request has been withdrawn."

    second = ann.send(call)
    wait(48h)
    mia.client.send(Server.requests.decline(second, ""))
    wait(24h * 30 - 1h)
    expect signed_in("ann").send(call) fails e and e.message.starts_with("mia declined")
    wait(1h)
    _ = signed_in("ann").send(call)
  })
}

// ## Two different things at once

test "a member who asks from two devices at once makes one request" with scenarios {
  play(() => {
    add_job_types()
    (call, laptop) = (ask_call(nurse_turned_teacher("mia")), joined("ann"))
    phone = signed_in("ann")
    (by_laptop, by_phone) = race(() => laptop.post_call(call), () => phone.post_call(call))
    expect by_laptop != by_phone and stored_rows("requests").size == 1
  })
}

test "a request is either accepted or withdrawn, and details show only if it's accepted"
    with scenarios {
  play(() => {
    add_job_types()
    (mia, ann) = (nurse_turned_teacher("mia"), joined("ann"))
    id = ann.send(ask_call(mia))
    (is_accepted, is_withdrawn) = race(
      () => mia.client.post_call(Server.requests.accept(id, "Gladly")),
      () => ann.post_call(Server.requests.withdraw(id)),
    )

    expect is_accepted != is_withdrawn
    expect ann.send(Server.conversations.mine()).sent.map(it => (it.contact is not none, it.reply))
      == [(is_accepted, if is_accepted { "Gladly" } else { "" })]
  })
}

test "a mentor can't both give up a place and fill it" with scenarios {
  play(() => {
    add_job_types()
    mia = nurse_turned_teacher("mia", places: 2)
    ids = ["ann", "bo"].map(name => joined(name).send(ask_call(mia)))
    mia.client.send(Server.requests.accept(ids[0], ""))
    saved = mia.client.send(Server.profile.mine())
    (is_given_up, is_filled) = race(
      () => mia.client.post_call(Server.profile.save(Edit.of(saved, Profile {
        ..saved,
        places: 1,
      }))),
      () => mia.client.post_call(Server.requests.accept(ids[1], "")),
    )

    expect is_given_up != is_filled
  })
}

test "a member who is disabled as they're accepted holds no place" with scenarios {
  play(() => {
    add_job_types()
    (mia, (ann, ann_id)) = (nurse_turned_teacher("mia"), people.invited("ann"))
    (admin, id) = (signed_in("admin"), ann.send(ask_call(mia)))
    (is_disabled, _) = race(
      () => admin.post_call(Server.people.set_disabled(ann_id, true)),
      () => mia.client.post_call(Server.requests.accept(id, "")),
    )

    received = mia.client.send(Server.conversations.mine()).received
    expect is_disabled and received[0].status is :canceled and received[0].contact is none
  })
}
