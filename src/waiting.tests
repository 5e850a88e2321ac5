// The move is Nurse → Teacher, unless another is named.
import server/scenarios { kill, start }
import ./account { joined, signed_in }
import ./association {
  add_job_types, ahead_of, ask_call, new_mentor, nurse_turned_teacher, stop_waiting, type_id,
  wait_for,
}
import ./main { play }
import ./people { invited }
import ./requests

test "waits are in the order of joining, and only leaving loses a turn" with scenarios {
  play(() => {
    add_job_types()
    (cy, bob, ann) = (joined("cy"), joined("bob"), joined("ann"))
    wait_for(cy, "Teacher", "Nurse")
    for member in [ann, bob] { wait_for(member) }
    kill()
    start([])
    for member in [cy, ann] { wait_for(member) }
    expect [ann, bob, cy].map(ahead_of) == [[0], [1], [0, 2]]

    for _ in 0..2 { stop_waiting(ann) }
    expect [ann, bob, cy].map(ahead_of) == [[], [0], [0, 1]]
    wait_for(ann)
    expect ahead_of(ann) == [2]
  })
}

test "joining is refused for one job, an unknown job or a sixth move" with scenarios {
  play(() => {
    add_job_types()
    ann = joined("ann")
    nurse = type_id(ann, "Nurse")
    expect wait_for(ann, "Nurse", "Nurse") fails e and e.message == "Choose two different jobs."
    for call in [Server.waiting.join(nurse, "chef"), Server.waiting.join("", nurse)] {
      expect ann.send(call) fails e and e.message == "There's no such job type."
    }

    for to in ["Doctor", "Lawyer", "Trainer", "Founder", "Student"] { wait_for(ann, "Nurse", to) }
    expect wait_for(ann) fails e and e.message.starts_with("You can wait for 5 moves at once.")
    wait_for(ann, "Nurse", "Doctor")
    stop_waiting(ann, "Nurse", "Lawyer")
    wait_for(ann)
    expect ann.send(Server.waiting.mine()).map(it => it.move.to)
      == ["Doctor", "Trainer", "Founder", "Student", "Teacher"]
  })
}

test "joining is refused if I could ask someone, even after five requests today" with scenarios {
  play(() => {
    add_job_types()
    (mia, ann) = (nurse_turned_teacher("mia", places: 1), joined("ann"))
    for _ in 0..each(0, 5) { ann.send(Server.requests.withdraw(ann.send(ask_call(mia)))) }
    expect wait_for(ann) fails e and e.message.starts_with("There's a mentor whom you can ask")

    // She can't ask herself.
    wait_for(mia.client)
    expect ahead_of(mia.client) == [0]
  })
}

test "being accepted for a move ends that wait, and being disabled ends them all" with scenarios {
  play(() => {
    add_job_types()
    mia = new_mentor("mia", [("Nurse", 2010), ("Trainer", 2014), ("Teacher", 2018)], places: 1)
    ((ann, ann_id), admin) = (invited("ann"), signed_in("admin"))
    id = ann.send(ask_call(mia))
    for to in ["Teacher", "Trainer", "Doctor"] { wait_for(ann, "Nurse", to) }
    mia.client.send(Server.requests.accept(id, ""))
    expect ann.send(Server.waiting.mine()).map(it => it.move.to) == ["Trainer", "Doctor"]

    for is_disabled in [true, false] { admin.send(Server.people.set_disabled(ann_id, is_disabled)) }
    expect ahead_of(signed_in("ann")).is_empty()
  })
}
