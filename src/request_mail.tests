import server/scenarios { checkpoint, kill, set_peer, start, wait }
import ./account { joined, signed_in }
import ./association { add_job_types, ask_call, nurse_turned_teacher, wait_for }
import ./main { play }
import ./people { invited }
import ./requests

test "the mentor is mailed a link to a request, and the member one to its answer" with scenarios {
  play(() => {
    add_job_types()
    (mia, ann) = (nurse_turned_teacher("mia"), joined("ann"))
    since = checkpoint()
    id = ann.send(ask_call(mia, "A secret question"))
    mia.client.send(
      each(
        Server.requests.accept(id, "A secret reply"),
        Server.requests.decline(id, "A secret reply"),
      )
    )
    wait(1m)

    (to_mia, to_ann) =
      (since.outgoing_calls("MAIL mia@example.com"), since.outgoing_calls("MAIL ann@example.com"))
    expect to_mia.size == 1
      and to_mia[0].body.contains("https://app.example/conversations?side=mentor")
    expect to_ann.size == 1
      and to_ann[0].body.contains("https://app.example/conversations?side=member")
    expect not (to_mia + to_ann).any(it => it.body.contains("secret") or it.body.contains("@"))
  })
}

// test/data_before_mail_limit.py has the same three mails, as an earlier release queued them.
test "queued mail goes once after a restart, however late, but not to a disabled account"
    with scenarios {
  play(() => {
    add_job_types()
    mia = nurse_turned_teacher("mia", places: 1)
    ((ann, ann_id), (bob, bob_id)) = (invited("ann"), invited("bob"))
    set_peer("smtp", :down)
    since = checkpoint()
    id = ann.send(ask_call(mia))
    mia.client.send(Server.requests.accept(id, ""))
    wait_for(bob)
    ann.send(Server.requests.finish(id))
    are_disabled = each(false, true)
    if are_disabled {
      for left in [ann_id, bob_id] {
        signed_in("admin").send(Server.people.set_disabled(left, true))
      }
    }

    wait(1m)
    kill()
    set_peer("smtp", :ok)
    wait(each(0s, 24h * 400))
    start([])
    wait(1h)
    [to_mia, to_ann, to_bob] = ["mia", "ann", "bob"].map(name => {
      since.outgoing_calls("MAIL {name}@example.com").map(it => it.header("subject"))
    }) else panic("there are three people")

    expect to_mia == ["Someone has asked you for a conversation"]
    if are_disabled {
      expect to_ann.is_empty() and to_bob.is_empty()
    } else {
      expect to_ann == ["Your request has been answered"]
      expect to_bob == ["A place is held for you for 72 hours"]
    }
  })
}
