import server/scenarios { checkpoint, wait }
import ./account { joined }
import ./association { add_job_types, ask_call, nurse_turned_teacher }
import ./main { play }
import ./requests

test "the mentor is mailed a link to a request, and the member one to its answer" with scenarios {
  play(() => {
    add_job_types()
    (mia, ann) = (nurse_turned_teacher("mia"), joined("ann"))
    since = checkpoint()
    id = ann.send(ask_call(mia, "A secret question"))
    mia.client.send(
      each(
        Server.requests.accept(id, "A secret reply"),
        Server.requests.decline(id, "A secret reply"),
      )
    )
    wait(1m)

    (to_mia, to_ann) =
      (since.outgoing_calls("MAIL mia@example.com"), since.outgoing_calls("MAIL ann@example.com"))
    expect to_mia.size == 1
      and to_mia[0].body.contains("https://app.example/conversations?side=mentor")
    expect to_ann.size == 1
      and to_ann[0].body.contains("https://app.example/conversations?side=member")
    expect not (to_mia + to_ann).any(it => it.body.contains("secret") or it.body.contains("@"))
  })
}
