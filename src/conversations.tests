import server/scenarios { TestClient, kill, start }
import ./account { joined }
import ./association { add_job_types, ask_call, nurse_turned_analyst }
import ./main { play }
import ./requests

// Every email address that this person's conversations show them.
fn emails_shown(person: TestClient) -> List<Text> {
  own = person.send(Server.conversations.mine())
  (own.sent + own.received).filter_map(it => it.contact.map(contact => Text(contact.email)))
}

test "two people have each other's details from accepting to finishing, and nobody else's"
    with scenarios {
  play(() => {
    add_job_types()
    (mia, ann, bo) = (nurse_turned_analyst("mia"), joined("ann"), joined("bo"))
    (anns, bos) = (ann.send(ask_call(mia)), bo.send(ask_call(mia)))
    expect emails_shown(ann).is_empty() and emails_shown(mia.client).is_empty()

    mia.client.send(Server.requests.accept(anns, ""))
    mia.client.send(Server.requests.decline(bos, ""))
    kill()
    start([])
    expect emails_shown(ann) == ["mia@example.com"] and emails_shown(bo).is_empty()
    expect emails_shown(mia.client) == ["ann@example.com"]

    mia.client.send(Server.requests.finish(anns))
    _ = ann.send(ask_call(mia))
    expect emails_shown(ann).is_empty() and emails_shown(mia.client).is_empty()
  })
}
