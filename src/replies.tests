import calls { Edit }
import server/scenarios { Reply, TestClient }
import ./account { joined, rename_to, signed_in }
import ./association { add_job_types, ask_call, nurse_turned_analyst, type_id }
import ./contacts { ContactDetails }
import ./conversations
import ./main { play }
import ./people
import ./requests
import ./search

fn accepting_gzip(person: TestClient) -> TestClient {
  person.with_header("accept-encoding", "gzip")
}

fn is_compressed(reply: Reply) -> Bool { reply.header_text.contains("content-encoding") }

test "the size of a mentor's conversations doesn't tell a right guess at a phone from a wrong one"
    with scenarios {
  play(() => {
    add_job_types()
    (mia, ann, eve) = (nurse_turned_analyst("mia"), joined("ann"), joined("eve"))
    details = ContactDetails { phone: "07700 900461" }
    _ = ann.send(Server.contacts.save(Edit.of(ContactDetails {}, details)))
    mia.client.send(Server.requests.accept(ann.send(ask_call(mia, "Why? ".repeat(180))), ""))
    _ = eve.send(ask_call(mia))

    replies = ["07700 900461", "07700 538827"].map(guess => {
      rename_to(eve, guess)
      accepting_gzip(mia.client).post_call(Server.conversations.mine())
    })

    expect replies[0].bytes().size == replies[1].bytes().size
    expect replies.all(it => not is_compressed(it) and it.contains("07700 900461"))
  })
}

test "a search for 30 mentors is compressed, but not the list of their accounts" with scenarios {
  set_time_limit(2m)
  play(() => {
    add_job_types()
    for number in 0..30 { _ = nurse_turned_analyst("mentor-{number}") }
    admin = signed_in("admin")
    searching = Server.search.mentors(type_id(admin, "Nurse"), type_id(admin, "Data analyst"))
    expect admin.send(searching).size == 30
    expect is_compressed(accepting_gzip(admin).post_call(searching))

    accounts = accepting_gzip(admin).post_call(Server.people.list())
    expect not is_compressed(accounts) and accounts.contains("mentor-29@example.com")
  })
}
