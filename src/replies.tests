import calls { Edit }
import gzip
import server/scenarios { Reply, TestClient, served_routes }
import ./account { joined, rename_to, signed_in }
import ./association { add_job_types, ask_call, nurse_turned_teacher, type_id, wait_for }
import ./contacts { ContactDetails }
import ./conversations
import ./main { play }
import ./people
import ./requests
import ./search
import ./job_types
import ./waiting

fn accepting_gzip(person: TestClient) -> TestClient {
  person.with_header("accept-encoding", "gzip")
}

fn is_compressed(reply: Reply) -> Bool { reply.header_text.contains("content-encoding") }

test "the size of a mentor's conversations doesn't tell a right guess at a phone from a wrong one"
    with scenarios {
  play(() => {
    add_job_types()
    (mia, ann, eve) = (nurse_turned_teacher("mia"), joined("ann"), joined("eve"))
    details = ContactDetails { phone: "07700 900461" }
    _ = ann.send(Server.contacts.save(Edit.of(ContactDetails {}, details)))
    mia.client.send(Server.requests.accept(ann.send(ask_call(mia, "Why? ".repeat(180))), ""))
    _ = eve.send(ask_call(mia))

    replies = ["07700 900461", "07700 538827"].map(guess => {
      rename_to(eve, guess)
      accepting_gzip(mia.client).post_call(Server.conversations.mine())
    })

    expect replies[0].bytes().size == replies[1].bytes().size
    expect replies.all(it => not is_compressed(it) and it.contains("07700 900461"))
  })
}

test "a search for 30 mentors is compressed, but not the list of their accounts" with scenarios {
  set_time_limit(2m)
  play(() => {
    add_job_types()
    for number in 0..30 { _ = nurse_turned_teacher("mentor-{number}") }
    admin = signed_in("admin")
    searching = Server.search.mentors(type_id(admin, "Nurse"), type_id(admin, "Teacher"))
    expect admin.send(searching).size == 30
    expect is_compressed(accepting_gzip(admin).post_call(searching))

    accounts = accepting_gzip(admin).post_call(Server.people.list())
    expect not is_compressed(accounts) and accounts.contains("mentor-29@example.com")
  })
}

// A mentor could otherwise put a job's name in their own, and tell by the size what's waited for.
test "a member's waits aren't compressed" with scenarios {
  play(() => {
    add_job_types()
    ann = joined("ann")
    for to in ["Teacher", "Doctor", "Lawyer", "Trainer", "Founder"] { wait_for(ann, "Nurse", to) }
    rename_to(nurse_turned_teacher("mia", places: 1).client, "🙂".repeat(100))
    reply = accepting_gzip(ann).post_call(Server.waiting.mine())
    expect reply.bytes().size > 1_024 and not is_compressed(reply)
  })
}

fn holds_secret(reply: Reply) -> Bool {
  body = if is_compressed(reply) { gzip.decompress(reply.bytes(), 1 << 24) } else { reply.bytes() }
  body.contains("top-secret")
}

// A page lists its screen's queries in a header, and the reply to another call brings them too.
fn showing(person: TestClient, query: Str) -> TestClient {
  person
    .with_header("stet-queries", "{query.replace("/", "%2F")} %7B%7D none")
    .with_header("stet-stamp", "none")
    .with_header("accept", "application/json, text/plain")
}

// test/documents.py covers the screens that the server draws, since a scene doesn't draw them.
test "no route compresses a secret, whichever query's result comes with its reply" with scenarios {
  set_time_limit(2m)
  play(() => {
    add_job_types()
    (mia, ann) = (nurse_turned_teacher("mia"), joined("ann"))
    signed_in("admin").send(Server.people.set_role(mia.id, :admin))

    // A reply of under 1,024 bytes is never compressed, so each secret is long.
    secret = "top-secret " + "é".repeat(300)
    saving = Server.contacts.save(
      Edit.of(ContactDetails {}, ContactDetails { phone: secret, note: secret })
    )
    browser = accepting_gzip(mia.client).with_header("stet-owner", mia.id)
    saved = browser.post_call(saving)
    expect holds_secret(saved) and not is_compressed(saved)
    mia.client.send(Server.requests.accept(ann.send(ask_call(mia, secret)), secret))
    for number in 0..10 {
      mia.client.send(Server.people.invite("Guest", "top-secret-{number}@example.com", :member))
    }

    searching = Server.search.mentors(type_id(ann, "Nurse"), type_id(ann, "Teacher"))
    paths = served_routes().filter_map(((method, path)) => {
      if method == "POST" and path != "/_calls/sign_out" { some(path) } else { none }
    })

    with_secrets = paths.filter(path => holds_secret(browser.post(path, `{}`)))
    expect with_secrets.size >= 4
    for query in with_secrets {
      expect not is_compressed(browser.post(query, `{}`))

      page = showing(browser, query)
      replies = paths.map(path => page.post(path, `{}`))
        + [page.post_call(searching), page.post_call(Server.job_types.add_common())]
      expect replies.all(it => not (is_compressed(it) and holds_secret(it)))
      expect replies.count(holds_secret) > with_secrets.size  // So the header was understood.
    }
  })
}
