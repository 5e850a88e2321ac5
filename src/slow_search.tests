// What a search shows until its answer comes. Mia was a Nurse, then a Teacher and then a Lawyer.
import random
import test_tabs { BrowserTab, css }
import server/scenarios { TestClient, becomes_true, kill, start, wait }
import ./account { joined }
import ./association { TestMentor, add_job_types, edit_profile, new_mentor, open_search, pick }
import ./conversations
import ./main { play }
import ./requests

const searching = "Searching…"
const out_of_reach = "Can't reach the server. This search will be tried again."
const no_mentor = "No mentor has made that move yet."

fn add_mia() -> TestMentor {
  add_job_types()
  new_mentor("mia", [("Nurse", 2010), ("Teacher", 2014), ("Lawyer", 2018)], places: 1)
}

fn shows_no_answer(tab: BrowserTab) -> Bool {
  (tab.is_visible(searching) or tab.is_visible(out_of_reach))
    and tab.count(css(".mentor, .idea, .wait")) == 0
    and not tab.is_visible(no_mentor)
    and not tab.is_visible("Join the waiting list")
}

test "a first search doesn't say that there's no mentor before it knows" with scenarios, test_tabs {
  play(() => {
    _ = add_mia()
    tab = joined("ann").open_tab("/")
    pick(tab, "Where I am now", "Nurse")
    tab.set_network(:offline)
    pick(tab, "Where I hope to go", "Teacher")
    expect not tab.is_visible(no_mentor)
    expect shows_no_answer(tab) and tab.is_visible(searching)
    wait(10s)
    expect shows_no_answer(tab) and tab.is_visible(out_of_reach)

    tab.set_network(:ok)
    expect becomes_true(15s, () => tab.is_visible("Ask mia"))
    expect not tab.is_visible(searching) and not tab.is_visible(out_of_reach)
  })
}

test "the last move's mentors aren't shown for a new one" with scenarios, test_tabs {
  play(() => {
    _ = add_mia()
    (tab, is_swapping) = (open_search(joined("ann"), "Nurse", "Teacher"), each(true, false))
    tab.set_network(:offline)
    if is_swapping {
      tab.click("Swap the two jobs")
    } else {
      pick(tab, "Where I hope to go", "Lawyer")
    }

    expect not tab.is_visible("Ask mia")
    expect shows_no_answer(tab)

    tab.set_network(:ok)
    expect becomes_true(15s, () => not shows_no_answer(tab))
    expect tab.is_visible(no_mentor) == is_swapping
    expect tab.texts(css(".mentor hgroup p"))
      == if is_swapping { [] } else { ["2 steps · arrived in 2018 · Name confirmed"] }
  })
}

test "a slow answer is waited for" with scenarios, test_tabs {
  play(() => {
    _ = add_mia()
    tab = open_search(joined("ann"), "Nurse", "Teacher")
    tab.set_network(:late_reply(3s), only: "/_calls/search/mentors")
    pick(tab, "Where I hope to go", "Lawyer")
    expect shows_no_answer(tab) and tab.is_visible(searching)
    expect becomes_true(5s, () => tab.has_text(css("main"), "2 steps"))
  })
}

test "refreshing a search keeps its results and an open dialog" with scenarios, test_tabs {
  play(() => {
    mia = add_mia()
    tab = open_search(joined("ann"), "Nurse", "Teacher")
    tab.click("Ask mia")
    tab.type("Your message", "Was it worth it?")
    edit_profile(mia.client, it => { it.places = 2 })
    expect becomes_true(15s, () => tab.texts(css(".standing .status")) == ["2 places free"])

    kill()
    wait(1m)
    expect tab.texts(css(".mentor h3")) == ["mia"] and not tab.screen().contains(out_of_reach)
    start([])
    wait(1m)
    expect tab.value("Your message") == "Was it worth it?"
  })
}

// ## Any moves, on any connection

const jobs: List<Text> = ["Nurse", "Teacher", "Lawyer", "Doctor"]

// Lou was a Doctor, then a Lawyer and then a Teacher.
table made_by(from: Str, to: Str) -> List<Text> {
  "Nurse"   | "Teacher" or "Lawyer" => ["mia"]
  "Teacher" | "Lawyer"              => ["mia"]
  "Doctor"  | "Teacher" or "Lawyer" => ["lou"]
  "Lawyer"  | "Teacher"             => ["lou"]
  _         | _                     => []
}

fn chosen_move(tab: BrowserTab) -> (Text, Text) {
  (tab.value("Where I am now"), tab.value("Where I hope to go"))
}

// Whatever the page says is true of the move in its two fields, or else it says nothing yet.
fn check_screen(tab: BrowserTab) {
  (from, to) = chosen_move(tab)
  (origins, goals) = (tab.texts(css(".idea .origin")), tab.texts(css(".idea .goal")))
  for at, origin in origins { expect origin == from or goals[at] == to }
  if from != to and shows_no_answer(tab) { return }

  expected = made_by(from, to)
  expect tab.texts(css(".mentor h3")) == expected
  expect tab.is_visible(no_mentor) == (from != to and expected.is_empty())
  if not expected.is_empty() {
    route = tab.texts(css(".route li"))
    expect route[0].starts_with(from) and route[route.size - 1].starts_with(to)
    expect origins.is_empty() and not tab.is_visible("Join the waiting list")
  }
}

fn check_asking(tab: BrowserTab, member: TestClient, mentor: Str) {
  (from, to) = chosen_move(tab)
  tab.click("Ask {mentor}")
  shown = tab.texts(css("dialog hgroup p"))[0]
  tab.type("Your message", "How?")
  tab.set_network(:ok)
  wait(10s)
  tab.click("Send request")

  sent = member.send(Server.conversations.mine()).sent[0]
  expect (sent.name, sent.status, sent.move.from, sent.move.to) == (mentor, :waiting, from, to)
  expect shown.starts_with("{from} → ") and shown.ends_with(" → {to}")
  member.send(Server.requests.withdraw(sent.id))
  wait(10s)
}

test "the page only ever shows and asks the mentors of the move that's chosen"
    with scenarios, test_tabs {
  set_time_limit(3m)
  var rng = random.new(each(0..6))
  play(() => {
    _ = add_mia()
    _ = new_mentor("lou", [("Doctor", 2000), ("Lawyer", 2005), ("Teacher", 2010)])
    ann = joined("ann")
    tab = open_search(ann, "Nurse", "Teacher")
    var asked = 0
    for _ in 0..60 {
      match rng.below(10) {
        0 => tab.set_network(:offline, optional: true)
        1 => tab.set_network(:late_reply(3s), only: "/_calls/search/", optional: true)
        2 => tab.set_network(:late_reply(3s), only: "/_calls/ideas/", optional: true)
        3 => wait([1s, 10s][rng.below(2)])
        4 => tab.click("Swap the two jobs")
        5 | 6 => pick(tab, "Where I am now", jobs[rng.below(4)])
        7 | 8 => pick(tab, "Where I hope to go", jobs[rng.below(4)])
        else => if asked < 5 and tab.texts(css(".mentor h3")).first() is some(mentor) {
          check_asking(tab, ann, mentor)
          asked += 1
        }
      }

      check_screen(tab)
    }

    tab.set_network(:ok)
    expect becomes_true(30s, () => not shows_no_answer(tab))
    check_screen(tab)
  })
}
