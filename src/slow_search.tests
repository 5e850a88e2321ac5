// What a search shows until its answer comes. Mia was a Nurse, then a Teacher and then a Lawyer.
import test_tabs { BrowserTab, css }
import server/scenarios { becomes_true, kill, start, wait }
import ./account { joined }
import ./association { TestMentor, add_job_types, edit_profile, new_mentor, open_search, pick }
import ./main { play }

const searching = "Searching…"
const out_of_reach = "Can't reach the server. This search will be tried again."
const no_mentor = "No mentor has made that move yet."

fn add_mia() -> TestMentor {
  add_job_types()
  new_mentor("mia", [("Nurse", 2010), ("Teacher", 2014), ("Lawyer", 2018)], places: 1)
}

fn shows_no_answer(tab: BrowserTab) -> Bool {
  (tab.is_visible(searching) or tab.is_visible(out_of_reach))
    and tab.count(css(".mentor, .idea, .wait")) == 0
    and not tab.is_visible(no_mentor)
    and not tab.is_visible("Join the waiting list")
}

test "a first search doesn't say that there's no mentor before it knows" with scenarios, test_tabs {
  play(() => {
    _ = add_mia()
    tab = joined("ann").open_tab("/")
    pick(tab, "Where I am now", "Nurse")
    tab.set_network(:offline)
    pick(tab, "Where I hope to go", "Teacher")
    expect not tab.is_visible(no_mentor)
    expect shows_no_answer(tab) and tab.is_visible(searching)
    wait(10s)
    expect shows_no_answer(tab) and tab.is_visible(out_of_reach)

    tab.set_network(:ok)
    expect becomes_true(15s, () => tab.is_visible("Ask mia"))
    expect not tab.is_visible(searching) and not tab.is_visible(out_of_reach)
  })
}

test "the last move's mentors aren't shown for a new one" with scenarios, test_tabs {
  play(() => {
    _ = add_mia()
    (tab, is_swapping) = (open_search(joined("ann"), "Nurse", "Teacher"), each(true, false))
    tab.set_network(:offline)
    if is_swapping {
      tab.click("Swap the two jobs")
    } else {
      pick(tab, "Where I hope to go", "Lawyer")
    }

    expect not tab.is_visible("Ask mia")
    expect shows_no_answer(tab)

    tab.set_network(:ok)
    expect becomes_true(15s, () => not shows_no_answer(tab))
    expect tab.is_visible(no_mentor) == is_swapping
    expect tab.texts(css(".mentor hgroup p"))
      == if is_swapping { [] } else { ["2 steps · arrived in 2018 · Name confirmed"] }
  })
}

test "a slow answer is waited for" with scenarios, test_tabs {
  play(() => {
    _ = add_mia()
    tab = open_search(joined("ann"), "Nurse", "Teacher")
    tab.set_network(:late_reply(3s), only: "/_calls/search/mentors")
    pick(tab, "Where I hope to go", "Lawyer")
    expect shows_no_answer(tab) and tab.is_visible(searching)
    expect becomes_true(5s, () => tab.has_text(css("main"), "2 steps"))
  })
}

test "refreshing a search keeps its results and an open dialog" with scenarios, test_tabs {
  play(() => {
    mia = add_mia()
    tab = open_search(joined("ann"), "Nurse", "Teacher")
    tab.click("Ask mia")
    tab.type("Your message", "Was it worth it?")
    edit_profile(mia.client, it => { it.places = 2 })
    expect becomes_true(15s, () => tab.texts(css(".standing .status")) == ["2 places free"])

    kill()
    wait(1m)
    expect tab.texts(css(".mentor h3")) == ["mia"] and not tab.screen().contains(out_of_reach)
    start([])
    wait(1m)
    expect tab.value("Your message") == "Was it worth it?"
  })
}
