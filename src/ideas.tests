import test_tabs { css }
import server/scenarios
import ./account { joined }
import ./association { add_teachers_and_designers, new_mentor, pick }
import ./main { play }
import ./search

test "each idea agrees with a search for it, even if a career repeats itself" with scenarios {
  play(() => {
    add_teachers_and_designers()
    gus = new_mentor("gus", [
      ("Teacher", 2000), ("Nurse", 2004), ("Doctor", 2008), ("Teacher", 2012), ("Doctor", 2016),
    ])
    for member in [joined("ann"), gus.client] {
      ideas = member.send(Server.ideas.near("", ""))
      expect ideas.size == 12
      for idea in ideas {
        found = member.send(Server.search.mentors(idea.move.from_id, idea.move.to_id))
        expect idea.mentor_count == found.size and idea.fewest_steps == found[0].steps
      }
    }
  })
}

test "a member is offered moves from their job, or to their goal, and follows one"
    with scenarios, test_tabs {
  play(() => {
    add_teachers_and_designers()
    tab = joined("ann").open_tab("/")
    expect tab.texts(css(".idea small"))[..2]
      == ["5 mentors · as few as 1 step", "2 mentors · as few as 1 step"]

    pick(tab, "Where I am now", "Trainer")
    expect tab.texts(css(".idea .goal")) == ["UX designer", "Founder"]
    expect tab.texts(css(".idea small"))[1] == "1 mentor · 2 steps"

    pick(tab, "Where I hope to go", "Journalist")
    expect tab.is_visible("No mentor has made that move yet.")
    expect tab.texts(css(".idea .origin")) == ["Trainer", "Teacher", "Trainer"]
    tab.click(css("li:nth-child(2) > .idea"))
    expect tab.texts(css(".mentor h3")) == ["eve"] and tab.value("Where I am now") == "Teacher"
  })
}
