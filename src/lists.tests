import test_tabs { css }
import server/scenarios { TestClient, anonymous }
import ../share/ideas { Idea }
import ./account { joined }
import ./main { play }
import ./people { invited }

pub fn facilitator(name: Str = "fay") -> TestClient { invited(name, :facilitator).0 }

// Six ideas, with three yeses and two willings to spend on them.
pub fn house_rules() -> Questionnaire {
  var ideas = List<Idea>()
  for id, title in ["Dinners", "Garden", "Cat", "Parties", "Cleaner", "Piano"] {
    ideas.push(Idea { id: 100 - id, title })
  }

  Questionnaire { title: "Our house", ideas, yeses: 3, willings: 2 }
}

test "a facilitator sees their own lists, newest first" with scenarios, test_tabs {
  play(() => {
    fay = facilitator()
    _ = fay.send(Server.lists.create(house_rules()))
    _ = fay.send(Server.lists.create(Questionnaire { title: "Our shop" }))
    _ = facilitator("gus").send(Server.lists.create(Questionnaire { title: "Our trip" }))
    tab = fay.open_tab("/")
    expect tab.texts(css(".tile h3")) == ["Our shop", "Our house"]
    expect tab.texts(css(".tile p")) == ["0 ideas", "6 ideas"]
  })
}

test "a member or a visitor can't write a list" with scenarios {
  play(() => {
    creating = Server.lists.create(house_rules())
    expect joined("ann").send(creating) fails e and e.message.starts_with("Only a facilitator")
    expect anonymous().send(creating) fails e and e.kind is :signed_out
  })
}
