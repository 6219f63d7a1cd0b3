// What a facilitator's ideas and a person's added ones share on the page.
import ../../share/ideas { Idea }

// Ideas that are only for reading, with nothing to mark or edit.
pub view ReadOnlyIdeas(ideas: List<Idea>) {
  <ul class="list ideas">
    for idea in ideas {
      <li><div><span>{idea.title}</span><small>{idea.detail}</small></div></li>
    }
  </ul>
}

// An id only has to differ from the others on its list. It's drawn at random, since counting could
// give the same one on two devices. The range makes a clash most unlikely, and is still exact as a
// JavaScript number.
pub fn new_idea_id() -> Int { Random.below(1 << 50) }
