// What someone sees once they've sealed: first the wait, and then the ideas that they share.
import icons { Icon }
import ../../src/forms { OwnForm }
import ../../src/results { Results, SharedIdea }
import ./banner { Banner }
import ./next_step { NextStep }
import ./review { OwnMarks }

pub view Sealed(id: Text, own: OwnForm, shared: Results?) {
  if shared is some(found) {
    <SharedIdeas id={id} shared={found} partner={own.partner.name}/>
  } else {
    <Banner heading="Sealed. Now it's up to {own.partner.name}." is_apart={true}>
      "The ideas that you share will appear here once they've sealed too."
    </Banner>
  }

  // This is folded away, since two people often read their results on one screen.
  <details>
    <summary>"Your own marks (open this when you're alone)"</summary>
    <OwnMarks own={own}/>
  </details>
}

view SharedIdeas(id: Text, shared: Results, partner: Str) {
  live count = shared.double_yeses.size + shared.yes_and_willing.size

  if @count == 0 {
    <Banner heading="No shared ideas this time" is_apart={true}>
      "With so few yeses to spend, that happens. It says more about this list than about the two of you."
    </Banner>
  } else {
    <Banner heading="You and {partner} share {@count.with_noun("idea", "ideas")}">
      "You both see the same list, and nobody else sees it."
    </Banner>
    <Group pair_id={id} heading="You both said yes" ideas={shared.double_yeses} class="double"/>
    <Group
      pair_id={id}
      heading="One said yes, and the other is willing"
      ideas={shared.yes_and_willing}
    />
    <div><button on.click={Window.print()}><Icon name={icons.printer}/>"Print these"</button></div>
  }
}

view Group(pair_id: Text, heading: Str, ideas: List<SharedIdea>, ...section) {
  if ideas.is_empty() { return }
  <section ...>
    <h2>{heading}</h2>
    <div class="tiles">
      for shared in ideas {
        idea = shared.idea
        <article class="card tile">
          <h3>{idea.title}</h3>
          if not idea.detail.is_blank() { <p class="muted">{idea.detail}</p> }
          <NextStep id={pair_id} shared={shared}/>
        </article>
      }
    </div>
  </section>
}
