// What one of a pair sees.
import ../../src/forms
import ../../src/results
import ./answering { Answering }
import ./banner { Banner }
import ./handing_in { HandingIn }
import ./layout { Shell }
import ./leave_button { LeaveButton }
import ./sealed { Sealed }

view PairScreen(id: Text) at "/pairs/{id}" in Shell {
  live own = await Server.forms.one(id)
  live shared = await Server.results.one(id)
  var is_changing_ideas = false

  <title>{@own.questionnaire.title}</title>
  <hgroup>
    <h1>{@own.questionnaire.title}</h1>
    // The facilitator chose the name, so only the address shows who the partner really is. It comes
    // first, since a name can imitate an address, and can turn what follows it backward.
    <p>
      "With "
      <strong>{@own.partner.email}</strong>
      " ({@own.partner.name}), invited by {@own.facilitator}"
    </p>
  </hgroup>
  if @own.is_withdrawn {
    <Banner heading="Withdrawn" is_apart={true}>
      "{@own.facilitator} has withdrawn this pair, and may restore it. To end it for good, leave it."
    </Banner>
  } else if not @own.is_open {
    <HandingIn id={id} own={@own} is_changing={edit @is_changing_ideas}/>
  } else if @own.is_sealed {
    <Sealed id={id} own={@own} shared={@shared}/>
  } else {
    if @is_changing_ideas {
      <p class="alert warning" role="alert">
        "The forms opened while you were changing your ideas, so they have those that you last handed in."
      </p>
    }
    <Answering id={id} own={@own}/>
  }
  if not (@own.is_sealed and @own.partner.is_sealed) { <LeaveButton id={id} own={@own}/> }
}
