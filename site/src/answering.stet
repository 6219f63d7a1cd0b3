// An open form, on which each press is saved at once.
import widgets/toasts
import ../../share/ideas { Idea }
import ../../share/marks { Mark, is_within_limits, overspent_message }
import ../../src/forms { OwnForm }
import ./how_it_works { HowItWorks }
import ./repeat_warning { RepeatWarning }
import ./review { SealDialog }
import ./tally { Tally }

pub view Answering(id: Text, own: OwnForm) {
  // A mark shows while it's being saved, and goes back if the server refuses it.
  live marks = {
    var shown = copy own.marks
    for call in Server.forms.mark.pending {
      if call.args.id == id { shown[call.args.position] = call.args.mark }
    }

    shown
  }

  live unmarked = @marks.count(mark => mark is none)
  var is_reviewing = false

  fn can_afford(position: Size, mark: Mark) -> Bool {
    var wanted = copy @marks
    wanted[position] = mark
    is_within_limits(wanted, own.questionnaire)
  }

  fn choose(position: Size, mark: Mark) {
    if can_afford(position, mark) {
      Server.forms.mark(id, position, mark)
    } else {
      toasts.show(overspent_message(mark))
    }
  }

  <div class="answering">
    <HowItWorks own={own}/>
    <div class="marking">
      <RepeatWarning own={own}/>
      <Tally marks={@marks} questionnaire={own.questionnaire}/>
      <ul class="list">
        for position, idea in own.questionnaire.ideas {
          <IdeaRow
            idea={idea}
            is_repeat={own.repeats[position]}
            chosen={@marks[position]}
            affordable={Mark.all.filter(mark => can_afford(position, mark))}
            on.choose={choose(position, value)}
          />
        }
      </ul>
      <div class="row">
        <span class="muted">"Your marks are saved as you go."</span>
        <div class="row end">
          if @unmarked > 0 {
            <button on.click={await Server.forms.mark_rest_no(id)}>
              "Say no to the {@unmarked} left"
            </button>
          }
          <button class="primary" disabled={@unmarked > 0} on.click={@is_reviewing = true}>
            "Review and seal"
          </button>
        </div>
      </div>
    </div>
  </div>
  if @is_reviewing {
    <SealDialog id={id} own={OwnForm { ..own, marks: @marks }} on.close={@is_reviewing = false}/>
  }
}

view IdeaRow(idea: Idea, is_repeat: Bool, chosen: Mark?, affordable: List<Mark>, on.choose: Mark) {
  <li class="idea">
    <div class="words">
      <div class="row">
        <h3>{idea.title}</h3>
        if is_repeat { <span class="badge warning">"Asked before"</span> }
      </div>
      <small>{idea.detail}</small>
    </div>
    <div class="choices" role="group" aria-label={idea.title}>
      for mark in Mark.all {
        <button
          class="mark-{mark.name}"
          class.spent={not affordable.has(mark)}
          aria-label="{mark.label()}: {idea.title}"
          aria-pressed={chosen == mark}
          on.click={on.choose(mark)}
        >
          {mark.label()}
        </button>
      }
    </div>
  </li>
}
