// Looking over one's own marks, before sealing them and after.
import calls
import icons { Icon }
import widgets/dialog
import ../../share/marks { Mark, spent }
import ../../src/forms { OwnForm }
import ./how_it_works { MarkBadge }
import ./repeat_warning { RepeatWarning }

pub view SealDialog(id: Text, own: OwnForm, on.close) {
  live decision = calls.deciding_on(own.marks)
  live warning = calls.deciding_on(some(own.repeats))
  live yeses_left = own.questionnaire.yeses - spent(own.marks, :yes)

  <dialog.Dialog aria-label="Seal your form?" on.close={on.close()}>
    <form on.submit={await Server.forms.seal(id, @decision.seen, @warning.seen)}>
      <h2>"Seal your form?"</h2>
      <OwnMarks own={own}/>
      if @yeses_left > 0 {
        <p class="muted">
          "You have {@yeses_left.with_noun("yes", "yeses")} left, which you needn't spend."
        </p>
      }
      <RepeatWarning own={own}/>
      <p class="alert warning">"A sealed form can't be reopened, by you or by anyone else."</p>
      <footer>
        <button type="button" on.click={on.close()}>"Not yet"</button>
        <button class="primary"><Icon name={icons.lock}/>"Seal my form"</button>
      </footer>
    </form>
  </dialog.Dialog>
}

pub view OwnMarks(own: OwnForm) {
  <dl class="own-marks">
    for mark in [Mark.yes, Mark.willing] {
      <dt><MarkBadge mark={mark}/></dt>
      <dd>
        if spent(own.marks, mark) == 0 { <p class="muted">"None"</p> }
        for position, idea in own.questionnaire.ideas if own.marks[position] == mark {
          <p>{idea.title}</p>
        }
      </dd>
    }
    <dt><MarkBadge mark={:no}/></dt>
    <dd><p class="muted">{spent(own.marks, :no).with_noun("idea", "ideas")}</p></dd>
  </dl>
}
