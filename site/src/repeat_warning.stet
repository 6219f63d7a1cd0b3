// Tells someone that they've already answered some of these ideas with the same partner.
import ../../src/forms { OwnForm }

pub view RepeatWarning(own: OwnForm) {
  live count = own.repeats.count(is_repeat => is_repeat)

  if @count > 0 {
    <p class="alert warning repeats">
      "{@count.with_noun("idea is a repeat", "ideas are repeats")} from a form that you've already sealed with this partner. Answering again can show them more of your marks."
    </p>
  }
}
