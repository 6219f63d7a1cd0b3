// What the marks mean, and just what the other person can learn from them.
import ../../share/marks { Mark }
import ../../src/forms { OwnForm }

pub view HowItWorks(own: OwnForm) {
  live partner = own.partner.name

  <aside class="stack">
    if not own.questionnaire.introduction.is_blank() {
      <blockquote>{own.questionnaire.introduction}</blockquote>
    }
    <dl>
      <dt><MarkBadge mark={:yes}/></dt><dd>"I want this."</dd>
      <dt><MarkBadge mark={:willing}/></dt><dd>"I'm glad to, if they want it."</dd>
      <dt><MarkBadge mark={:no}/></dt><dd>"Not for me, or not now."</dd>
    </dl>
    <p>"An idea is shown to you both only if one says yes, and the other says yes or willing."</p>
    <details>
      <summary>"What can the others find out?"</summary>
      <p>
        "If {@partner} spends a yes on an idea, the results tell them how you marked it. That's why yeses are few."
      </p>
      <p>
        "If they say willing, they're shown only whether you said yes. If they say no, they're shown nothing about it."
      </p>
      <p>"{own.facilitator} sees only who has sealed."</p>
    </details>
  </aside>
}

pub view MarkBadge(mark: Mark) { <span class="badge mark-{mark.name}">{mark.label()}</span> }
