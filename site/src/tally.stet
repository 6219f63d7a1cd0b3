// What's left to spend. site/scrolling.css keeps it in view while the ideas scroll by.
import ../../share/ideas { Questionnaire }
import ../../share/marks { Mark, spent }

pub view Tally(marks: List<Mark?>, questionnaire: Questionnaire) {
  live marked = marks.count(mark => mark is not none)

  <div class="tally-bar">
    <div class="card tally" role="status">
      <Purse mark={:yes} limit={questionnaire.yeses} marks={marks}/>
      <Purse mark={:willing} limit={questionnaire.willings} marks={marks}/>
      <div>
        <strong>"{@marked} of {marks.size} marked"</strong>
        <progress aria-hidden="true" max={marks.size} value={@marked}></progress>
      </div>
    </div>
  </div>
}

// More coins than this would crowd out the ideas, so a bar takes their place. The height that
// they can reach is --tallest-tally.
const max_coins = 12

view Purse(mark: Mark, limit: Int, marks: List<Mark?>) {
  live left = limit - spent(marks, mark)

  <div class="mark-{mark.name}">
    <strong>"{@left.with_noun(mark.name, mark.plural())} left"</strong>
    if limit > max_coins {
      <progress aria-hidden="true" max={limit} value={@left}></progress>
    } else {
      <span class="coins" aria-hidden="true">
        for i in 0..limit { <span class="coin" class.kept={i < @left}></span> }
      </span>
    }
  </div>
}
