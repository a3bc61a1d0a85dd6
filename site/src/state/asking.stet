// Asks the player's questions. An answer acts only on the owl and the evening that it asked about.
import widgets/dialog

import ../words/questions { Question }
import ./bookkeeper
import ./game

pub action ask(question: Question) {
  skip if running

  asked_about = copy game.occasion
  words = questions.wording_of(question, game.now)
  is_yes = await dialog.confirm(
    words.title,
    detail: words.detail,
    accept: words.accept,
    decline: words.decline,
    is_destructive: words.is_destructive,
  )

  game.catch_up()
  if not is_yes or game.occasion != asked_about { return }
  match question {
    :start_over => bookkeeper.take_in_owlet()
    :open_door => game.play(:open_door)
    :leave_early(ration) => game.play(:step_away(ration))
  }
}

task withdraw_question {
  restart on game.occasion

  ask.stop()
}

// The welcome page's button is an answer too, and another tab may have given it first.
pub fn take_in_first_owlet() {
  game.catch_up()
  if not game.has_begun { bookkeeper.take_in_owlet() }
}
