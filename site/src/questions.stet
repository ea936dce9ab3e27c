// What the page asks before it loses anything for good.
import ./rules/founding { first_town }

pub type Request =
  | go_back_to(year: Int)
  | start_again
  | leave_town
  | leave_for_first_town
  | give_up_the_rest

// `accept` is the label of the button that says yes.
pub data Question { title: Text, detail: Text, accept: Text }

pub fn Question.new(request: Request, is_save_damaged: Bool) -> Question {
  also = if is_save_damaged { " So will all that couldn't be restored." } else { "" }
  match request {
    :go_back_to(year) => Question {
      title: "Go back to the start of {year}?",
      detail: "Every move that you've made since then will be forgotten.{also}",
      accept: "Go back",
    }
    :start_again => Question {
      title: "Start this town again?",
      detail: "This game will be lost.{also}",
      accept: "Start again",
    }
    :leave_town => Question {
      title: "Leave this town?",
      detail: "This game will be lost.{also} The next town has other savings, and other years.",
      accept: "Leave town",
    }
    :leave_for_first_town => Question {
      title: "Leave for the first town?",
      detail: "This game will be lost.{also} The first town, no. {first_town}, can be won outright.",
      accept: "Leave town",
    }
    :give_up_the_rest => Question {
      title: "Give up what couldn't be restored?",
      detail: "That much of your saved game will be lost for good, and you'll play on from what's shown.",
      accept: "Give it up",
    }
  }
}
