// The yes-or-no questions that the page asks.
import ../rules/notebook { Notebook }
import ../rules/plan { Ration }

// `leave_early` has the number of mice that the neighbor would put out.
pub type Question = start_over | open_door | leave_early(Ration)

// With no `decline`, that button has the dialog's own "Cancel".
pub data Wording {
  title: Text,
  detail: Text,
  accept: Text,
  decline: Text? = none,
  is_destructive: Bool = false,
}

pub fn wording_of(question: Question, known: Notebook) -> Wording {
  match question {
    :start_over => Wording {
      title: "Start over?",
      detail: if known.is_spring() {
        "Her notebook will be put away, but she stays in the ringing book."
      } else {
        "This owl's season will be forgotten."
      },
      accept: "Yes, start over",
      is_destructive: true,
    }
    :open_door => Wording {
      title: "Open the door?",
      detail: "It stays open. From then on, you'll have only the shelf and her pellets to go by.",
      accept: "Open it",
      decline: "Not yet",
    }
    :leave_early(ration) => Wording {
      title: "Leave her until spring?",
      detail: "A neighbor will put {ration.with_noun("mouse", "mice")} on the shelf each night, "
        + "and call you if the scale ever shows her too light.",
      accept: "Leave her be",
      decline: "Not yet",
    }
  }
}
