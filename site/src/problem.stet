// Why a secret of one's own, or a link to one, is refused, and the words for it.
import ./office { Colleague }

pub type Problem =
  | not_words
  | different_initials
  | too_hard
  | too_hard_for(Colleague)
  | two_for_one_machine
  | damaged_link

pub fn Problem.message(self) -> Text {
  match self {
    :not_words => "Type one or two words, each of 2 to 8 letters from A to Z."
    :different_initials =>
      "Both machines print the same first word, so the two secrets must begin with the same letter."
    :too_hard => "This try couldn't hide that. Click Draft a memo for another try, or use commoner letters, a shorter word, or two words of similar length."
    :too_hard_for(colleague) => "This try couldn't hide that on {colleague.first_name}'s machine. Click Draft a memo for another try, or choose another colleague, or Anyone."
    :two_for_one_machine => "Two secrets need two machines. Choose Anyone."
    :damaged_link => "This link is damaged. Ask for it again, or draft a new memo."
  }
}
