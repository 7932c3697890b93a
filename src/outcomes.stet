// How an interview ends. There are two shapes, because a record needs the interviewer's name and a
// caller mustn't be told it.

// What both sides are told. It holds no text, so the lines made from it are proved to be fixed
// ones.
pub type Outcome = completed | canceled | withdrawn | expired

// What a save is given, so that a completion can't be saved without the name for its record.
pub type OutcomeWithName = completed_by(Text) | canceled | withdrawn | expired

pub fn OutcomeWithName.without_name(self) -> Outcome {
  claim (result is :completed) == (self is :completed_by(_))

  match self {
    :completed_by(_) => :completed
    :canceled => :canceled
    :withdrawn => :withdrawn
    :expired => :expired
  }
}
