// What a quota is, and whom it covers.
import ./words { Name }

pub const max_target = 1_000_000

pub type Count = Int where 0 <= it <= max_target

// A caller's answer to each screening question, by the question's name.
pub type Answers = Map<Name, Name>

// `group` has the answers that belong, for each question that matters. An empty one is everybody.
pub data Quota { name: Name, target: Count, group: Map<Name, List<Name>> }
