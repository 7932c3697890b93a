// What's kept of a completed interview.
import time { Date }
import server/store
import ./quotas { Answers, Quota }
import ./sample { Interview }
import ./words { Name }

// Only this module can make or change one, and it's never given a code or an address.
pub type Record {
  pub readonly day: Date,
  pub readonly interviewer: Text,
  pub readonly language: Name,
  pub readonly answers: Answers,
  pub readonly struck_for: Name? = none,  // The reason, if it no longer counts.
}

pub Record is store.Row
pub Record is Equal

// The records, by their interviews' numbers.
pub type Register = store.Table<Int, Record>

pub fn Record.new(interview: Interview, interviewer: Str, day: Date) -> Record {
  claim result.day == day and result.interviewer == interviewer and result.struck_for is none
  claim result.language == interview.language and identical(result.answers, interview.answers)

  Record { day, interviewer, language: interview.language, answers: interview.answers }
}

pub fn Record.is_counted(self) -> Bool { @struck_for is none }

pub fn Record.with_strike(self, reason: Name?) -> Record { Record { ..self, struck_for: reason } }

pub spec fn Record.has_facts_of(self, other: Record) -> Bool {
  identical(self, Record { ..other, struck_for: @struck_for })
}

// How much a record should add to a quota's completed count.
pub spec fn Record.places_in(self, quota: Quota) -> Int {
  if @struck_for is none and quota.covers(@answers) { 1 } else { 0 }
}
