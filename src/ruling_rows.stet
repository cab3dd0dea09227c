// A ruling as it's saved.
part of state

// `last_year` is the year at which the step `end` ended the ruling.
pub data HistoryLine {
  act: Act,
  user_id: Text,
  at: Moment,
  remark: Text = "",
  last_year: Year? = none,
}

pub HistoryLine is store.Row {
  version = 2
  fn upgrade(take old: HistoryLineV1) -> HistoryLine {
    HistoryLine { act: :step(old.step), user_id: old.user_id, at: old.at, remark: old.remark }
  }
}

// A HistoryLine as it was saved when a history had only steps.
data HistoryLineV1 { step: Step, user_id: Text, at: Moment, remark: Text = "" }

pub HistoryLineV1 is store.Row

pub data RulingRow { proposal: Proposal, status: Status, history: List<HistoryLine> }

pub fn RulingRow.terms(self) -> Terms {
  Terms {
    outside: @proposal.outside_ids,
    home: @proposal.home_id,
    lab: @proposal.lab_id,
    conditions: @proposal.conditions,
  }
}

pub fn RulingRow.names(self, course_id: Int) -> Bool {
  @proposal.home_id == course_id
    or @proposal.lab_id == course_id
    or @proposal.outside_ids.has(course_id)
}

fn RulingRow.is_standing(self) -> Bool { @status is :waiting | :approved }

pub fn RulingRow.record(edit self, step: Step, tx: saved_state.Tx, remark: Str = "") {
  @status = step.leads_to()
  @history.push(HistoryLine { act: :step(step), user_id: tx.user_id, at: tx.now, remark })
}

pub fn RulingRow.end(edit self, last_year: Year, tx: saved_state.Tx, reason: Str) {
  @proposal.conditions.last_year = last_year
  @history.push(HistoryLine {
    act: :step(:end),
    user_id: tx.user_id,
    at: tx.now,
    remark: reason,
    last_year,
  })
}

// Adds a line to the history of each ruling that names the course, whatever its status.
pub fn State.record_correction(edit self, correction: Correction, tx: saved_state.Tx) {
  line = HistoryLine { act: :correction(correction), user_id: tx.user_id, at: tx.now }
  ids = @rulings.all_with_key(it => it.course, correction.course_id).keys()
  for done, id in ids {
    invariant every other: Text {
      if ids[..done].has(other) {
        has_gained((old self).rulings.row(other), @rulings.row(other), line)
      } else {
        identical(@rulings.row(other), (old self).rulings.row(other))
      }
    }

    _ = @rulings.update(id, ruling => ruling.history.push(line))
  }
}

spec fn has_gained(was: RulingRow?, now: RulingRow?, line: HistoryLine) -> Bool {
  was is some(earlier)
    and now is some(later)
    and later.proposal == earlier.proposal
    and later.status == earlier.status
    and later.history == earlier.history + [line]
}

// `standing` has only the rulings that are waiting or approved.
pub data RulingIndexes { course: store.Index<Int>, standing: store.Index<Text> }

pub RulingIndexes is store.Indexes<Text, RulingRow> {
  fn add_keys(edit self, _id: Text, ruling: RulingRow) {
    claim every id: Int {
      @course.has(id) == ((old @course).has(id) or ruling.names(id))
    }

    claim every key: Text {
      @standing.has(key)
        == ((old @standing).has(key)
          or (ruling.is_standing() and key == courses_key(ruling.proposal)))
    }

    @course.add(ruling.proposal.home_id)
    if ruling.proposal.lab_id is some(id) { @course.add(id) }
    for id in ruling.proposal.outside_ids { @course.add(id) }
    if ruling.is_standing() { @standing.add(courses_key(ruling.proposal)) }
  }
}

// Two proposals have the same key if they name the same courses, in any order, whatever their labs.
pub fn courses_key(proposal: Proposal) -> Text {
  "{proposal.outside_ids.sorted().map(id => "{id}").join("+")}={proposal.home_id}"
}

// Returns another waiting or approved ruling that has the same courses and a year in common.
pub fn State.twin_of(self, ruling_id: Str, proposal: Proposal) -> RulingRow? {
  claim if result is none { @has_no_twin_of(ruling_id, proposal) }

  same_courses = @rulings.all_with_key(it => it.standing, courses_key(proposal)).to_list()
  (_, twin) = try same_courses.first_where(
    ((id, other)) => id != ruling_id
      and other.proposal.conditions.shares_a_year_with(proposal.conditions)
  )
  twin
}

// rules.stet proves that this is true of every state that the server saves or starts on.
spec fn State.has_no_twins(self) -> Bool {
  every id: Text {
    if @standing_proposal(id) is some(proposal) { @has_no_twin_of(id, proposal) }
  }
}

spec fn State.has_no_twin_of(self, ruling_id: Str, proposal: Proposal) -> Bool {
  every id: Text {
    if id != ruling_id and @standing_proposal(id) is some(other) { not are_twins(proposal, other) }
  }
}

pub proof fn empty_state_has_no_twins() { claim State {}.has_no_twins() }

spec fn State.standing_proposal(self, id: Str) -> Proposal? {
  saved = try @rulings.row(id)
  if saved.status is :waiting | :approved { saved.proposal } else { none }
}

spec fn are_twins(one: Proposal, other: Proposal) -> Bool {
  one.home_id == other.home_id
    and one.outside_ids.sorted() == other.outside_ids.sorted()
    and any year: Year { holds_in(one, year) and holds_in(other, year) }
}

spec fn holds_in(proposal: Proposal, year: Year) -> Bool {
  (proposal.conditions.first_year else year) <= year <= (proposal.conditions.last_year else year)
}

pub fn State.is_in_a_ruling(self, course_id: Int) -> Bool {
  // The rules and the mutations both call this, so only this claim would notice a mistake in it.
  claim result == any id: Text { @rulings.row(id) is some(ruling) and ruling.names(course_id) }

  @rulings.count_by(it => it.course, course_id) > 0
}

// A ruling belongs to the department that teaches its home course.
pub fn State.department_of(self, proposal: Proposal) -> Int? {
  @courses.get(proposal.home_id)?.provider_id
}

pub fn State.is_outside_course(self, course_id: Int) -> Bool {
  @courses.get(course_id) is some(course) and @providers.get(course.provider_id)?.kind == :college
}

// ## The order

pub spec fn State.is_ranked(self, id: Text) -> Bool { @ranks.row(id) is not none }

pub spec fn State.is_above(self, higher: Text, lower: Text) -> Bool {
  @ranks.row(higher) is some(first) and @ranks.row(lower) is some(second) and first < second
}

// rules.stet proves that this is true of every state that the server saves or starts on.
pub spec fn State.has_sound_order(self) -> Bool { @ranks_just_the_approved() and @has_no_ties() }

spec fn State.ranks_just_the_approved(self) -> Bool {
  every id: Text { @is_ranked(id) == (@rulings.row(id)?.status == :approved) }
}

pub spec fn State.has_no_ties(self) -> Bool {
  every one: Text {
    every other: Text {
      if one != other and @is_ranked(one) { @ranks.row(one) != @ranks.row(other) }
    }
  }
}

pub proof fn empty_order_is_sound() { claim State {}.has_sound_order() }

pub fn State.ranked_ids(self) -> List<Text> {
  claim every id: Text { result.has(id) == @is_ranked(id) }
  claim every later in 0..result.size {
    every earlier in 0..later {
      result[earlier] != result[later] and not @is_above(result[later], result[earlier])
    }
  }

  @ranks.all().to_list().sorted_by(((_, rank)) => rank).map(((id, _)) => id)
}
