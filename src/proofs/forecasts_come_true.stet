// A proof that a forecast comes true, whichever grade she earns. None of this is ever run.
// The forecasts are made in near_misses.stet.
import ../book { Numbered }
import ../credit { Transcript }
import ../near_misses { NearMiss }
import ../state { State }
import ./lemmas
import ./promises { Prospect }

// Unless a near miss says that it depends on her grade, she gains and loses just what it says, with
// every grade that its ruling accepts. evaluation.check proves `shows_miss` of each that it sends.
pub proof fn holds_for_every_grade(
  db: State,
  taken: Transcript,
  this_year: Int,
  awards: [Numbered],
  miss: NearMiss,
  real: Prospect,
) {
  require db.has_sound_order() and promises.shows_miss(db, taken, this_year, awards, miss)
  require promises.follows(db, taken, this_year, miss, real)

  claim miss.depends_on_grade or promises.foretells(db, awards, miss, real.awards)

  prove every lowest: Prospect {
    if promises.is_forecast(db, taken, this_year, awards, miss, lowest)
        and not miss.depends_on_grade {
      promises.foretells(db, awards, miss, real.awards)
    }
  } by {
    if promises.is_forecast(db, taken, this_year, awards, miss, lowest)
        and not miss.depends_on_grade {
      completes_the_same(db, taken, this_year, awards, miss, lowest, real)
      foretells_the_same(db, real.taken, awards, miss, lowest.awards, real.awards)
    }
  }
}

proof fn completes_the_same(
  db: State,
  taken: Transcript,
  this_year: Int,
  awards: [Numbered],
  miss: NearMiss,
  lowest: Prospect,
  real: Prospect,
) {
  require promises.is_forecast(db, taken, this_year, awards, miss, lowest)
    and not miss.depends_on_grade
  require promises.follows(db, taken, this_year, miss, real)

  claim every id: Text {
    promises.is_complete(db, lowest.taken, id) == promises.is_complete(db, real.taken, id)
  }
}

proof fn foretells_the_same(
  db: State,
  taken: Transcript,
  awards: [Numbered],
  miss: NearMiss,
  first: [Numbered],
  second: [Numbered],
) {
  require db.has_sound_order() and promises.foretells(db, awards, miss, first)
  require promises.are_awards(db, taken, first) and promises.are_awards(db, taken, second)

  claim promises.foretells(db, awards, miss, second)

  lemmas.same_awards(db, db, taken, first, second, first.size + second.size)
  same_gain(db, first, second, first.size)
  filter_same(
    promises.received(awards),
    it => not promises.gives(first, it.course.id),
    it => not promises.gives(second, it.course.id),
  )
}

// By induction on the first `count` awards.
proof fn same_gain(db: State, first: [Numbered], second: [Numbered], count: Int) {
  require 0 <= count <= first.size and first.size == second.size
  require every at, award in first {
    award.id == second[at].id
      and promises.shows_ruling(db, award)
      and promises.shows_ruling(db, second[at])
  }

  claim every id: Int {
    promises.gives(first[..count], id) == promises.gives(second[..count], id)
  }

  claim range_list(0, count)
      .flat_map(at => promises.brought_by(first, at))
      .sum(it => db.courses.row(it.course.id)?.details.credits else 0)
    == range_list(0, count)
      .flat_map(at => promises.brought_by(second, at))
      .sum(it => db.courses.row(it.course.id)?.details.credits else 0)

  if count > 0 { same_gain(db, first, second, count - 1) }
}
