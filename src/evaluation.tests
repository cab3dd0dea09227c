// What the server replies to a visitor's ticks. result.tests has what she then reads.
import calls { Seen }
import server/scenarios
import ./decisions
import ./fixtures/campus { Campus, add_course, result_for, result_with }
import ./main { play }
import ./priority
import ./proposals

with scenarios

test "the order decides which ruling gets a course" {
  play(() => {
    campus = Campus()
    single = campus.enact([campus.a], campus.math_1)
    pair = campus.enact([campus.a, campus.b], campus.math_2)
    before = result_for([campus.a, campus.b])
    expect before.awards.map(award => award.id) == [single] and before.credits == 3
    expect before.unused.map(it => (it.course.id, it.why)) == [(campus.b, :passed_over)]
    expect before.passed_over.map(it => (it.ruling.id, it.winner.id)) == [(pair, single)]

    campus.registrar.send(Server.priority.move(pair, single))
    after = result_for([campus.a, campus.b])
    expect after.awards.map(award => award.id) == [pair] and after.credits == 5
    expect after.unused.is_empty()
  })
}

test "a ruling that isn't approved plays no part in a result" {
  play(() => {
    campus = Campus()
    with_no_rulings = result_for([campus.a])
    expect with_no_rulings.unused.map(it => it.why) == [:no_ruling]

    sent_back = campus.ruling(campus.propose([campus.a], campus.math_1))
    campus.registrar.send(Server.decisions.send_back(Seen.of(sent_back), "No"))
    withdrawn = campus.ruling(campus.propose([campus.a], campus.math_1))
    campus.mia.send(Server.proposals.withdraw(Seen.of(withdrawn)))
    retired = campus.ruling(campus.enact([campus.a], campus.math_1))
    campus.registrar.send(Server.decisions.retire(Seen.of(retired), "No"))
    campus.propose([campus.a], campus.math_1)
    campus.propose([campus.a, campus.b], campus.math_2)
    expect result_for([campus.a]) == with_no_rulings
  })
}

test "a course that's ticked twice counts once, and other ids not at all" {
  play(() => {
    campus = Campus()
    campus.enact([campus.a], campus.math_1)
    campus.enact([campus.a], campus.math_2)
    expect result_for([campus.a, campus.a, campus.math_3, -1, 999]) == result_for([campus.a])
    expect result_for([campus.a]).credits == 3
  })
}

test "unused courses are listed by code, however they were ticked" {
  play(() => {
    campus = Campus()
    ten = add_course(campus.mia, campus.harbor, "HC 10", "Series", 3)
    nine = add_course(campus.mia, campus.harbor, "HC 9", "Sequences", 3)
    found = result_for([campus.b, ten, campus.a, nine])
    expect found.unused.map(it => it.course.details.code) == ["HC 9", "HC 10", "HC A", "HC B"]
  })
}

test "an unused course gets the first reason that fits" {
  play(() => {
    campus = Campus()
    Campus { a, b, c, .. } = campus
    expect result_with([(a, Mark { grade: :f }), (b, Mark { grade: :d })]).unused.map(it => it.why)
      == [:failed, :no_ruling]

    campus.enact([c], campus.math_1)
    strict = campus.enact([a], campus.math_2, Conditions { minimum: :b })
    pair = campus.enact([a, b], campus.math_3, Conditions { minimum: :c })
    campus.enact([a], campus.math_1, Conditions { minimum: :a, last_year: 2000 })
    last = campus.enact([a], campus.math_1, Conditions { first_year: 2020 })
    why = result_with([(a, Mark { grade: :d, year: 2010 })]).unused[0].why
    :not_accepted(naming) = why else panic("no ruling accepts it")
    expect naming.map(it => it.number) == [2, 3, 4, 5]
    expect [naming[0].id, naming[1].id, naming[3].id] == [strict, pair, last]

    expect result_with([(a, Mark { grade: :c, year: 2010 })]).unused[0].why is :needs_partner
    passed = result_with([(a, Mark { grade: :c, year: 2020 }), (c, Mark {})])
    expect passed.unused[0].why is :passed_over
    expect passed.passed_over.map(it => it.ruling.id) == [last]
  })
}
