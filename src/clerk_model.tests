// Plays generated histories on the real server and on a clerk's plain lists, and compares the two.
// The proofs would pass a server that refused every step. This wouldn't.
import calls { Edit, Seen }
import json
import server/scenarios { Reply, TestClient, anonymous, kill, start }
import ../share/conditions { Conditions, Grade, Mark, Year }
import ../share/entries { CourseCode, CourseDetails, Marks, OutsideIds, Proposal, ProviderKind }
import ../share/lifecycle { Status, Step }
import ./book
import ./courses
import ./decisions
import ./evaluation
import ./fixtures/accounts { joined }
import ./fixtures/campus { Campus }
import ./main { play }
import ./priority
import ./proposals
import ./rulings
import ./saved_lists

// ## The clerk
// This is written from NOTES.md, and calls none of the server's code.

type Person = mia | registrar | biologist | visitor

data Card { id: Text, proposal: Proposal, status: Status }

data Amendment { ruling_id: Text, course_id: Int, was: CourseDetails, now: CourseDetails }

type Clerk {
  catalog: Map<Int, CourseDetails>,
  cards: List<Card> = [],
  order: List<Text> = [],
  amendments: List<Amendment> = [],
}

// Every ruling here is for Mia's department. Returns none if the step has to be refused.
table status_after(person: Person, step: Step, status: Status) -> Status? {
  :mia       | :revise    | :waiting or :sent_back => :waiting
  :mia       | :withdraw  | :waiting or :sent_back => :withdrawn
  :registrar | :approve   | :waiting               => :approved
  :registrar | :send_back | :waiting               => :sent_back
  :registrar | :retire    | :approved              => :retired
  :registrar | :end       | :approved              => :approved
  _          | _          | _                      => none
}

const worst_first: List<Grade> = [
  :d_minus, :d, :d_plus, :c_minus, :c, :c_plus, :b_minus, :b, :b_plus, :a_minus, :a, :a_plus,
]

fn years(conditions: Conditions) -> List<Int> {
  every_year = List.filled_by(151, at => 1950 + at)
  every_year.filter(
    year => year >= (conditions.first_year else year) and year <= (conditions.last_year else year)
  )
}

fn Card.gives(self) -> List<Int> {
  [some(@proposal.home_id), @proposal.lab_id].filter_map(course => course)
}

// Returns the courses that these awards give, once each.
fn received(awards: [(Int, Card)]) -> List<Int> {
  Set.of(awards.flat_map(((_, card)) => card.gives())).keys()
}

fn Card.accepts(self, mark: Mark?) -> Bool {
  Mark { grade, year } = mark else return false
  if year is some(given) and not years(@proposal.conditions).has(given) { return false }
  match (grade, @proposal.conditions.minimum) {
    (some(:f), _) | (some(:p), some(_)) => false
    (some(given), some(minimum)) =>
      (worst_first.find(given) else 0) >= (worst_first.find(minimum) else 0)
    else => true
  }
}

fn Clerk.has_twin(self, proposal: Proposal, own_id: Text?) -> Bool {
  @cards.any(
    card => card.id != own_id
      and card.status is :waiting | :approved
      and card.proposal.home_id == proposal.home_id
      and card.proposal.outside_ids.sorted() == proposal.outside_ids.sorted()
      and years(card.proposal.conditions).any(year => years(proposal.conditions).has(year))
  )
}

fn Clerk.cards_naming(self, course_id: Int) -> List<Card> {
  @cards.filter(it => it.gives().has(course_id) or it.proposal.outside_ids.has(course_id))
}

fn Clerk.details(self, course_id: Int) -> CourseDetails {
  @catalog.get(course_id) else panic("no course is removed")
}

fn Clerk.correct(edit self, course_id: Int, now: CourseDetails) {
  was = copy @details(course_id)
  if now == was { return }
  @catalog[course_id] = now
  for card in @cards_naming(course_id) {
    @amendments.push(Amendment { ruling_id: card.id, course_id, was, now })
  }
}

fn Clerk.place(edit self, id: Text, above: Text?) {
  @order.retain(other => other != id)
  @order.insert(@order.find_where(other => other == above) else @order.size, id)
}

fn Clerk.book(self) -> List<Card> {
  @order.map(id => @cards.first_where(it => it.id == id) else panic("each id has a card"))
}

// Returns the number and the card of each ruling that's awarded, and the courses that are left.
fn Clerk.cross_off(self, taken: Map<Int, Mark>) -> (List<(Int, Card)>, List<Int>) {
  var awards = List<(Int, Card)>(), left = taken.keys()
  for at, card in @book() {
    Proposal { outside_ids, home_id, .. } = card.proposal
    if received(awards).has(home_id) { continue }
    if not outside_ids.all(course => left.has(course) and card.accepts(taken.get(course))) {
      continue
    }

    left.retain(course => not outside_ids.has(course))
    awards.push((at + 1, card))
  }

  (awards, left)
}

// Returns the id of each near miss that she has begun, the credits that she'd gain by it with the
// lowest grade that it accepts, and whether a better grade would complete another ruling.
fn Clerk.forecasts(self, taken: Map<Int, Mark>) -> List<(Text, Int, Bool)> {
  awards = @cross_off(taken).0
  @book().filter_map(card => {
    Proposal { outside_ids, home_id, conditions, .. } = card.proposal
    if received(awards).has(home_id) { return none }
    if not outside_ids.any(course => taken.has(course)) { return none }
    [lacked] = outside_ids.filter(course => not card.accepts(taken.get(course))) else return none
    soonest = Year.of(try years(conditions).first_where(year => year >= 2027))
    futures = ([Grade.p] + worst_first)
      .map(grade => Mark { grade, year: soonest })
      .filter(mark => card.accepts(mark))
      .map(mark => {
        var afresh = copy taken
        afresh[lacked] = mark
        afresh
      })

    is_unsure = futures.any(future => @completed(future) != @completed(futures[0]))
    (card.id, @credits(@cross_off(futures[0]).0) - @credits(awards), is_unsure)
  })
}

fn Clerk.completed(self, taken: Map<Int, Mark>) -> List<Card> {
  @book().filter(card => card.proposal.outside_ids.all(course => card.accepts(taken.get(course))))
}

fn Clerk.credits(self, awards: [(Int, Card)]) -> Int {
  received(awards).sum(course => @details(course).credits)
}

// ## Histories

// It picks one of a few things, by its remainder.
type Pick = Int where 0 <= it < 60

data Drawn { outside: Pick, home: Pick, lab: Pick, conditions: Pick }

const some_conditions: List<Conditions> = [
  Conditions {},
  Conditions { minimum: :b },
  Conditions { last_year: 2023 },
  Conditions { minimum: :c, first_year: 2023, last_year: 2027 },
  Conditions { first_year: 2028 },
]

const endings: List<Year> = [2023, 2022, 2026, 2027]

type Slip = nothing | code | title | credits

type Action =
  | propose(Drawn)
  | revise(ruling: Pick, drawn: Drawn)
  | withdraw(ruling: Pick)
  | approve(ruling: Pick, above: Pick)
  | send_back(ruling: Pick)
  | end(ruling: Pick, year: Pick)
  | retire(ruling: Pick)
  | move(ruling: Pick, above: Pick)
  | correct(course: Pick, slip: Slip)
  | restart

type History = List<Action> where it.size <= 14

type Scene { campus: Campus, clients: List<TestClient>, clerk: Clerk }

test "the server agrees with a clerk's plain lists" (first: (Drawn, Drawn, Drawn), history: History)
    with scenarios {
  set_time_limit(5m)
  play(() => {
    campus = Campus()
    listed = [ProviderKind.department, :college].flat_map(
      kind => anonymous().send(Server.courses.list(kind))
    )
    var scene = Scene {
      campus,
      clerk: Clerk { catalog: Map.of(listed, course => (course.id, course.details)) },
      clients: [campus.mia, campus.registrar, campus.add_biologist(), joined("val")],
    }

    for taken in scene.transcripts() {
      scene.clients[Int(Person.visitor)].send(
        Server.saved_lists.save(taken.keys(), "Mine", marks: taken)
      )
    }

    opening: List<Action> = [
      :propose(first.0),
      :propose(first.1),
      :propose(first.2),
      :approve(0, 0),
      :approve(1, 1),
    ]
    for action in opening + history {
      scene.act(action)
      scene.compare()
    }
  })
}

fn Scene.act(edit self, action: Action) {
  if action is :restart {
    kill()
    return start([])
  }

  // Everyone tries it, ending with the two who may be allowed.
  for person in Person.all.reversed() {
    match action {
      :propose(drawn) => @propose(person, @proposal(drawn))
      :revise(ruling, drawn) => @take_step(person, :revise, ruling, revised: @proposal(drawn))
      :withdraw(ruling) => @take_step(person, :withdraw, ruling)
      :approve(ruling, above) => @take_step(person, :approve, ruling, above: @neighbor(above))
      :send_back(ruling) => @take_step(person, :send_back, ruling)
      :end(ruling, year) =>
        @take_step(person, :end, ruling, last_year: endings[year % endings.size])
      :retire(ruling) => @take_step(person, :retire, ruling)
      :move(ruling, above) => @move(person, ruling, @neighbor(above))
      :correct(course, slip) => @correct(person, course, slip)
      :restart => {}
    }
  }
}

fn Scene.proposal(self, drawn: Drawn) -> Proposal {
  Campus { a, b, c, math_1, math_2, math_3, .. } = @campus
  choices: List<OutsideIds> = [[a], [a, b], [b], [b, a], [c], [c, a], [b, c], [a, b, c]]
  homes = [math_1, math_2, math_3]
  Proposal {
    outside_ids: choices[drawn.outside % choices.size],
    home_id: homes[drawn.home % 3],
    lab_id: if drawn.lab % 3 == 0 { none } else { homes[(drawn.home + drawn.lab) % 3] },
    conditions: some_conditions[drawn.conditions % some_conditions.size],
  }
}

fn Scene.neighbor(self, pick: Pick) -> Text? { @clerk.order.get(pick % (@clerk.order.size + 1)) }

fn Scene.propose(edit self, person: Person, proposal: Proposal) {
  reply = @clients[Int(person)].post_call(Server.proposals.propose(proposal))
  if person is not :mia { return expect_status(reply, 403) }
  if @clerk.has_twin(proposal, none) { return expect_status(reply, 400) }
  expect_status(reply, 200)
  @clerk.cards.push(Card { id: json.decode<Text>(reply.body), proposal, status: :waiting })
}

fn Scene.take_step(
  edit self,
  person: Person,
  step: Step,
  pick: Pick,
  revised: Proposal? = none,
  above: Text? = none,
  last_year: Year = 2100,
) {
  at = pick % @clerk.cards.size
  card = copy @clerk.cards[at]
  seen = Seen.of(@campus.ruling(card.id))
  var proposal = revised else card.proposal
  client = @clients[Int(person)]
  reply = match step {
    :revise => client.post_call(Server.proposals.revise(card.id, Edit.of(card.proposal, proposal)))
    :withdraw => client.post_call(Server.proposals.withdraw(seen))
    :approve => client.post_call(Server.decisions.approve(seen, above))
    :send_back => client.post_call(Server.decisions.send_back(seen, "No"))
    :retire => client.post_call(Server.decisions.retire(seen, "Outdated"))
    :end => client.post_call(Server.decisions.end(seen, last_year, "Changed"))
    :propose => panic("a proposal has no card yet")
  }

  status = status_after(person, step, card.status) else return expect_status(reply, 403)
  if step is :revise and @clerk.has_twin(proposal, card.id) { return expect_status(reply, 400) }
  if step is :end {
    allowed = years(proposal.conditions)
    if not (allowed.has(last_year) and allowed.has(last_year + 1)) {
      return expect_status(reply, 400)
    }

    proposal.conditions.last_year = last_year
  }

  expect_status(reply, 200)
  @clerk.cards[at] = Card { id: card.id, proposal, status }
  if step is :approve { @clerk.place(card.id, above) }
  if step is :retire { @clerk.order.retain(id => id != card.id) }
}

fn Scene.move(edit self, person: Person, pick: Pick, above: Text?) {
  card = copy @clerk.cards[pick % @clerk.cards.size]
  reply = @clients[Int(person)].post_call(Server.priority.move(card.id, above))
  if person is not :registrar { return expect_status(reply, 403) }
  if card.status is not :approved or above == card.id { return expect_status(reply, 400) }
  expect_status(reply, 200)
  @clerk.place(card.id, above)
}

fn Scene.correct(edit self, person: Person, pick: Pick, slip: Slip) {
  Campus { a, b, c, math_1, math_2, math_3, .. } = @campus
  id = [a, math_1, b, math_2, c, math_3][pick % 6]
  was = copy @clerk.details(id)
  now = match slip {
    :nothing => was
    :code => CourseDetails { ..was, code: CourseCode.of("{was.code}X") else was.code }
    :title => CourseDetails { ..was, title: "{was.title}!" }
    :credits => CourseDetails { ..was, credits: (was.credits + 7) % 31 }
  }

  reply = @clients[Int(person)].post_call(Server.courses.correct(id, Edit.of(was, now)))
  is_theirs = person is :mia or (person is :biologist and [a, b, c].has(id))
  if person is not :registrar and not (is_theirs and @clerk.cards_naming(id).is_empty()) {
    return expect_status(reply, 403)
  }

  expect_status(reply, 200)
  @clerk.correct(id, now)
}

fn expect_status(reply: Reply, status: Int) { expect reply.status() == status }

fn Scene.transcripts(self) -> List<Marks> {
  Campus { a, b, c, .. } = @campus
  blank = Mark {}
  lists: List<List<(Int, Mark)>> = [
    [(a, blank)],
    [(a, blank), (b, blank)],
    [(b, blank), (c, blank)],
    [(a, blank), (b, blank), (c, blank)],
    [
      (a, Mark { grade: :b, year: 2023 }),
      (b, Mark { grade: :c, year: 2024 }),
      (c, Mark { grade: :f }),
    ],
    [(a, Mark { grade: :p, year: 2022 }), (b, Mark { year: 2028 }), (c, Mark { grade: :b_minus })],
  ]
  lists.map(pairs => Map.of_pairs(pairs))
}

fn Scene.compare(self) {
  record = @campus.mia.send(Server.rulings.list()).map(it => it.ruling)
  expect record.map(it => Card { id: it.id, proposal: it.proposal, status: it.status })
    == @clerk.cards
  expect anonymous().send(Server.book.list()).map(it => it.id) == @clerk.order
  expect @campus.registrar.send(Server.priority.list()).map(it => it.ruling.id) == @clerk.order
  for card in @clerk.cards {
    recorded = @campus.mia.send(Server.rulings.detail(card.id)).history.filter_map(line => {
      :correction(made) = line.act else return none
      expect line.name == "Registrar"
      Amendment { ruling_id: card.id, course_id: made.course_id, was: made.was, now: made.now }
    })

    expect recorded == @clerk.amendments.filter(it => it.ruling_id == card.id)
  }

  lists = @clients[Int(Person.visitor)].send(Server.saved_lists.mine()).reversed()
  for at, taken in @transcripts() {
    (awards, left) = @clerk.cross_off(taken)
    found = anonymous().send(Server.evaluation.check(taken.keys(), marks: taken))
    expect found.awards.map(it => (it.number, it.id))
      == awards.map(((number, card)) => (number, card.id))
    expect found.received.map(it => it.course.id) == received(awards)
    expect found.credits == @clerk.credits(awards)
    expect found.unused.map(it => it.course.id) == left
    expect found.near_misses.begun
        .map(it => (it.ruling.id, it.credit_change, it.depends_on_grade))
        .sorted()
      == @clerk.forecasts(taken).sorted()
    expect lists[at].received == found.received.map(it => it.course)
    expect lists[at].credits == found.credits
  }
}
