// These tests break each rule in rules.stet on purpose. The mutations never do, so nothing else
// would notice if a rule were weakened or removed.

const math = 1
const biology = 2
const harbor = 3
const calculus = 10
const harbor_calculus = 20

// Mia advises for mathematics, and Ben for biology. Val was an adviser and has been demoted, but
// her row was left behind.
fn sample_state() -> State {
  var sample = State {}
  sample.providers.insert(math, Provider { kind: :department, name: "Mathematics" })
  sample.providers.insert(biology, Provider { kind: :department, name: "Biology" })
  sample.providers.insert(harbor, Provider { kind: :college, name: "Harbor" })
  sample.advisers.insert("mia", math)
  sample.advisers.insert("ben", biology)
  sample.advisers.insert("val", math)
  sample.courses.insert(calculus, course(math, "MATH 1"))
  sample.courses.insert(harbor_calculus, course(harbor, "MAT 1"))
  sample
}

fn course(provider_id: Int, code: entries.CourseCode) -> Course {
  Course { provider_id, details: CourseDetails { code, title: "A course", credits: 3 } }
}

const cast: List<(Text, Role)> = [
  ("registrar", :registrar), ("mia", :adviser), ("ben", :adviser), ("val", :visitor),
]

// Returns the names of everyone whom the rules let make this edit.
fn who_may(make_edit: fn(edit State)) -> Text {
  before = sample_state()
  var after = copy before, allowed = List<Text>()
  make_edit(edit after)
  for (name, role) in cast {
    var tx = saved_state.fake_tx(name, Moment.epoch(), role.rank())
    saved_state.run_rules(before, after, edit tx)
    if tx.broken_rule is none { allowed.push(name) }
  }

  allowed.join(" ")
}

test "only a registrar names someone else, or gives an adviser their department" {
  expect who_may(db => db.names.put("val", "Val")) == "registrar val"
  expect who_may(db => db.advisers.put("ben", math)) == "registrar"
  expect who_may(db => db.advisers.remove("ben")) == "registrar"
}

test "only a registrar changes a provider, though an adviser may add a college" {
  expect who_may(db => db.providers.put(9, Provider { kind: :college, name: "New" }))
    == "registrar mia ben"
  expect who_may(db => db.providers.put(9, Provider { kind: :department, name: "New" }))
    == "registrar"
  expect who_may(db => db.providers.put(harbor, Provider { kind: :college, name: "New" }))
    == "registrar"
  expect who_may(db => db.providers.put(harbor, Provider { kind: :department, name: "Harbor" }))
    == ""
}

test "an adviser changes no other department's course, and no course moves" {
  expect who_may(db => db.courses.put(99, course(math, "NEW 1"))) == "registrar mia"
  expect who_may(db => db.courses.put(99, course(harbor, "NEW 1"))) == "registrar mia ben"
  expect who_may(db => db.courses.put(calculus, course(biology, "MATH 1"))) == ""
}

test "each course and adviser has a provider that exists" {
  expect who_may(db => db.courses.put(99, course(98, "NEW 1"))) == ""
  expect who_may(db => db.advisers.put("mia", harbor)) == ""
  expect who_may(db => db.providers.remove(each(harbor, biology))) == ""
}
