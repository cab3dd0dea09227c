import server/scenarios { TestClient, anonymous }
import ./fixtures/accounts { invited, joined, signed_in }
import ./main { play }

fn details(code: CourseCode) -> CourseDetails {
  CourseDetails { code, title: "A course", credits: 3 }
}

fn codes(kind: ProviderKind) -> List<Text> {
  anonymous().send(Server.courses.list(kind)).map(it => "{it.provider} {it.details.code}")
}

test "courses are listed in order, and a college uses each code once" with scenarios {
  play(() => {
    registrar = signed_in("registrar")
    pine = registrar.send(Server.providers.add(:college, "Pine"))
    harbor = registrar.send(Server.providers.add(:college, "Harbor"))
    _ = registrar.send(Server.courses.add(pine, details("MAT 10")))
    _ = registrar.send(Server.courses.add(harbor, details(" mat  10")))
    id = registrar.send(Server.courses.add(harbor, details("MAT 9")))
    expect codes(:college) == ["Harbor MAT 9", "Harbor MAT 10", "Pine MAT 10"]
    expect codes(:department).is_empty()

    taken = "MAT 10 is already listed, as A course."
    expect registrar.send(Server.courses.add(harbor, details("Mat-10"))) fails e
      and e.message == taken
    change = Edit.of(details("MAT 9"), details("MAT10"))
    expect registrar.send(Server.courses.correct(id, change)) fails e and e.message == taken
    expect registrar.send(Server.courses.add(999, details("MAT 1"))) fails e
      and e.kind is :not_found
  })
}

test "a code that's copied from a web page or a PDF isn't taken for a new course" with scenarios {
  play(() => {
    registrar = signed_in("registrar")
    math = registrar.send(Server.providers.add(:department, "Mathematics"))
    _ = registrar.send(Server.courses.add(math, details("MATH-101")))
    copied = details(each("MATH\u{2011}101", "MATH\u{202f}101", "MATH-101\u{200b}"))
    expect registrar.send(Server.courses.add(math, copied)) fails e
      and e.message == "MATH-101 is already listed, as A course."
  })
}

test "a code is saved in capitals, in any alphabet" with scenarios {
  play(() => {
    registrar = signed_in("registrar")
    laval = registrar.send(Server.providers.add(:college, "Laval"))
    _ = registrar.send(Server.courses.add(laval, details("géo 101")))
    expect codes(:college) == ["Laval GÉO 101"]
  })
}

test "the catalog offers each person just what the server allows them" with scenarios {
  play(() => {
    registrar = signed_in("registrar")
    math = registrar.send(Server.providers.add(:department, "Mathematics"))
    biology = registrar.send(Server.providers.add(:department, "Biology"))
    harbor = registrar.send(Server.providers.add(:college, "Harbor"))
    ((mia, _), val) = (invited("mia", :adviser, math), joined("val"))
    for provider_id in [math, biology, harbor] {
      _ = registrar.send(Server.courses.add(provider_id, details("A 1")))
      expect_rights(val, provider_id, may: false)
      expect_rights(mia, provider_id, may: provider_id != biology)
      expect_rights(registrar, provider_id, may: true)
    }
  })
}

fn expect_rights(person: TestClient, provider_id: Int, may: Bool) {
  offered = person.send(Server.courses.offering(provider_id))
  ListedCourse { course, may_change, may_remove } = offered.courses[0]
  expect offered.may_add == may and may_change == may and may_remove == may

  status = if may { 200 } else { 403 }
  change = Edit.of(course.details, course.details)
  expect person.post_call(Server.courses.correct(course.id, change)).status() == status
  expect person.post_call(Server.courses.remove(Seen.of(course))).status() == status
  expect person.post_call(Server.courses.add(provider_id, course.details)).status() == status
}
