// A small university for scenes to start from.
import calls { Seen }
import server/scenarios { TestClient, anonymous }
import ../share/conditions { Conditions }
import ../share/entries { CourseCode, CourseDetails, CourseTitle, Credits, OutsideIds, Proposal }
import ./account { signed_in }
import ./book
import ./courses
import ./decisions
import ./people { invited }
import ./proposals
import ./providers
import ./rulings { Ruling }

// Mia advises for mathematics. The first three courses are her department's, and the rest are
// Harbor College's. Their credits all differ, so that a wrong total shows.
pub data Campus {
  registrar: TestClient,
  mia: TestClient,
  math: Int,
  harbor: Int,
  math_1: Int,
  math_2: Int,
  math_3: Int,
  a: Int,
  b: Int,
  c: Int,
}

pub fn Campus.new() -> Campus {
  registrar = signed_in("registrar")
  math = registrar.send(Server.providers.add(:department, "Mathematics"))
  harbor = registrar.send(Server.providers.add(:college, "Harbor College"))
  Campus {
    registrar,
    mia: invited("mia", :adviser, math).0,
    math,
    harbor,
    math_1: add_course(registrar, math, "MATH 1", "Precalculus", 3),
    math_2: add_course(registrar, math, "MATH 2", "Calculus", 5),
    math_3: add_course(registrar, math, "MATH 3", "Statistics", 4),
    a: add_course(registrar, harbor, "HC A", "Limits", 10),
    b: add_course(registrar, harbor, "HC B", "Derivatives", 20),
    c: add_course(registrar, harbor, "HC C", "Chance", 30),
  }
}

pub fn add_course(
  person: TestClient,
  provider_id: Int,
  code: CourseCode,
  title: CourseTitle,
  credits: Credits,
) -> Int {
  person.send(Server.courses.add(provider_id, CourseDetails { code, title, credits }))
}

// Returns Ben, who advises for another department.
pub fn Campus.add_biologist(self) -> TestClient {
  invited("ben", :adviser, @registrar.send(Server.providers.add(:department, "Biology"))).0
}

// Has Mia propose a ruling, and returns its id.
pub fn Campus.propose(
  self,
  outside_ids: OutsideIds,
  home_id: Int,
  conditions: Conditions = Conditions {},
  lab_id: Int? = none,
) -> ignorable Text {
  @mia.send(Server.proposals.propose(Proposal { outside_ids, home_id, conditions, lab_id }))
}

pub fn Campus.ruling(self, id: Str) -> Ruling { @registrar.send(Server.rulings.detail(id)).ruling }

// Puts a ruling last in the book, and returns its id.
pub fn Campus.enact(
  self,
  outside_ids: OutsideIds,
  home_id: Int,
  conditions: Conditions = Conditions {},
  lab_id: Int? = none,
) -> ignorable Text {
  id = @propose(outside_ids, home_id, conditions, lab_id)
  @registrar.send(Server.decisions.approve(Seen.of(@ruling(id)), none))
  id
}

pub fn book_ids() -> List<Text> { anonymous().send(Server.book.list()).map(entry => entry.id) }

// The same campus, with more courses, whose codes are numbered like a real catalog's.
pub data Harbor {
  campus: Campus,
  mat_140: Int,
  mat_141: Int,
  mat_142: Int,
  math_101: Int,
  math_102: Int,
  math_104: Int,
  math_202: Int,
}

pub fn Harbor.new() -> Harbor {
  campus = Campus()
  Harbor {
    campus,
    mat_140: add_course(campus.mia, campus.harbor, "MAT 140", "Functions", 3),
    mat_141: add_course(campus.mia, campus.harbor, "MAT 141", "Sequences", 3),
    mat_142: add_course(campus.mia, campus.harbor, "MAT 142", "Series", 3),
    math_101: add_course(campus.mia, campus.math, "MATH 101", "Algebra", 3),
    math_102: add_course(campus.mia, campus.math, "MATH 102", "Geometry", 3),
    math_104: add_course(campus.mia, campus.math, "MATH 104", "Analysis", 4),
    math_202: add_course(campus.mia, campus.math, "MATH 202", "Topology", 4),
  }
}
