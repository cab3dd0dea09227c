// The life of a ruling. An adviser proposes it, and may revise or withdraw it until it's approved.
// The registrar approves it or sends it back, and may later end it or retire it. One that's
// ended stays approved, for the years up to its last.
import ./entries { CourseDetails }

pub type Status = waiting | sent_back | approved | withdrawn | retired

pub type Step = propose | revise | withdraw | approve | send_back | retire | end

pub table Step.leads_to(self) -> Status {
  :propose or :revise => :waiting
  :withdraw           => :withdrawn
  :approve or :end    => :approved
  :send_back          => :sent_back
  :retire             => :retired
}

pub table Step.can_follow(self, status: Status) -> Bool {
  :revise or :withdraw   | :waiting or :sent_back => true
  :approve or :send_back | :waiting               => true
  :retire or :end        | :approved              => true
  _                      | _                      => false
}

// This has its own copy of what it shows, since the course and its provider can be removed once a
// revision has dropped the course.
pub data Correction { course_id: Int, provider: Text, was: CourseDetails, now: CourseDetails }

// What a line of a ruling's history records. A correction changes a course, and isn't a step.
pub type Act = step(Step) | correction(Correction)
