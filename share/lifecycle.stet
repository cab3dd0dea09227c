// The life of a ruling. An adviser proposes it, and may revise or withdraw it until it's approved.
// The registrar approves it or sends it back, and may later retire it.

pub type Status = waiting | sent_back | approved | withdrawn | retired

pub type Step = propose | revise | withdraw | approve | send_back | retire

pub table Step.leads_to(self) -> Status {
  :propose or :revise => :waiting
  :withdraw           => :withdrawn
  :approve            => :approved
  :send_back          => :sent_back
  :retire             => :retired
}

pub table Step.can_follow(self, status: Status) -> Bool {
  :revise or :withdraw   | :waiting or :sent_back => true
  :approve or :send_back | :waiting               => true
  :retire                | :approved              => true
  _                      | _                      => false
}
