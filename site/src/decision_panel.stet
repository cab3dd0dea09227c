// What a registrar needs in order to decide on a ruling, and the buttons that do it.
import calls
import icons { Icon }
import router
import widgets/dialog { Dialog }
import widgets/toasts
import ../../share/entries { Reason }
import ../../share/lifecycle { Step }
import ../../src/decisions
import ../../src/priority { Placement }
import ../../src/rulings { Detail }
import ./equivalence { EquivalenceLine }
import ./layout { Field, FormButtons }
import ./words

pub view DecisionButtons(detail: Detail, placement: Placement) {
  live decision = calls.deciding_on(detail.ruling)
  var asking_about: Step? = none

  // If another ruling comes to outrank this one while the screen is open, its box starts unticked.
  var ticked_id: Text? = placement.outranked_by?.id
  live above = if @ticked_id == placement.outranked_by?.id { @ticked_id } else { none }

  action approve() {
    skip if running

    await Server.decisions.approve(@decision.seen, @above)
    finish("The ruling is now in the book.")
  }

  if detail.steps.has(:send_back) {
    <button on.click={@asking_about = :send_back}>"Send back"</button>
  }
  if detail.steps.has(:end) {
    <button on.click={@asking_about = :end}>"End"</button>
  }
  if detail.steps.has(:retire) {
    <button on.click={@asking_about = :retire}>"Retire"</button>
  }
  if detail.steps.has(:approve) {
    if placement.outranked_by is some(winner) {
      <label>
        <input
          type="checkbox"
          checked={@above is not none}
          on.change={@ticked_id = if checked { winner.id } else { none }}
        />
        "Put it above ruling {winner.number}"
      </label>
    }
    // Keep this label fixed. `deciding_on` doesn't stop a button whose label came with the change.
    <button class="primary" on.click={approve()}><Icon name={icons.stamp}/>"Approve"</button>
  }
  if @asking_about == :send_back {
    <ReasonDialog
      heading="Send this back to its department"
      accept="Send it back"
      on.give={
        await Server.decisions.send_back(@decision.seen, value)
        finish("The ruling has been sent back.")
      }
      on.close={@asking_about = none}
    />
  }
  if @asking_about == :end {
    <Dialog aria-label="End this ruling" on.close={@asking_about = none}>
      <form
        on.submit={
          await Server.decisions.end(@decision.seen, form)
          finish("The ruling has been ended.")
        }
      >
        <h2>"End this ruling"</h2>
        <p>
          "It stays in the book, for courses taken in or before its last year. This can't be undone."
        </p>
        <Field label="Last year" name="last_year" inputmode="numeric" required autocomplete="off"/>
        <ReasonField/>
        <FormButtons accept="End it" on.cancel={@asking_about = none}/>
      </form>
    </Dialog>
  }
  if @asking_about == :retire {
    <ReasonDialog
      heading="Take this out of the book for good"
      accept="Retire it"
      on.give={
        await Server.decisions.retire(@decision.seen, value)
        finish("The ruling has been retired.")
      }
      on.close={@asking_about = none}
    />
  }
}

// Goes back to the rulings that are still waiting.
fn finish(message: Str) {
  toasts.show(message, kind: :success)
  router.push("/rulings")
}

view ReasonDialog(heading: Str, accept: Str, on.give: Reason, on.close) {
  action give(reason: Reason) {
    skip if running

    await on.give(reason)
  }

  <Dialog aria-label={heading} on.close={on.close()}>
    <form on.submit={give(form)}>
      <h2>{heading}</h2>
      <ReasonField/>
      <FormButtons accept={accept} on.cancel={on.close()}/>
    </form>
  </Dialog>
}

view ReasonField() {
  <div><label>"Your reason" <textarea name="reason" required></textarea></label></div>
}

pub view Rivals(placement: Placement) {
  <h2>"Competing rulings"</h2>
  if placement.outranked_by is some(winner) {
    <p class="alert warning">
      "While this is below ruling {winner.number}, someone with just these courses gets {words.home_codes(winner.equivalence, " and ")} by that ruling instead."
    </p>
  }
  if placement.rivals.is_empty() {
    <p class="muted">"No other ruling in the book names any of these courses."</p>
  }
  <ul class="list" id="rivals">
    for rival in placement.rivals {
      <li>
        <a class="rank" href="/rulings/{rival.id}" aria-label="Ruling {rival.number}">
          "{rival.number}"
        </a>
        <EquivalenceLine equivalence={rival.equivalence}/>
      </li>
    }
  </ul>
}
