// One ruling, with its history and whatever steps this person may take.
import calls
import locale
import widgets/dialog
import ../../share/lifecycle { Status }
import ../../src/priority
import ../../src/proposals
import ../../src/rulings { Detail, Event }
import ./decision_panel { DecisionButtons, Rivals }
import ./equivalence { EquivalenceCards }
import ./layout { Shell }
import ./words

view RulingScreen(id: Text) at "/rulings/{id}" in Shell {
  live detail = await Server.rulings.detail(id)
  live placement = await Server.priority.placement(id)
  live ruling = @detail.ruling
  live home = @ruling.equivalence.home
  live outside_credits = @ruling.equivalence.outside.sum(course => course.details.credits)

  <title>{words.ruling(@ruling.equivalence)}</title>
  <header>
    <hgroup>
      <h1>{words.formula(@ruling.equivalence)}</h1>
      <p class="row">
        <StatusBadge status={@ruling.status}/>
        {@home.provider}
        if @placement.number is some(number) { " · Ruling {number} in the book" }
      </p>
    </hgroup>
    <div class="row">
      <AdviserButtons detail={@detail}/>
      <DecisionButtons detail={@detail} placement={@placement}/>
    </div>
  </header>
  <div class="columns">
    <div class="wide stack">
      <EquivalenceCards equivalence={@ruling.equivalence}/>
      <p class="muted">
        "That's {words.credits(@outside_credits)} outside for {words.home_credits(@ruling.equivalence)} here."
      </p>
      if not @ruling.proposal.rationale.is_blank() {
        <h2>"The department's reasons"</h2>
        <p class="remark">{@ruling.proposal.rationale}</p>
      }
      if @ruling.status is not :withdrawn | :retired { <Rivals placement={@placement}/> }
    </div>
    <History events={@detail.history}/>
  </div>
}

view StatusBadge(status: Status) {
  <span
    class="badge"
    class.success={status is :approved}
    class.warning={status is :waiting}
    class.danger={status is :sent_back}
  >
    {words.status(status)}
  </span>
}

view AdviserButtons(detail: Detail) {
  live decision = calls.deciding_on(detail.ruling)

  action withdraw() {
    skip if running

    is_sure = await dialog.confirm(
      "Withdraw this proposal?",
      detail: "It will stay on record, but can't be revised or approved.",
      accept: "Withdraw it",
      is_destructive: true,
    )
    if is_sure { await Server.proposals.withdraw(@decision.seen) }
  }

  if detail.steps.has(:withdraw) { <button on.click={withdraw()}>"Withdraw"</button> }
  if detail.steps.has(:revise) {
    <a class="button primary" href="/rulings/{detail.ruling.id}/revise">"Revise"</a>
  }
}

view History(events: List<Event>) {
  <div class="stack">
    <h2>"History"</h2>
    <ol class="history">
      for at, entry in events key at {
        <li class.correction={entry.act is :correction(_)}>
          <b>"{words.act(entry.act)} by {entry.name}"</b>
          <small class="muted">{locale.date_time(entry.at)}</small>
          if entry.last_year is some(year) { <p class="remark">"Last year: {year}"</p> }
          if not entry.remark.is_empty() { <p class="remark">{entry.remark}</p> }
          if entry.act is :correction(correction) {
            <p class="remark code">"{correction.was.code} ({correction.provider})"</p>
            for change in words.changes(correction) { <p class="remark">{change}</p> }
          }
        </li>
      }
    </ol>
  </div>
}
