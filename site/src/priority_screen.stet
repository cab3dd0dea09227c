// Where the registrar puts the book in order.
import icons { Icon }
import extra/sortable { Move, Sortable }
import widgets/menus
import ../../share/ordering
import ../../src/priority { Ranked }
import ./code_search
import ./equivalence { EquivalenceLine }
import ./layout { Shell }
import ./words

// A sortable list draws all of its rows, so a long book has to be narrowed by a search.
const max_rows = 200

view PriorityScreen(edit search: Text = "", edit outranked: Bool = false) at "/priority" in Shell {
  live saved = await Server.priority.list()
  live moves = Server.priority.move.pending.map(call => (call.args.id, call.args.above))
  live order = with_moves(@saved, @moves)
  live index = code_search.index(
    @order,
    text_of: searched_text,
    courses_of: it => words.all_courses(it.ruling.equivalence),
  )
  live found = @index.matching(@search)
  live matching = @found.filter(it => not (@outranked and it.outranked_by is none))
  live shown: List<Ranked> = @matching[..min(@matching.size, max_rows)]

  fn drop(move: Move<Text>) {
    Server.priority.move(
      move.id,
      ordering.next_after_drop(ids(@order), ids(@shown), move.id, move.before),
    )
  }

  <title>"Priority"</title>
  <hgroup>
    <h1>"Priority"</h1>
    <p>
      "Rulings are applied from the top. Drag one to move it, and visitors' results change at once."
    </p>
  </hgroup>
  <div class="row">
    <input
      type="search"
      aria-label="Find a ruling"
      placeholder="Find a course, college or department"
      value={edit @search}
    />
    <label>
      <input type="checkbox" checked={edit @outranked}/>
      "Only the outranked ({@order.count(it => it.outranked_by is not none)})"
    </label>
  </div>
  if @shown.is_empty() {
    <p class="empty">"There are no approved rulings to show."</p>
  }
  <Sortable
    class="order"
    items={@shown}
    id={it => it.ruling.id}
    name={it => words.ruling(it.ruling.equivalence)}
    label="Rulings in order"
    on.move={drop(value)}
  >
    view row(ranked) {
      <RankedRow ranked={ranked} first_id={@order.first()?.ruling.id}/>
    }
  </Sortable>
  if @matching.size > max_rows {
    <p class="muted">
      "These are the first {max_rows} of {@matching.size}. Search to find the rest."
    </p>
  }
}

view RankedRow(ranked: Ranked, first_id: Text?) {
  live ruling = ranked.ruling
  live name = words.ruling(@ruling.equivalence)

  <div class="ranked">
    <span class="rank">"{@ruling.number}"</span>
    <EquivalenceLine equivalence={@ruling.equivalence}/>
    <span class="muted wide-only">{@ruling.equivalence.home.provider}</span>
    <menus.Menu class="ghost icon small more" aria-label="More for {@name}">
      view label() { <Icon name={icons.ellipsis}/> }
      if first_id != @ruling.id {
        <menus.MenuItem on.click={Server.priority.move(@ruling.id, first_id)}>
          "Put first"
        </menus.MenuItem>
      }
      <menus.MenuItem on.click={Server.priority.move(@ruling.id, none)}>"Put last"</menus.MenuItem>
      <menus.MenuLink href="/rulings/{@ruling.id}">"Open the ruling"</menus.MenuLink>
    </menus.Menu>
    if ranked.outranked_by is some(winner) {
      <div class="row outranked">
        <span class="warning">
          "Someone with just these courses gets {words.home_codes(winner.equivalence, " and ")} by ruling {winner.number} instead."
        </span>
        <button class="small" on.click={Server.priority.move(@ruling.id, winner.id)}>
          "Put {@ruling.number} above {winner.number}"
        </button>
      </div>
    }
  </div>
}

fn ids(rulings: [Ranked]) -> List<Text> { rulings.map(it => it.ruling.id) }

// Shows the moves that haven't been saved yet, so that a row stays where it's dropped.
fn with_moves(saved: [Ranked], moves: [(Text, Text?)]) -> List<Ranked> {
  var order = ids(saved)
  for (id, above) in moves {
    if ordering.placed(order, id, above) is some(moved) { order = moved }
  }

  by_id = Map.of(saved, it => (it.ruling.id, it))
  order.filter_map(id => by_id.get(id))
}

fn searched_text(ranked: Ranked) -> Text {
  named = ranked.ruling.equivalence
  "{words.formula(named)} {words.colleges(named)} {named.home.provider} {words.home_titles(named)}"
}
