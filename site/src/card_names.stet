// Lists the names that an ad tool has for a card, with their days.
import ./card { Card }
import ./moves
import ./names { names_of, periods }
import ./store
import ./wording { period_text }

pub view CardNames(card: Card) {
  live listed = names_of(store.board.namings, card.id)

  fn days_text(name: Str) -> Text {
    own = periods(store.board.namings, name).filter(it => it.meaning == :card(card.id))
    own.map(period_text).join("; ")
  }

  if @listed.is_empty() { return }
  <section class="card-names">
    <h3>"Your tool's names for it"</h3>
    <ul class="list">
      for name in @listed {
        <li>
          <div><span>{name}</span><small>{days_text(name)}</small></div>
          <button
            class="small"
            aria-label="Remove {name}"
            on.click={moves.remove_name(name, card.id)}
          >
            "Remove"
          </button>
        </li>
      }
    </ul>
  </section>
}
