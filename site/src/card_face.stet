// A card as it looks on the board.
import ./card { Card }
import ./store

pub view CardFace(card: Card) {
  <article data-card={card.letter()} class.favorite={store.board.favorite_id == card.id}>
    <header><Letter card={card}/></header>
    <h3 class="headline">{card.words}</h3>
  </article>
}

pub view Letter(card: Card) {
  <span
    class="letter"
    class.favorite={store.board.favorite_id == card.id}
    class.challenger={card.stage == :testing}
  >
    {card.letter()}
  </span>
}
