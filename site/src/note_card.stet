// A card in the notebook about whatever the gardener has in hand.
import browser
import icons { Icon }
import ./bench

// It comes into sight as it opens, and so do any `CardButtons` among its children.
pub view NoteCard(title: Str, children: view()) {
  // A tick or a bridge never shortens the card, or a page that's scrolled to its foot would slip.
  var least_height = 0.0

  // The heading goes last, so that it wins where there's no room for the buttons too.
  task come_into_sight {
    restart on bench.cards_opened

    @least_height = 0.0
    Window.scroll_into_view("card-buttons")
    Window.scroll_into_view("card-heading")
  }

  <section
    id="card"
    class="note-card"
    aria-label={title}
    style.min-height="{@least_height}px"
    on.change={
      card = document.get_element_by_id("card") else return
      @least_height = card.get_bounding_client_rect().height
    }
  >
    <header id="card-heading">
      <h3>{title}</h3>
      <button class="icon ghost small" aria-label="Close" on.click={bench.put_down()}>
        <Icon name={icons.x}/>
      </button>
    </header>
    children()
  </section>
}

// The row of buttons that a card brings into sight. A card has at most one.
pub view CardButtons(children: view(), ...div) {
  <div id="card-buttons" class="row" ...>children()</div>
}
