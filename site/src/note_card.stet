// A card in the notebook about whatever the gardener has in hand.
import icons { Icon }
import ./bench

pub view NoteCard(title: Str, children: view()) {
  <section class="note-card" aria-label={title}>
    <header id="card-heading">
      <h3>{title}</h3>
      <button class="icon ghost small" aria-label="Close" on.click={bench.put_down()}>
        <Icon name={icons.x}/>
      </button>
    </header>
    children()
  </section>
}
