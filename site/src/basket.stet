// The twigs that can be grafted this winter.
import ./apple_view { AppleIcon }
import ./bench
import ./frame
import ./game { Game }
import ./joins
import ./lore
import ./note_card { NoteCard }
import ./play
import ./varieties { Variety }
import ./variety_view { Name, Traits }
import ./words

pub view Basket(game: Game) {
  if not game.basket().is_empty() {
    <section class="basket">
      <h4>"Twigs from the neighbors"</h4>
      for twig in game.basket() {
        <button
          class="plain twig"
          aria-label="Pick up {twig.label}"
          disabled={game.days_left() == 0}
          on.click={bench.pick_up(twig)}
        >
          <AppleIcon variety={twig}/>
          <span class="about">
            <span><Name variety={twig} is_wish={game.garden.wishes().has(twig)}/></span>
            <Traits variety={twig}/>
            <small>"{lore.giver(twig)}: "<q>{lore.remark(twig)}</q></small>
          </span>
        </button>
      }
    </section>
  }
}

pub view Cuttings(game: Game) {
  if not game.cuttings().is_empty() {
    <section class="cuttings">
      <h4>"Cuttings from your own tree"</h4>
      for twig in game.cuttings() {
        <button
          class="plain"
          aria-label="Take a cutting of {twig.label}"
          disabled={game.days_left() == 0}
          on.click={bench.pick_up(twig)}
        >
          <AppleIcon variety={twig}/>{twig.label}
        </button>
      }
    </section>
  }
}

pub view TwigCard(twig: Variety) {
  friends = varieties.Family.all.filter(family => joins.are_kin(twig.family, family))
  has_fork = frame.places_above(frame.trunk).any(limb => play.summer.tree.is_fork(limb))

  <NoteCard title="Where does {twig.label} go?">
    <div class="twig">
      <AppleIcon variety={twig}/>
      <span class="about">
        <Traits variety={twig}/>
        <span class="kin">
          "Knits with {words.list(friends.map(family => family.label))} wood."
        </span>
      </span>
    </div>
    <p>
      if not bench.offered.is_empty() {
        "Choose a branch on the tree. Each dashed marker shows the sap that the twig would get there, and green means an apple."
      } else if has_fork {
        "There's nowhere to graft it as a tip without losing an earlier graft. You can still choose a branch to replace."
      } else if play.summer.tree.is_fork(frame.trunk) {
        "There's nowhere to graft it without losing an earlier graft. You can still choose a branch to replace."
      } else {
        "There's nowhere to graft it."
      }
    </p>
    if not joins.are_compatible(:plain, twig) {
      <p>"It won't take on plain wood, so a short bridge of a third variety goes in between."</p>
    }
    if has_fork {
      <p>"At a fork you can keep what grows on it, if the twig knits with that wood too."</p>
    }
  </NoteCard>
}
