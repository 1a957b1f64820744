// The rules in words, and a card for each of the twelve.
import ./apple_view { AppleIcon }
import ./family_ring { FamilyRing }
import ./favors { compost_sap }
import ./game { days_per_winter }
import ./joins { Join }
import ./lore
import ./play
import ./varieties { Variety, twelve }
import ./variety_view { Name, Traits }
import ./words

pub view Almanac() {
  <div class="almanac">
    <div class="lessons"><Lessons/></div>
    <figure><FamilyRing/></figure>
    <section class="pomona">
      <h2>"The twelve"</h2>
      <ul>
        for variety in twelve { <Entry variety={variety}/> }
      </ul>
    </section>
  </div>
}

view Lessons() {
  <section>
    <h2>"Grafting"</h2>
    <p>
      "A twig takes only if it knits with the wood that it touches: its own family, or one next to it in the ring. "
      "The plain tree is a Codlin. Where two woods won't knit, a short "
      <b>"bridge"</b>
      " of a third variety goes in between. "
      "Whatever it grows on, a branch bears its own apple. "
      "At a fork you can "<b>"keep what grows on it"</b>
      ", if the twig knits with the pieces just above it too. Weak wood there makes the whole limb drink less."
    </p>
  </section>
  <section>
    <h2>"Sap"</h2>
    <p>
      "Each fork divides its sap by "<b>"vigor × height × join"</b>". "
      "Vigor is the wood's own, plus one for each branch that it carries. Height is how far it climbs from the fork. "
      "A join counts {Join.seamless.quality}% on the same variety, {Join.sound.quality}% within a family and {Join.fair.quality}% between families, and a bridge has a join at each end."
    </p>
  </section>
  <section>
    <h2>"Growing"</h2>
    <p>
      "Only tips bear. A tip with less than half the sap for an apple is "<b>"starving"</b>
      ", and withers after two such summers in a row. "
      "In winter, a tip that will wither in the coming summer is "<b>"crossed out in black"</b>". "
      "A well-fed branch sprouts, and the more vigorous it is, the sooner. The roots spread every year."
    </p>
  </section>
  <section>
    <h2>"Requests"</h2>
    <p>
      "Each winter the neighbors ask for two of the twelve that grow on your tree, beginning with those that have waited longest. "
      "They want one apple more than the tree would bear if left alone, and all of a variety's tips count. "
      "A request that the harvest fills earns a "
      <b>"favor"</b>
      ", and one that it misses costs nothing. "
      "Filling six wins a ribbon."
    </p>
  </section>
  <section>
    <h2>"Favors"</h2>
    <p>
      "Favors keep from year to year. In winter, one buys "<b>"a helping hand"</b>
      " for a fifth day, once, or a load of "<b>"compost"</b>
      " for {compost_sap} more sap that summer, twice. Undo gives those back. "
      "One also buys "<b>"advice"</b>", which is never given back. "
      "Each winter's first suggestion is free, and so is asking again while the tree and its sap are as they were at the last."
    </p>
  </section>
  <section>
    <h2>"Old Mr. Pell says"</h2>
    <p>
      "“You've {days_per_winter} fine days a winter, so spend them. Put the delicate ones high, and next to each other. "
      "Hang a stone on a bully. If a twig's in the wrong place, take a cutting and move it. "
      "And don't saw off a limb that you'll want in five years.”"
    </p>
  </section>
}

view Entry(variety: Variety) {
  picked = play.album.sum(autumn => autumn.summer().apples(variety))

  <li data-variety={variety.name}>
    <AppleIcon variety={variety}/>
    <div>
      <p><Name variety={variety} is_wish={play.current.garden.wishes().has(variety)}/></p>
      <Traits variety={variety}/>
      if picked > 0 {
        <p class="taste">{lore.taste(variety)}</p>
        <small>"{words.apples(picked)} picked"</small>
      } else {
        <small>"Not tasted yet"</small>
      }
    </div>
  </li>
}
