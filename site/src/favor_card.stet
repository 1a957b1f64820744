// The help that a favor buys.
import icons { Icon }
import ./favors { Help, Obstacle, compost_sap }
import ./game { Game }
import ./play

pub view FavorCard(game: Game) {
  <section class="help">
    <h4>"For one favor each"</h4>
    for help in Help.all {
      obstacle = game.obstacle_to(help)
      <div>
        <button
          aria-label="Buy {help.label.lower_ascii()}"
          aria-describedby="about-{help.name}"
          disabled={obstacle is not none}
          on.click={play.buy(help)}
        >
          <Icon name={if help == :hand { icons.hand_helping } else { icons.leaf }}/>{help.label}
        </button>
        <small id="about-{help.name}">{about(help, obstacle)}</small>
      </div>
    }
  </section>
}

table about(help: Help, obstacle: Obstacle?) -> Text {
  :hand    | none                => "A fifth day this winter."
  :compost | none                => "{compost_sap} more sap this summer."
  :hand    | some(:had_the_most) => "Only one a winter."
  :compost | some(:had_the_most) => "Only two loads a winter."
  _        | some(:no_favor)     => "You have no favors."
  _        | some(:not_winter)   => "Only in winter."
}
