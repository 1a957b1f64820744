// The game in progress, which is kept in the browser.
import storage
import ./game { Game }
import ./garden { Garden }

fn fresh_game() -> Game { Game(Garden { seed: u32(Random.below(1_000_000)) }) }

var first_game = fresh_game()

live saved = storage.slot("game", @first_game)

pub live game = @saved.value
pub live forecast = @game.forecast(@game.tree())
