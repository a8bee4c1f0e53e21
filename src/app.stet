// A puzzle for each level, and which of them is on the screen. Each keeps its progress while the
// player looks at another.
import random { Rng }
import ./game { Game }
import ./levels { Level, deal, deal_another, last_level }

pub type App {
  pub readonly level: Level = 1,
  // How many generations down the latest flip's highlight has spread.
  pub readonly fan_depth: Int = 0,
  games: List<Game>,
  rng: Rng,
} where games.size == last_level

pub fn App.new(seed: Int) -> App {
  var rng = random.new(seed)
  games = List.filled_by(last_level, at => Game(deal(at + 1, edit rng)))
  App { games, rng }
}

pub fn App.game(self) -> edit Game { @games[@level - 1] }

pub fn App.solved_count(self) -> Int { @games.count(game => game.is_won()) }

pub fn App.flip(edit self) {
  before = @game().row
  @game().flip()
  if @game().row != before { @fan_depth = 0 }
}

pub fn App.is_fanning(self) -> Bool { @fan_depth < @game().puzzle.automaton.generations }

pub fn App.spread_fan(edit self) { @fan_depth += 1 }

// After the last puzzle comes the first.
pub fn App.next_puzzle(edit self) {
  @level = if @level == last_level { 1 } else { @level + 1 }
}

pub fn App.previous_puzzle(edit self) {
  @level = if @level == 1 { last_level } else { @level - 1 }
}

pub fn App.deal_again(edit self) {
  @games[@level - 1] = Game(deal_another(@level, @game().puzzle, edit @rng))
}
