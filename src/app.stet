// A puzzle for each level, and which of them is on the screen. Each keeps its progress while the
// player looks at another. The keys can change a game only through App's methods.
import random { Rng }
import ./game { Game }
import ./levels { Level, deal, deal_another, is_of_level, last_level }

pub type App { pub readonly level: Level = 1, games: List<Game>, rng: Rng }
  where games.size == last_level
  claim every level in 1..=last_level { is_of_level(@games[level - 1].puzzle, level) }
  // A puzzle that isn't on the screen keeps all of its progress.
  claim every method {
    every at in 0..last_level { at == old @level - 1 or @games[at] == (old @games)[at] }
  }
  claim every method except [next_puzzle, previous_puzzle] { @level == old @level }
  // Only a new deal replaces a puzzle.
  claim every method except [deal_again] {
    every at in 0..last_level { @games[at].puzzle == (old @games)[at].puzzle }
  }
  // Once a cell has been flipped, the puzzle stays, and so do its count of flips and any win.
  claim every method {
    every at in 0..last_level { @games[at].keeps_progress_of((old @games)[at]) }
  }

pub fn App.new(seed: Int) -> App {
  claim result.level == 1
  claim every game in result.games { game.is_fresh() and not game.is_won() }

  var rng = random.new(seed)
  games = List.filled_by(last_level, at => Game(deal(at + 1, edit rng)))
  App { games, rng }
}

pub fn App.game(self) -> read Game { @games[@level - 1] }

pub fn App.solved_count(self) -> Int { @games.count(game => game.is_won()) }

pub fn App.move_left(edit self) {
  claim @game().is_after_move((old self).game(), -1)

  @games[@level - 1].move_left()
}

pub fn App.move_right(edit self) {
  claim @game().is_after_move((old self).game(), 1)

  @games[@level - 1].move_right()
}

pub fn App.flip(edit self) {
  claim @game().is_after_flip((old self).game())

  @games[@level - 1].flip()
}

pub fn App.ask_for_hint(edit self) {
  claim @game().is_after_hint((old self).game())

  @games[@level - 1].ask_for_hint()
}

pub fn App.restart(edit self) {
  claim @game().is_fresh() and not @game().is_won()

  @games[@level - 1].restart()
}

pub fn App.deal_again(edit self) {
  claim @game().is_fresh() and not @game().is_won()
  claim @game().puzzle.target != (old self).game().puzzle.target

  @games[@level - 1] = Game(deal_another(@level, @game().puzzle, edit @rng))
}

// After the last puzzle comes the first.
pub fn App.next_puzzle(edit self) {
  claim @level == old @level % last_level + 1 and @games == old @games

  @level = if @level == last_level { 1 } else { @level + 1 }
}

pub fn App.previous_puzzle(edit self) {
  claim old @level == @level % last_level + 1 and @games == old @games

  @level = if @level == 1 { last_level } else { @level - 1 }
}

pub fn App.spread_fan(edit self) {
  claim @game().is_after_spread((old self).game())

  @games[@level - 1].spread_fan()
}
