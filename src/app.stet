// A puzzle for each level, and which of them is on the screen. Each keeps its progress while the
// player looks at another. The keys can change a game only through App's methods.
import bytes { Bytes }
import random { Rng }
import ./dealer { deal, deal_another }
import ./game { Game, SavedGame, max_saved_flips }
import ./levels { Level, difficulty_of, is_of_level_by_search, is_of_level, last_level }
import ./lock_search { deal_with_target }
import ./puzzle { Puzzle }
import ./rows { Row }

// The two ways to give up an attempt at a puzzle.
pub type Reset = restart | deal

pub type App {
  // The seed that the first puzzles were dealt from.
  pub readonly seed: Int,
  pub readonly level: Level = 1,
  // What the player has been asked to confirm, for the puzzle on the screen.
  pub readonly question: Reset? = none,
  games: List<Game>,
  rng: Rng,
} where games.size == last_level
  claim every level in 1..=last_level { is_of_level(@games[level - 1].puzzle, level) }
  // A puzzle that isn't on the screen keeps all of its progress.
  claim every method {
    every at in 0..last_level { at == old @level - 1 or @games[at] == (old @games)[at] }
  }
  claim every method { @seed == old @seed }
  claim every method except [next_puzzle, previous_puzzle] { @level == old @level }
  // Only a reset can replace a puzzle, and `is_after_reset` says that it has to be a deal.
  claim every method except [request, answer_yes, carry_out] {
    every at in 0..last_level { @games[at].puzzle == (old @games)[at].puzzle }
  }
  // Once a cell has been flipped, the puzzle stays, and so do its count of flips and any win,
  // unless the player says yes.
  claim every pub method except [answer_yes] {
    every at in 0..last_level { @games[at].keeps_progress_of((old @games)[at]) }
  }
  // A question comes only from a request, and never passes to another puzzle.
  claim every method except [request] {
    @question is none or (@question == old @question and @level == old @level)
  }

pub fn seed_or_random(seed: Int?) -> Int { seed else Random.below(Int.max_value()) }

pub fn App.new(seed: Int) -> App {
  claim result.level == 1 and result.seed == seed
  claim every game in result.games { game.is_fresh() and not game.is_won() }

  var rng = random.new(seed)
  games = List.filled_by(last_level, at => Game(deal(at + 1, edit rng)))
  App { seed, games, rng }
}

// Opens on `level`, with `target` in place of the puzzle that the seed deals there.
pub fn App.with_target(seed: Int, level: Level, target: Row) -> App {
  claim if succeeds {
    result.level == level
      and result.question is none
      and result.game().puzzle.target == target
      and result.game().is_fresh()
      and not result.game().is_won()
  }

  claim every met: Puzzle {
    if met.target == target and is_of_level(met, level) { succeeds }
  }

  // The other puzzles, and the deals to come, are those that the seed alone gives.
  claim if succeeds {
    identical(result.rng, App(seed).rng)
      and every at in 0..last_level { at == level - 1 or result.games[at] == App(seed).games[at] }
  }

  var app = App(seed)

  // The locks have a generator of their own, so that the deals to come are still the seed's.
  var rng = random.new(seed)
  app.games[level - 1] = Game(deal_with_target(level, target, edit rng))
  app.level = level
  app
}

// What's kept between runs. A question isn't, since leaving turns it down.
pub data SavedApp { seed: Int, level: Level, games: List<SavedGame>, rng: Rng }
pub SavedApp is Bytes { is_saved = true }

pub fn App.saved(self) -> SavedApp {
  claim @is_saved_as(result)

  SavedApp { seed: @seed, level: @level, games: @games.map(game => game.saved()), rng: @rng }
}

// Returns none for what the rules forbid.
pub fn App.restore(saved: SavedApp) -> App? {
  claim never panics
  claim if result is some(app) { app.is_saved_as(saved) and app.question is none }
  claim every app: App {
    if app.is_saved_as(saved) and app.games.all(game => game.flips_made <= max_saved_flips) {
      result is some(restored) and restored.is_resumed_from(app)
    }
  }

  if saved.games.size != last_level { return none }
  var games = List<Game>()
  for at in 0..last_level {
    game = try Game.restore(difficulty_of(at + 1).automaton, saved.games[at])
    if not is_of_level_by_search(game.puzzle, at + 1) { return none }
    games.push(game)
  }

  App { seed: saved.seed, level: saved.level, games, rng: saved.rng }
}

pub fn App.game(self) -> read Game { @games[@level - 1] }

pub fn App.solved_count(self) -> Int { @games.count(game => game.is_won()) }

pub fn App.move_left(edit self) {
  claim @game().is_after_move((old self).game(), -1)

  @games[@level - 1].move_left()
}

pub fn App.move_right(edit self) {
  claim @game().is_after_move((old self).game(), 1)

  @games[@level - 1].move_right()
}

pub fn App.flip(edit self) {
  claim @game().is_after_flip((old self).game())

  @games[@level - 1].flip()
}

pub fn App.ask_for_hint(edit self) {
  claim @game().is_after_hint((old self).game())

  @games[@level - 1].ask_for_hint()
}

// Asks first if there are flips to lose.
pub fn App.request(edit self, reset: Reset) {
  require @question is none
  claim if (old self).game().flips_made > 0 {
    @question == reset and @has_puzzles_of(old self)
  } else {
    @question is none and @is_after_reset(old self, reset)
  }

  if @game().flips_made > 0 { @question = reset } else { @carry_out(reset) }
}

pub fn App.answer_yes(edit self) {
  claim @question is none
  claim if old @question is some(reset) {
    @is_after_reset(old self, reset)
  } else {
    @has_puzzles_of(old self)
  }

  if @question.take() is some(reset) { @carry_out(reset) }
}

pub fn App.answer_no(edit self) {
  claim @question is none and @has_puzzles_of(old self)

  @question = none
}

fn App.carry_out(edit self, reset: Reset) {
  claim @is_after_reset(old self, reset)

  match reset {
    :restart => @games[@level - 1].restart()
    :deal => @games[@level - 1] = Game(deal_another(@level, @game().puzzle, edit @rng))
  }
}

// After the last puzzle comes the first.
pub fn App.next_puzzle(edit self) {
  require @question is none
  claim @level == old @level % last_level + 1 and @games == old @games

  @level = if @level == last_level { 1 } else { @level + 1 }
}

pub fn App.previous_puzzle(edit self) {
  require @question is none
  claim old @level == @level % last_level + 1 and @games == old @games

  @level = if @level == 1 { last_level } else { @level - 1 }
}

pub fn App.spread_fan(edit self) {
  claim @game().is_after_spread((old self).game())

  @games[@level - 1].spread_fan()
}

spec fn App.is_after_reset(self, before: App, reset: Reset) -> Bool {
  @game().is_fresh() and not @game().is_won() and match reset {
    :restart => @game().puzzle == before.game().puzzle
    :deal => @game().puzzle.target != before.game().puzzle.target
  }
}

// Every game is as it was, and so is what will be dealt next.
spec fn App.has_puzzles_of(self, before: App) -> Bool {
  @games == before.games and identical(@rng, before.rng)
}

spec fn App.is_saved_as(self, saved: SavedApp) -> Bool {
  saved.seed == @seed
    and saved.level == @level
    and identical(saved.rng, @rng)
    and saved.games.size == last_level
    and every at in 0..last_level { saved.games[at] == @games[at].saved() }
}

// All is as it was, except that no question shows and every fan has spread.
spec fn App.is_resumed_from(self, before: App) -> Bool {
  @seed == before.seed
    and @level == before.level
    and @question is none
    and identical(@rng, before.rng)
    and every at in 0..last_level { @games[at].is_resumed_from(before.games[at]) }
}
