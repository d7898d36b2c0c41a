// The state of the interface, and what the player can do to it.
import random
import ./computer { Level, is_best_move }
import ./computer_turn { PegLock }
import ./contest { Contest, Player, adds_peg, continues, opens_second_game }
import ./film { Color }
import ./game { Refusal }
import ./grid { Square, square_count }

// The computer's part in a contest.
pub data Seat { player: Player, level: Level }

// A game or a match, and who's playing it.
pub type Sitting {
  pub readonly contest: Contest,
  // This is none when two people play.
  pub readonly computer: Seat?,
  pub readonly cursor: Square = grid.center,
  // Why the last peg wasn't accepted, until something else happens.
  pub readonly refusal: Refusal? = none,
  // Whether the board shows what a peg at the cursor would do.
  pub is_previewing: Bool = false,
  // The squares that the last peg won or lost, until the view has finished flashing them.
  pub swung: List<Square> = [],
  // The contest as it was before each peg that a person pressed.
  earlier: List<Contest> = [],
}
  // The computer keeps its level, and only a swap changes its seat. Only a peg, an undo, a swap or
  // the start of game 2 changes the contest or what undo gives back.
  claim every method { @computer?.level == (old @computer)?.level }
  claim every method except [swap_colors] { @computer == old @computer }
  claim every method except [press_peg, play, undo, swap_colors, start_second_game] {
    @contest == old @contest and @earlier == old @earlier
  }
  // Undo can reach each peg that a person has on the board, and never hands the computer the turn.
  claim @earlier.size == pegs_by_people(@contest, @computer)
  claim every turn, before in @earlier {
    pegs_by_people(before, @computer) == turn and is_persons_turn(before, @computer)
  }
  // Going back only ever takes pegs away.
  claim every turn, before in @earlier {
    continues(@contest, before) and every older in 0..turn { continues(before, @earlier[older]) }
  }

spec fn pegs_by_people(contest: Contest, computer: Seat?) -> Int {
  games_before = contest.game_number() - 1
  seat = computer else return 20 * games_before + contest.game.pegs_played
  color = contest.color_of(seat.player.rival())
  10 * games_before + contest.game.film.pegs.count(peg => peg == color)
}

spec fn is_computers_turn(contest: Contest, computer: Seat?) -> Bool {
  contest.game.pegs_played < 20
    and computer is some(seat)
    and contest.color_of(seat.player) == contest.game.turn()
}

spec fn is_persons_turn(contest: Contest, computer: Seat?) -> Bool {
  contest.game.pegs_played < 20 and not is_computers_turn(contest, computer)
}

// The same players have the same contest, and undo would give both the same earlier ones.
pub spec fn is_same_contest(one: Sitting?, other: Sitting?) -> Bool {
  match (one, other) {
    (some(a), some(b)) =>
      a.contest == b.contest and a.earlier == b.earlier and a.computer == b.computer
    (none, none) => true
    else => false
  }
}

// A person has a peg in the game or match, and its last game isn't over.
pub spec fn is_under_way(sitting: Sitting?) -> Bool {
  current = sitting else return false
  contest = current.contest
  last_game = if contest.is_match { 2 } else { 1 }
  pegs_by_people(contest, current.computer) > 0
    and not (contest.game_number() == last_game and contest.game.pegs_played == 20)
}

// The two ways to leave a sitting for good. A start has no level if it's between friends.
pub type Request = quit | start(Level?)

pub type App {
  // The menu leaves a game or a match as it is until another is started.
  pub sitting: Sitting? = none,
  pub is_menu_open: Bool = true,
  // What the player is being asked to confirm, in front of the menu or the board.
  pub question: Request? = none,
  pub peg_lock: PegLock = :unlocked,
  // The color that the player will start with against the computer.
  pub chosen_color: Color = :red,
  pub is_match_chosen: Bool = false,
  rng: random.Rng,
}

pub fn App.new(seed: u64) -> App { App { rng: random.new(seed) } }

// Starts a game or a match against the computer, or between two people if there's no level.
pub fn App.start(edit self, level: Level?) {
  claim @sitting is some(sitting)
    and sitting.contest.is_match == @is_match_chosen
    and sitting.contest.game_number() == 1
    and sitting.contest.game.pegs_played == 0
    and sitting.computer?.level == level
    and sitting.computer?.player != sitting.contest.player_with(@chosen_color)

  contest = Contest.new(@is_match_chosen)
  player = contest.player_with(@chosen_color.rival())
  @sitting = Sitting { contest, computer: level.map(chosen => Seat { player, level: chosen }) }
  @is_menu_open = false
}

// Does nothing unless it's the computer's turn.
pub fn App.play_for_computer(edit self) {
  claim (@sitting is none) == (old @sitting is none)
  claim if old @sitting is some(before) and @sitting is some(now) {
    if is_computers_turn(before.contest, before.computer) {
      now.contest.game.last_peg is some(square)
        and adds_peg(before.contest, square, now.contest)
        and before.computer is some(seat)
        and is_best_move(before.contest.game, square, seat.level.depth)
        and now.earlier == before.earlier
        and now.computer == before.computer
    } else {
      now == before
    }
  }

  claim terminates
  claim never panics except ["deep recursion"]

  edit sitting = @sitting else return
  level = sitting.computer_to_play() else return
  square = computer.choose(sitting.contest.game, level, edit @rng)
  sitting.play(square) catch refusal { panic("the computer's move was refused: {refusal}") }
}

pub fn Sitting.is_under_way(self) -> Bool {
  claim result == is_under_way(self)

  has_result = @contest.game.is_over() and not @contest.is_between_games()
  not @earlier.is_empty() and not has_result
}

// Returns the computer's level if it's the computer's turn.
pub fn Sitting.computer_to_play(self) -> Level? {
  claim result == if is_computers_turn(@contest, @computer) { @computer?.level } else { none }

  seat = try @computer
  if @contest.game.is_over() { return none }
  if @contest.game.turn() == @contest.color_of(seat.player) { seat.level } else { none }
}

// The cursor stops at the walls.
pub fn Sitting.move_cursor(edit self, right: Int, down: Int) {
  @refusal = none
  target = grid.square_at(grid.column_of(@cursor) + right, grid.row_of(@cursor) + down)
  if target is some(square) { @cursor = square }
}

// Returns the contest as it would be with a peg at the cursor, or none if none can be pressed there
// now.
pub fn Sitting.prospect(self) -> Contest? {
  claim (result is not none)
    == (is_persons_turn(@contest, @computer) and @contest.game.film.pegs[@cursor] is none)
  claim if result is some(next) { adds_peg(@contest, @cursor, next) }

  if @computer_to_play() is none { @contest.after(@cursor) } else { none }
}

// Does nothing while it's the computer's turn.
pub fn Sitting.press_peg(edit self) {
  // A person never moves for the computer.
  claim if is_computers_turn(old @contest, @computer) { self == old self }

  // The contest becomes exactly what the forecast and the preview were made from, or else stays as
  // it is.
  claim if (old self).prospect() is some(next) {
    @contest == next and @earlier == old @earlier + [old @contest] and not @is_previewing
  } else {
    @contest == old @contest and @earlier == old @earlier
  }

  if @computer_to_play() is not none { return }
  @refusal = none
  @play(@cursor) catch refusal {
    @refusal = refusal
    return
  }

  @is_previewing = false
}

fn Sitting.play(edit self, square: Square) {
  claim if succeeds {
    every at in 0..square_count {
      @swung.has(at) == (@contest.game.film.holders[at] != (old @contest).game.film.holders[at])
    }
  }

  before = @contest
  is_by_person = @computer_to_play() is none
  @contest.play(square)
  if is_by_person { @earlier.push(before) }
  @swung.clear()
  for at, holder in @contest.game.film.holders {
    if holder != before.game.film.holders[at] { @swung.push(at) }
  }
}

// Does nothing unless game 1 of a match is over, and still on the board.
pub fn Sitting.start_second_game(edit self) {
  claim if (old @contest).is_between_games() {
    opens_second_game(old @contest, @contest) and @earlier == old @earlier
  } else {
    self == old self
  }

  if not @contest.is_between_games() { return }
  @contest.start_second_game()
  @cursor = grid.center
  @refusal = none
  @is_previewing = false
  @swung.clear()
}

// The person's pegs from game 1 count too. A swap in game 2 would give them the same color twice.
pub fn Sitting.can_swap_colors(self) -> Bool {
  claim result
    == (@computer is some(seat)
      and @contest.game_number() == 1
      and not @contest.game.film.pegs.any(peg => peg == @contest.color_of(seat.player.rival())))

  @computer is not none and @earlier.is_empty()
}

// Begins again with the computer in the person's seat. Does nothing between friends, or once the
// person has a peg.
pub fn Sitting.swap_colors(edit self) {
  claim if (old self).can_swap_colors() {
    @computer?.player != (old @computer)?.player
      and @contest.is_match == (old @contest).is_match
      and @contest.game_number() == 1
      and @contest.game.pegs_played == 0
      and @earlier.is_empty()
      and @refusal is none
  } else {
    self == old self
  }

  claim @cursor == old @cursor and @is_previewing == old @is_previewing

  // It never takes away a person's peg, from either game of a match.
  claim if pegs_by_people(old @contest, old @computer) > 0 { @contest == old @contest }

  // Nobody gets the same color twice in a match, or their rival's squares from game 1.
  claim if (old @contest).game_number() == 2 { @computer == old @computer }

  if not @can_swap_colors() { return }
  @computer = @computer.map(seat => Seat { ..seat, player: seat.player.rival() })
  @contest = Contest.new(@contest.is_match)
  @refusal = none
  @swung.clear()
}

// Takes back the last peg that a person pressed, along with any reply of the computer's. If that
// peg was in game 1, game 2 is forgotten.
pub fn Sitting.undo(edit self) {
  claim if (old @earlier).is_empty() {
    @contest == old @contest
  } else {
    @earlier + [@contest] == old @earlier
  }

  // It takes back just one of a person's pegs, if there is one, and never adds or moves a peg.
  claim pegs_by_people(@contest, @computer) == max(pegs_by_people(old @contest, @computer) - 1, 0)
  claim continues(old @contest, @contest)

  @refusal = none
  @swung.clear()
  if @earlier.pop() is some(before) { @contest = before }
}
