// The state of the interface, and what the player can do to it.
import random { Rng }
import ./firing { recipe }
import ./flame { Element, Wood }
import ./game { Game, Move, is_legal, seeds }
import ./kiln { Piece, is_added }
import ./layout { Bay, Level, Place, places }
import ./opening { Opening }
import ./orders { Order }
import ./pots { Potter }
import ./rivals { Skill }
import ./saved { Saved, Step }
import ./season { Season }

// How many frames the fire is shown for.
const firing_ticks = 70

// How far the game has got. Each stage has a page of its own.
pub type Stage =
  | season_page
  // The season's last page, asking whether to start a new season in place of this one.
  | question
  | loading
  | firing(tick: Size)
  | opening(Opening)
  | takings(Opening)

pub type RulesPage = game | seasons

pub data App {
  stage: Stage = :loading,
  // The page of the rules that covers the stage's own, if any. The game waits meanwhile.
  rules: RulesPage? = :game,
  game: Game,
  // The firings before this one, if it's part of a season.
  season: Season? = none,
  // On the season page, this is the wood that Enter would pick.
  wood: Wood = :mixed,
  orders: List<Order> = [],
  rng: Rng,
  skill: Skill = :apprentice,
  cursor: Place = Place { bay: 0, level: 0 },
  // A position in `choices()`.
  choice: Size = 0,
  // Which of the two the picture shows.
  shown: Element = :heat,
  // Each potter's latest move.
  last_moves: [Move?; 3] = [none; 3],
  // All that has been done since the season or the single game began.
  steps: List<Step> = [],
}

pub fn App.new(seed: Int) -> App {
  var rng = random.new(seed)
  game = Game.new(edit rng)
  var app = App { game, rng }
  app.prepare_turn()
  app
}

// Starts at the page that comes after the season's finished firings.
pub fn App.in_season(season: Season) -> App {
  var app = App {
    stage: :season_page,
    game: season.deal(),
    season,
    wood: if season.wood_picker() is :you {
      season.unused_woods()[0]
    } else {
      season.rivals_wood()
    },
    orders: season.orders(),
    rng: season.reply_rng(0),
  }

  app.prepare_turn()
  app
}

pub fn App.is_season_over(self) -> Bool { @season is some(season) and season.is_over() }

// Returns who is picking the wood, or none if this isn't the time for that.
pub fn App.wood_picker(self) -> Potter? {
  if @stage is :season_page and not @is_season_over() { @season?.wood_picker() } else { none }
}

pub fn App.next_wood(edit self, step: Int) {
  if @wood_picker() != :you { return }
  unused = @season?.unused_woods() else return
  at = unused.find(@wood) else panic("a wood that has burned was offered")
  @wood = unused[(at + step).floor_mod(unused.size)]
}

pub fn App.start_loading(edit self) {
  if @wood_picker() is none { return }
  @stage = :loading
  @steps.push(:wood(@wood))
}

pub fn App.is_your_turn(self) -> Bool { not @game.is_over and @game.mover() is :you }

pub fn App.is_rivals_turn(self) -> Bool { not @game.is_over and @game.mover() is not :you }

// The different pieces in your hand. Pieces that are alike are next to each other.
pub fn App.choices(self) -> List<Piece> {
  var pieces = copy @game.hand(:you)
  pieces.dedup()
  pieces
}

// The move that Enter would try.
pub fn App.proposal(self) -> Move? {
  if not @is_your_turn() { return none }
  Move { piece: @choices()[@choice], place: @cursor }
}

// The game that the loading screen draws, which has your piece in place if it fits.
pub fn App.as_drawn(self) -> Game {
  claim if @proposal() is some(move) and is_legal(@game, move) {
    is_added(@game.kiln.layout, result.kiln.layout, move.piece, @cursor)
  } else {
    result == @game
  }

  var game = copy @game
  if @proposal() is some(move) and @game.refusal(move) is none {
    game.play(move) catch reason { panic("a legal move was refused: {reason}") }
  }

  game
}

// Where the piece that you're holding may go.
pub fn App.free_places(self) -> List<Place> {
  move = @proposal() else return []
  places.filter(place => @game.refusal(Move { ..move, place }) is none)
}

pub fn App.pick(edit self, choice: Size) {
  if not @is_your_turn() { return }
  piece = @choices().get(choice) else return
  @choice = choice
  if piece is :pot(pot) { @shown = recipe(pot.glaze).element }

  from = @cursor
  nearest =
    @free_places().min_by(place => (place.bay - from.bay).abs() + (place.level - from.level).abs())
  if nearest is some(place) { @cursor = place }
}

pub fn App.pick_next(edit self) {
  if @is_your_turn() { @pick((@choice + 1) % @choices().size) }
}

pub fn App.move_cursor(edit self, toward_door: Int, up: Int) {
  bay = Bay.of(@cursor.bay + toward_door) else return
  level = Level.of(@cursor.level + up) else return
  @cursor = Place { bay, level }
}

pub fn App.jump_to_free_place(edit self) {
  @cursor = next_after(@free_places(), @cursor) else return
}

// Returns the next of these places, and goes round to the first after the last.
fn next_after(among: [Place], from: Place) -> Place? {
  among.first_where(place => (place.bay, place.level) > (from.bay, from.level)) else among.first()
}

pub fn App.flip_rules(edit self) {
  @rules = if @rules is none { :game } else { none }
}

pub fn App.next_skill(edit self) { @skill = Skill.all[(Int(@skill) + 1) % Skill.all.size] }

pub fn App.flip_shown(edit self) {
  @shown = if @shown is :heat { :ash } else { :heat }
}

// A move that isn't allowed does nothing, since the screen is already saying why.
pub fn App.place_piece(edit self) {
  // The piece that you hold goes to the cursor, if it's your turn and the rules allow that.
  claim if (old self).proposal() is some(move) and is_legal(old @game, move) {
    is_added(old @game.kiln.layout, @game.kiln.layout, move.piece, old @cursor)
  } else {
    @game == old @game
  }

  // What you were shown is what you get.
  claim @game == (old self).as_drawn()

  // You never play from a rival's hand.
  claim @game.hand(:mei) == (old @game).hand(:mei)
    and @game.hand(:bruno) == (old @game).hand(:bruno)

  if @proposal() is some(move) and @game.refusal(move) is none { @play(move) }
}

pub fn App.play_rival(edit self) {
  claim @game.hand(:you) == (old @game).hand(:you)

  if not @is_rivals_turn() { return }
  if @season is some(season) { @rng = season.reply_rng(@game.turns_taken) }
  @play(rivals.choose(@game, @wood, @orders, @skill, edit @rng))
}

fn App.play(edit self, move: Move) {
  @last_moves[Int(@game.mover())] = move
  @game.play(move) catch reason { panic("a legal move was refused: {reason}") }
  @steps.push(:piece(move))
  @prepare_turn()
}

// Starts your turn holding a piece that has somewhere to go.
fn App.prepare_turn(edit self) {
  if not @is_your_turn() { return }
  piece = @game.legal_moves()[0].piece
  @pick(@choices().find(piece) else panic("a legal piece isn't in your hand"))
}

pub fn App.light_fire(edit self) {
  if @stage is :loading and @game.is_over { @stage = :firing(0) }
}

pub fn App.stoke(edit self) {
  :firing(tick) = @stage else return
  if tick < firing_ticks { @stage = :firing(tick + 1) } else { @let_cool() }
}

pub fn App.let_cool(edit self) {
  claim if old @stage is :firing(_) {
    @stage is :opening(door)
      and door.is_of(@game.kiln.layout, @wood, @orders)
      and door.rows_down == 0
  }

  if @stage is :firing(_) {
    @stage = :opening(Opening.new(@game.kiln.layout, @wood, @orders))
  }
}

// Takes down a row, and points at the best pot behind it.
pub fn App.take_down_row(edit self) {
  if edit @stage is :opening(door) and not door.is_done() {
    door.take_down_row()
    @steps.push(:row)
    best = door.revealed().max_by(outcome => (-outcome.place.level, outcome.price()))
    if best is some(outcome) { @cursor = outcome.place }
  }
}

// Steps through the pots that are in view, level by level from the top.
pub fn App.inspect_next(edit self, step: Int) {
  :opening(door) = @stage else return
  in_view = door.revealed().map(outcome => outcome.place).sorted_by(place => -place.level)
  at = in_view.find(@cursor) else return
  @cursor = in_view[(at + step).floor_mod(in_view.size)]
}

// Once the door is down, switches between the kiln and the takings.
pub fn App.flip_takings(edit self) {
  claim @season == old @season and @steps == old @steps

  @stage = match @stage {
    :opening(door) if door.is_done() => :takings(door)
    :takings(door) => :opening(door)
    else => return
  }
}

pub fn App.start_again(edit self) { self = App { ..App.new(@rng.below(seeds)), skill: @skill } }

// Goes from the takings to the season page. That's the one time that a firing is paid for, since
// there's no way back.
pub fn App.finish_firing(edit self) {
  claim match (old @stage, old @season) {
    (:takings(door), some(before)) if door.is_done() => @stage is :season_page
      and @season is some(after)
      and after.sales.last() is some(sale)
      and after.sales == before.sales + [sale]
      and after.woods == before.woods + [old @wood]
      and door.settled()?.sold == sale.sold
    else => @season == old @season
  }

  :takings(door) = @stage else return
  sale = door.settled() else return
  var season = copy (@season else return)

  // allow(slow-guard): it looks through two woods at most
  season.finish_firing(@wood, sale.sold)
  @turn_to(season, @steps + [:next_firing])
}

pub fn App.ask_for_new_season(edit self) {
  if @is_season_over() { @stage = :question }
}

pub fn App.withdraw_question(edit self) {
  if @stage is :question { @stage = :season_page }
}

pub fn App.start_new_season(edit self) {
  if @season is some(season) and season.is_over() { @turn_to(season.next(), []) }
}

fn App.turn_to(edit self, season: Season, take steps: List<Step>) {
  self = App { ..App.in_season(season), rules: none, skill: @skill, steps }
}

// Returns what's to be saved, which is nothing outside a season.
pub fn App.saved(self) -> Saved? {
  Saved { seed: try @season?.seed, skill: @skill, steps: @steps }
}

// The rules don't allow this step of a saved season. The first is number 1.
pub data IllegalStep { number: Int }

// Takes the saved steps again, and waits on the rules page.
pub fn App.resume(saved: Saved) -> App uses nothing {
  var app = App.in_season(Season.new(saved.seed))
  for at, step in saved.steps {
    app.retake(step)
    if app.steps.size == at { fail IllegalStep { number: at + 1 } }
  }

  App { ..app, rules: :game, skill: saved.skill }
}

// Takes a step as the keys would. One that the rules don't allow isn't added to `steps`.
fn App.retake(edit self, step: Step) {
  match step {
    :wood(wood) => if @wood_picker() is not none and @season?.woods.has(wood) == false {
      @wood = wood
      @start_loading()
    }
    :piece(move) => if @stage is :loading and @game.legal_moves().has(move) {
      if @is_your_turn() { @cursor = move.place }
      @play(move)
    }
    :row => {
      @light_fire()
      @let_cool()
      @take_down_row()
    }
    :next_firing => {
      @flip_takings()
      @finish_firing()
    }
  }
}
