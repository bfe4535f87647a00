import json
import ./helpers { at, hold, random_moves, save_of, take_step, whole_season }
import ./pots { Pot }

fn App.after_coming_back(self) -> App {
  App.resume(json.decode_saved<Saved>(json.encode(save_of(self))))
}

fn expect_same(one: App, other: App) {
  expect one.season == other.season and one.game == other.game and one.stage == other.stage
  expect one.wood == other.wood and one.orders == other.orders and one.saved() == other.saved()
  expect one.cursor == other.cursor and one.last_moves == other.last_moves
}

// Plays two seasons side by side, and leaves one of them after every step.
fn play_both(seed: Int, skill: Skill) {
  var staying = App { ..App.in_season(Season.new(seed)), skill }
  var leaving = staying.after_coming_back()
  while not staying.is_season_over() {
    take_step(edit staying)
    take_step(edit leaving)
    leaving = leaving.after_coming_back()
    expect leaving.rules == :game
    expect_same(staying, leaving)
  }

  staying.start_new_season()
  leaving.start_new_season()
  expect_same(staying, leaving.after_coming_back())
  expect staying.steps.is_empty()
}

test "leaving after every step changes nothing against masters" {
  set_time_limit(120s)
  play_both(8, :master)
}

test "leaving after every step changes nothing in any season" (seed: Int) {
  set_time_limit(120s)
  play_both(seed, :apprentice)
}

test "leaving at the takings pays nothing twice" {
  var app = App.in_season(Season.new(8))
  while not (app.stage is :opening(door) and door.is_done()) { take_step(edit app) }
  var leaving = copy app
  for _ in 0..2 {
    leaving.flip_takings()
    leaving = leaving.after_coming_back()
  }

  take_step(edit app)
  take_step(edit leaving)
  expect app.season?.sales.size == 1
  expect_same(app, leaving)
}

test "a step of another kind than the one that's due is refused, and so is any after the last" {
  set_time_limit(120s)
  good = save_of(whole_season(8))
  spare_wood = whole_season(8).wood
  for done in 0..=good.steps.size {
    due = good.steps.get(done)
    var wrong: List<Step> = [:row, :next_firing]
    if due is not some(:wood(_)) { wrong.push(:wood(spare_wood)) }
    if good.steps[done..].first_where(step => step is :piece(_)) is some(next) { wrong.push(next) }
    for step in wrong.filter(step => step != due) {
      expect refused_step(good, done, step) == done + 1
    }
  }
}

// Returns the number of the step that's refused, when this one follows so many good ones.
fn refused_step(good: Saved, done: Size, step: Step) -> Int? {
  _ = App.resume(Saved { ..good, steps: good.steps[..done] + [step] }) catch e { return e.number }
  none
}

test "a wood can't burn twice, but a rival may have picked any other" {
  good = save_of(whole_season(8))
  done = 1 + (good.steps.find(:next_firing) else panic("no firing was finished"))
  step = Step.wood(each(Wood.all))
  expect refused_step(good, done, step) == if step == good.steps[0] { done + 1 } else { none }
}

test "a pot is refused if it stands on nothing, is in a closed bay or isn't the mover's" {
  good = save_of(whole_season(8))
  dealt = Season.new(8).deal()
  :pot(pot) = dealt.hand(dealt.first)[0] else panic("the first piece isn't a pot")
  owner = each(Potter.all)
  label = each("A1", "A2", "C1")
  step = Step.piece(Move { piece: :pot(Pot { ..pot, owner }), place: at(label) })
  expect refused_step(good, 1, step)
    == if owner == dealt.first and label == "A1" { none } else { 2 }
}

test "the game that's drawn is the one that Enter would leave" (seed: Int, cursor: Place) {
  var app = App.new(seed)
  for move in random_moves(seed) {
    if app.is_your_turn() { hold(edit app, move) }
    for held_at in [move.place, cursor] {
      var held = App { ..app, cursor: held_at }
      drawn = held.as_drawn()
      held.place_piece()
      expect drawn == held.game
    }

    app.play(move)
  }
}
