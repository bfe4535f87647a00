// The phrases that more than one screen uses. No screen imports another.
import ./firing { recipe }
import ./picture { glaze_mark }
import ./pots { Glaze, Potter, Shape }

// As in "▲urn".
pub fn pot_label(glaze: Glaze, shape: Shape) -> Text { "{glaze_mark(glaze)}{shape.name}" }

// As in "▲ copper wants fierce heat".
pub fn glaze_wants(glaze: Glaze) -> Text { "{glaze_mark(glaze)} {glaze.name} wants {glaze.wants}" }

// Where each grade begins.
pub fn grade_marks(glaze: Glaze) -> Text {
  marks = recipe(glaze)
  if glaze is :celadon {
    "plain ≤{marks.plain} heat; if shielded, fine ≤{marks.fine}, prize ≤{marks.prize}"
  } else {
    "plain {marks.plain}+, fine {marks.fine}+, prize {marks.prize}+"
  }
}

// Says who won the firing or the season. Potters who tie share the win.
pub fn verdict(contest: Str, made: fn(Potter) -> Int) -> Text {
  best = Potter.all.filter(potter => Potter.all.all(other => made(potter) >= made(other)))
  amount = made(best[0])
  match best {
    [:you] => "You win the {contest} with ${amount}!"
    [rival] =>
      "{rival.title} wins the {contest} with ${amount}, ${amount - made(:you)} more than you."
    [one, other] => "{one.title} and {other.title} share the {contest}, with ${amount} each."
    else => "All three share the {contest}, with ${amount} each."
  }
}
