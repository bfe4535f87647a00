// What a season's file holds. It's just the seed and the choices, so the deals, the orders and the
// money are always worked out again by the rules.
import json { Json }
import ./flame { Wood }
import ./game { Move }
import ./rivals { Skill }

pub type Step = wood(Wood) | piece(Move) | row | next_firing

pub data Saved { seed: Int, skill: Skill, steps: List<Step> }
pub Saved is Json { is_saved = true }

pub proof fn reads_back(saved: Saved) { claim json.try_decode<Saved>(json.encode(saved)) == saved }
