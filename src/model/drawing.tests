// Draws a story's next step at random. A change here gives each seed a different story.
import random
import ./library { Model }
import ./step { Action, Step }

// Which plates a story's holds are mostly placed on.
pub type Suspects = any_plate | near_a_loan | awaiting_inspection

// What a story's steps are drawn from. An action that's listed twice comes up twice as often.
pub data Mix { actions: List<Action>, suspects: Suspects = :any_plate }

pub fn draw_step(model: Model, mix: Mix, borrower_count: Int, edit rng: random.Rng) -> Step {
  (action, member) = (mix.actions[rng.below(mix.actions.size)], rng.below(borrower_count))
  all = candidates(model, action, member)
  fitting = all.filter(step => {
    if action is :hold { is_suspect(model, mix.suspects, step.plate) } else { model.allows(step) }
  })

  // One step in four needn't fit, so that refusals are tried too.
  choices = if fitting.is_empty() {
    near_misses(model, all)
  } else if rng.below(4) == 0 {
    all
  } else {
    fitting
  }

  choices[rng.below(choices.size)]
}

// Each way to try the action, whether or not it would be allowed.
fn candidates(model: Model, action: Action, member: Int) -> List<Step> {
  match action {
    // With as many numbers as there are plates, some are of holds that have ended or are to come.
    :lift | :confirm => List.filled_by(model.plates.size, index => {
      hold = index + 1
      Step { action, member, plate: model.holds.get(hold)?.suspect else 1, hold }
    })
    :clear => model.plates.keys().map(plate => {
      oldest = model.holds.keys().filter(id => model.covers(id, plate)).min()
      Step { action, member, plate, hold: oldest else 1 }
    })
    else => model.plates.keys().map(plate => Step { action, member, plate })
  }
}

fn is_suspect(model: Model, suspects: Suspects, number: Int) -> Bool {
  match suspects {
    :any_plate => true
    :near_a_loan => is_near_loan(model, number)
    :awaiting_inspection => model.at(number).status is :awaiting
  }
}

// Whether it's an ancestor of a plate that's reserved or on loan, such a plate, or its daughter.
fn is_near_loan(model: Model, number: Int) -> Bool {
  model.plates.any((it, plate) => {
    plate.status is :reserved | :lent
      and (model.descends_from(it, number) or model.at(number).parent == it)
  })
}

// A member who may not borrow asks for a plate that's free, so that their own limits are what
// refuses them. For any other refusal, one step is as good as another.
fn near_misses(model: Model, steps: [Step]) -> List<Step> {
  near = steps.filter(step => {
    strain = model.at(step.plate).strain
    step.action is :reserve
      and model.free(strain).has(step.plate)
      and not model.has_strain(step.member, strain)
  })

  if near.is_empty() { steps } else { near }
}
