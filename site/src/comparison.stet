// The best plan for one box, beside the best for two.
import ./all_plans { AllPlans }
import ./desk
import ./measures { dollars }
import ./obstacle { has_restrictions }
import ./plans { Plan }

pub view Comparison() {
  live one = desk.options.first_where(plan => plan is :one(_))
  live two = desk.options.first_where(plan => plan is :two(_, _))
  live on_hand = desk.planned.cartons.filter(carton => carton.on_hand > 0)
  live bounds = if has_restrictions(@on_hand, desk.planned) {
    "your services' limits"
  } else {
    "your rates"
  }

  <section class="comparison stack screen-only" aria-label="One box or two">
    <h2 class="verdict" aria-live="polite">{verdict(@one, @two)}</h2>
    <div class="rivals">
      <Rival label="One box" plan={@one}>"Found no box that takes it all within {@bounds}."</Rival>
      <Rival label="Two boxes" plan={@two}>
        if desk.planned.piece_count() == 1 {
          "There's only one piece to send."
        } else {
          "Found no pair that shares it within {@bounds}."
        }
      </Rival>
    </div>
    if desk.planned.may_miss_a_plan() {
      <p class="muted">"With more than five pieces, there may be a cheaper way to pack this."</p>
    }
    if desk.options.size > 1 { <AllPlans/> }
  </section>
}

fn verdict(one: Plan?, two: Plan?) -> Text {
  single = one else return "This order goes in two boxes."
  pair = two else return "This order goes in one box."
  saving = single.cost() - pair.cost()
  if saving > 0.0 { return "Two boxes save you {dollars(saving)}." }
  if saving < 0.0 { return "One box saves you {dollars(-saving)}." }
  "One box or two, it costs the same."
}

// `children` is what to say if there's no such plan.
view Rival(label: Str, plan: Plan?, children: view()) {
  if plan is some(found) {
    <button
      class="plain rival"
      aria-pressed={desk.chosen?.id() == found.id()}
      on.click={desk.choose(found.id())}
    >
      <span class="row">
        <span class="eyebrow">{label}</span>
        if desk.planned.mark_for(found, desk.options) is some(mark) {
          <span class="badge success end">{mark.label}</span>
        }
      </span>
      <strong class="rival-title">{found.title()}</strong>
      <span class="rival-services">"by {found.service_names()}"</span>
      <span class="rival-cost">"{dollars(found.cost())} to pack and send"</span>
      <span class="rival-kept">{outcome(found)}</span>
    </button>
  } else {
    <div class="rival missing">
      <span class="eyebrow">{label}</span>
      <p>children()</p>
    </div>
  }
}

fn outcome(plan: Plan) -> Text {
  kept = desk.sale.kept(plan)
  if kept < 0.0 { "You lose {dollars(-kept)}" } else { "You keep {dollars(kept)}" }
}
