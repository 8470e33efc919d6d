// The Trace page, where the keeper looks back along a plate's line, and picks the earliest suspect.
import locale
import router
import widgets/toasts
import ../../share/plate { code, Reason }
import ../../src/holds { Choice }
import ./family_tree { FamilyTree }
import ./layout { Shell }
import ./parts { PublicRemark }
import ./roster { MemberLabel }

view TraceScreen(number: Int, report: Text? = none) at "/plates/{number}/hold" in Shell {
  live plan = await Server.holds.plan(number)
  var suspect = number
  live chosen = @plan.choices.first_where(choice => choice.plate.number == @suspect)

  action place(reason: Reason) {
    skip if running

    id = await Server.holds.place(@suspect, reason, report)
    toasts.show("Hold {id} is in place.", kind: :success)
    router.push("/desk")
  }

  <title>"Trace {code(number)}"</title>
  <hgroup>
    <h1>"Trace {code(number)}"</h1>
    <p>
      "Pick the earliest plate of {@plan.strain} that you suspect. It goes on hold with all its descendants."
    </p>
  </hgroup>
  for open in @plan.reports {
    <blockquote class="prose report-quote">
      "“{open.observation}” " <small>"from " <MemberLabel member_id={open.reporter_id}/></small>
    </blockquote>
  }
  <FamilyTree plates={@plan.family} marked={@chosen?.covered else []} current={number} warns/>
  <form class="card long-form" on.submit={place(form)}>
    <fieldset>
      <legend>"Earliest suspect plate"</legend>
      for choice in @plan.choices key choice.plate.number {
        <label class="choice">
          <input
            type="radio"
            aria-label={code(choice.plate.number)}
            checked={@suspect == choice.plate.number}
            on.change={@suspect = choice.plate.number}
          />
          <span>
            <span class="plate-code">{code(choice.plate.number)}</span> <span class="muted">
              " plated {locale.date(choice.plate.plated_on)}"
            </span>
          </span>
        </label>
      }
    </fieldset>
    if @chosen is some(choice) { <Consequences choice={choice}/> }
    <PublicRemark label="Reason" name="reason" required/>
    <footer>
      <button class="danger">"Place the hold"</button>
      <button type="button" on.click={router.push("/plates/{number}")}>"Cancel"</button>
    </footer>
  </form>
}

view Consequences(choice: Choice) {
  <p class="alert" class.warning={choice.clean_left == 0} role="status">
    "This holds {choice.covered.size.with_noun("plate", "plates")}, and leaves the strain with {choice.clean_left.with_noun("clean plate", "clean plates")}."
    " {choice.holder_count.with_noun("member", "members")} will get a notice."
  </p>
}
