// How a member reports contamination.
import widgets/toasts
import ../../share/plate { code }
import ../../src/reports
import ./parts { FormButton }

pub view ReportButton(number: Int, has_reported: Bool) {
  var is_open = false

  if has_reported {
    <span class="badge warning">"You've reported this"</span>
    return
  }

  // allow(unchecked-edit): this only adds a report
  <FormButton
    label="Report contamination"
    title="Report contamination on {code(number)}"
    accept="Send the report"
    is_open={edit @is_open}
    on.submit={
      await Server.reports.send(number, form)
      toasts.show("The keeper has your report. Keep the plate sealed.", kind: :success)
      @is_open = false
    }
  >
    <div>
      <label>
        "What did you see?"
        <textarea
          name="observation"
          aria-label="What did you see?"
          placeholder="Its color, its smell, where it began and when"
          required
        ></textarea>
        <small>"Only the keeper sees this, or that it came from you."</small>
      </label>
    </div>
  </FormButton>
}
