// Small pieces that several screens draw.
import locale
import time
import widgets/dialog
import ../../share/plate { code, Medium, Status }
import ../../src/entries { Entry }
import ./layout { Field }

pub view PlateLink(number: Int) {
  <a class="plate-code" href="/plates/{number}">{code(number)}</a>
}

pub view StatusBadge(plate: Entry) {
  <span class="badge {tone(plate.status)}">{plate.status.label}</span>
}

table tone(status: Status) -> Literal {
  :shelved  => "success"
  :reserved => "warning"
  :lent     => "hue-1"
  else      => ""
}

// A form in a dialog, with a heading and its two buttons.
pub view FormDialog(title: Str, accept: Str, on.close, children: view(), ...form) {
  <dialog.Dialog aria-label={title} on.close={on.close()}>
    <form ...>
      <h2>{title}</h2>
      children()
      <footer>
        <button type="button" on.click={on.close()}>"Cancel"</button>
        <button class="primary">{accept}</button>
      </footer>
    </form>
  </dialog.Dialog>
}

// The fields `medium` and `plated_on`.
pub view PlatingFields() {
  var today = locale.local_date(Clock.now()) else time.date(Clock.now())

  <div class="field-row">
    <label>
      "Medium"
      <select name="medium">
        for medium in Medium.all { <option value={medium.name}>{medium.label}</option> }
      </select>
    </label>
    <Field label="Date plated" name="plated_on" type="date" value="{@today}" required/>
  </div>
}

// The fields of an `accession.Batch`.
pub view BatchFields(count: Int) {
  <Field label="Number of plates" name="count" type="number" value="{count}" required/>
  <PlatingFields/>
}

// Text that goes on the public record.
pub view PublicRemark(label: Str, ...textarea) {
  <div>
    <label>
      {label}
      <textarea aria-label={label} ...></textarea>
      <small>"Every member can read this, so don't name a borrower."</small>
    </label>
  </div>
}
