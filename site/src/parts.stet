// Small pieces that several screens draw.
import locale
import time
import widgets/dialog
import ../../share/plate { code, Medium, Status }
import ../../src/entries { Entry }
import ./layout { Field }

pub view PlateLink(number: Int) {
  <a class="plate-code" href="/plates/{number}">{code(number)}</a>
}

// This follows a plate's number.
pub view MasterBadge(plate: Entry) {
  if plate.is_master { " " <span class="badge primary">"Master"</span> }
}

pub view StatusBadge(plate: Entry) {
  <span class="badges">
    <span class="badge {if plate.reads_on_hold { "" } else { tone(plate.status) }}">
      {plate.status.label}
    </span>
    <TroubleBadge plate={plate}/>
  </span>
}

pub view TroubleBadge(plate: Entry) {
  if trouble(plate) is some(label) { <span class="badge danger">{label}</span> }
}

pub fn trouble(plate: Entry) -> Text? {
  if plate.is_condemned { "Condemned" } else if plate.reads_on_hold { "On hold" } else { none }
}

table tone(status: Status) -> Literal {
  :shelved  => "success"
  :reserved => "warning"
  :lent     => "hue-1"
  else      => ""
}

pub view Availability(to_lend: Int) {
  <span class="status" class.success={to_lend > 0}>
    if to_lend > 0 { "{to_lend.with_noun("plate", "plates")} to lend" } else { "None to lend" }
  </span>
}

// A button that opens a form in a dialog. `title` heads the dialog, and is the button's full name.
pub view FormButton(
  label: Str,
  title: Str,
  accept: Str,
  edit is_open: Bool,
  children: view(),
  ...form,
) {
  <button aria-label={title} on.click={@is_open = true}>{label}</button>
  if @is_open {
    <dialog.Dialog aria-label={title} on.close={@is_open = false}>
      <form ...>
        <h2>{title}</h2>
        children()
        <footer>
          <button type="button" on.click={@is_open = false}>"Cancel"</button>
          <button class="primary">{accept}</button>
        </footer>
      </form>
    </dialog.Dialog>
  }
}

// The fields `medium` and `plated_on`.
pub view PlatingFields() {
  var today = locale.local_date(Clock.now()) else time.date(Clock.now())

  <div class="field-row">
    <label>
      "Medium"
      <select name="medium">
        for medium in Medium.all { <option value={medium.name}>{medium.label}</option> }
      </select>
    </label>
    <Field label="Date plated" name="plated_on" type="date" value="{@today}" required/>
  </div>
}

// The fields of an `accession.Batch`.
pub view BatchFields(count: Int) {
  <Field label="Number of plates" name="count" type="number" value="{count}" required/>
  <PlatingFields/>
}

// Text that goes on the public record.
pub view PublicRemark(label: Str, ...textarea) {
  <div>
    <label>
      {label}
      <textarea aria-label={label} ...></textarea>
      <small>"Every member can read this, so don't name a borrower."</small>
    </label>
  </div>
}
