// A plate's record, laid out like a printed accession form that has been typed on and stamped.
import locale
import ../../share/plate { code, codes }
import ../../src/register { Party, Record, Way }
import ./family_tree { FamilyTree }
import ./mushroom { Mushroom }
import ./parts { PlateLink }
import ./roster { MemberLabel }

pub view AccessionForm(record: Record) {
  live plate = record.plate
  live line = record.ancestors + [record.plate.number]

  <article class="accession-form light">
    <header>
      <Mushroom habit={record.strain.habit} tint={record.strain.tint}/>
      <div>
        <p class="printed">"Living Culture Lending Library"</p>
        <p class="form-title">"Culture accession record"</p>
      </div>
      <div class="serial">
        <p class="printed">"Accession no."</p>
        <h1>{code(@plate.number)}</h1>
        if @plate.is_master { <p class="master">"Master"</p> }
      </div>
    </header>
    <dl>
      <Box label="Strain" span={2}>
        <a href="/strains/{record.strain_id}">{record.strain.name}</a>
      </Box>
      <Box label="Species" span={2}>
        "{record.strain.species} " <i>{record.strain.latin_name}</i>
      </Box>
      <Box label="Transfers from original"><strong class="large">"{@plate.transfers}"</strong></Box>
      <Box label="Parent plate">
        if @plate.parent is some(parent) { <PlateLink number={parent}/> } else { "None" }
      </Box>
      <Box label="Original plate">
        <PlateLink number={record.ancestors.first() else @plate.number}/>
      </Box>
      <Box label="Descendants">"{record.descendant_count}"</Box>
      <Box label="Date plated">{locale.date(@plate.plated_on)}</Box>
      <Box label="Medium">{@plate.medium.label}</Box>
      <Box label="Fruits at">"{record.strain.fruits_from}–{record.strain.fruits_to} °C"</Box>
      <Box label="Received as">{record.source.label}</Box>
      <Box label="Status" span={2}>
        {@plate.status.label}
        if not record.repaid_with.is_empty() { " with {codes(record.repaid_with)}" }
        if @plate.reads_on_hold { <strong class="held">", on hold"</strong> }
        if @plate.is_condemned { <strong class="held">", condemned"</strong> }
      </Box>
      <Box label="Grown by">
        if record.grower is some(party) { <Who party={party}/> } else { "The library" }
      </Box>
      <Box label="Borrower">
        if record.borrower is some(party) { <Who party={party}/> } else { "None" }
      </Box>
      <Box label="Stamps" span={4}><Stamps record={record}/></Box>
      <Box label="Keeper's remarks" span={4}><Remarks record={record}/></Box>
      <Box label="Family tree" span={4}>
        <FamilyTree plates={record.family} marked={@line} current={@plate.number}/>
      </Box>
    </dl>
    <footer class="printed">
      "Form LC-1 · Keep with the culture · Do not remove from the register"
    </footer>
  </article>
}

view Box(label: Str, span: Int = 1, children: view()) {
  <div class="box span-{span}" role="group" aria-label={label}>
    <dt class="printed">{label}</dt>
    <dd>children()</dd>
  </div>
}

const secret = "Known to the keeper"

// A printed form goes with the culture to its next borrower, so on paper it names nobody.
view Who(party: Party) {
  <span class="on-screen">
    match party {
      :secret => "{secret}"
      :you => "You"
      :member(id) => <MemberLabel member_id={id}/>
    }
  </span>
  <span class="on-paper">{secret}</span>
}

view Stamps(record: Record) {
  <ul class="stamps">
    for i, stamp in record.stamps key i {
      <li class="stamp ink-{stamp.mark.name}">
        <b>{stamp.mark.label}</b>
        if stamp.hold is some(id) { " Hold {id} ·" }
        " {locale.moment_date(stamp.at)}"
      </li>
    }
    for hold in record.holds {
      if hold.ending is none {
        <li class="stamp ink-hold">
          <b>"Hold {hold.id}"</b>
          " Do not lend · {locale.moment_date(hold.placed_at)}"
        </li>
      } else if hold.ending is some(ending) and ending.way is :lifted {
        <li class="stamp ink-lifted">
          <b>"Hold {hold.id}"</b>
          " Lifted {locale.moment_date(ending.at)}"
        </li>
      }
    }
  </ul>
}

view Remarks(record: Record) {
  <div class="ruled">
    for i, stamp in record.stamps if not stamp.remark.is_blank() key i {
      <p class.on-screen={stamp.mark.has_private_remark()}>"{stamp.mark.label}: {stamp.remark}"</p>
    }
    for hold in record.holds {
      <p>"Hold {hold.id}, from " <PlateLink number={hold.suspect}/> ": {hold.reason}"</p>
      if hold.ending is some(ending) and not ending.finding.is_blank() {
        <p>"{heading(ending.way, hold.id)}: {ending.finding}"</p>
      }
    }
  </div>
}

fn heading(way: Way, id: Int) -> Text {
  match way {
    :lifted => "Hold {id} lifted"
    :cleared => "Cleared, hold {id}"
    :condemned => "Condemned, hold {id}"
    :confirmed => "Hold {id} confirmed"
  }
}
