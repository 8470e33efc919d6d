// The screens where the keeper adds a strain, or corrects one.
import editing { Draft }
import router
import ../../share/strain { Habit, Strain, Tint }
import ../../src/catalog
import ../../src/strains
import ./layout { Field, Shell }
import ./mushroom { Mushroom }

view NewStrainScreen() at "/new-strain" in Shell {
  var draft = Draft<Strain>.blank()

  <title>"Add a strain"</title>
  <h1>"Add a strain"</h1>
  <form
    class="card long-form"
    edits={edit @draft}
    key={1}
    on.submit={
      id = await Server.strains.add(form)
      router.push("/strains/{id}")
    }
  >
    <StrainFields strain={edit @draft}/>
    <footer>
      <button class="primary">"Add to the catalog"</button>
      <button type="button" on.click={router.push("/")}>"Cancel"</button>
    </footer>
  </form>
}

view EditStrainScreen(id: Int) at "/strains/{id}/edit" in Shell {
  live page = await Server.catalog.strain(id)
  var draft = Draft.of(@page.strain)

  <title>"Edit {@page.strain.name}"</title>
  <h1>"Edit {@page.strain.name}"</h1>
  <form
    class="card long-form"
    edits={edit @draft}
    key={id}
    on.submit={
      await Server.strains.update(id, form)
      router.push("/strains/{id}")
    }
  >
    <StrainFields strain={edit @draft}/>
    <footer>
      <button class="primary">"Save"</button>
      <button type="button" on.click={router.push("/strains/{id}")}>"Cancel"</button>
    </footer>
  </form>
}

view StrainFields(edit strain: Draft<Strain>) {
  <Field label="Strain name" value={edit @strain.name} required placeholder="Harbor Blue"/>
  <div class="field-row">
    <Field label="Species" value={edit @strain.species} required placeholder="Oyster"/>
    <Field label="Latin name" value={edit @strain.latin_name} placeholder="Pleurotus ostreatus"/>
  </div>
  <div class="field-row">
    <Field label="Fruits from (°C)" type="number" value={edit @strain.fruits_from} required/>
    <Field label="Fruits up to (°C)" type="number" value={edit @strain.fruits_to} required/>
  </div>
  <Field label="Grows on" value={edit @strain.substrate} placeholder="Straw, hardwood sawdust"/>
  <label>"Growing notes" <textarea value={edit @strain.notes}></textarea></label>
  <div class="field-row">
    <label>
      "Shape"
      <select value={edit @strain.habit}>
        for habit in Habit.all { <option value={habit.name}>{habit.label}</option> }
      </select>
    </label>
    <label>
      "Color"
      <select value={edit @strain.tint}>
        for tint in Tint.all { <option value={tint.name}>{tint.label}</option> }
      </select>
    </label>
    <Mushroom habit={@strain.habit.value() else :cap} tint={@strain.tint.value() else :brown}/>
  </div>
}
