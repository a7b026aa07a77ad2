// The ways of showing and describing a household, which the line and the bag share.
import widgets/dialog
import ../rules/diet { Diet }
import ../rules/household { People }
import ./toggles { Toggles }

pub data Details { people: People, diets: List<Diet> }

pub fn count_people(people: Int) -> Text { people.with_noun("person", "people") }

pub view DietTags(diets: [Diet]) {
  for diet in diets { <span class="diet">{diet.label}</span> }
}

pub view DietToggles(legend: Str, edit diets: List<Diet>) {
  <Toggles legend={legend} all={Diet.all} chosen={@diets} on.change={@diets = value}>
    view label(diet) { {diet.label} }
  </Toggles>
}

pub view HouseholdDialog(title: Str, start: Details, on.save: Details, on.close) {
  var people: People? = start.people
  var diets = start.diets

  fn save() {
    on.save(Details { people: @people else return, diets: @diets })
    on.close()
  }

  <dialog.Dialog aria-label={title} on.close={on.close()}>
    <form on.submit={save()}>
      <h2>{title}</h2>
      <label>"People" <input inputmode="numeric" required autofocus value={edit @people}/></label>
      <DietToggles legend="Dietary restrictions" diets={edit @diets}/>
      <footer>
        <button type="button" on.click={on.close()}>"Cancel"</button>
        <button class="primary">"Save"</button>
      </footer>
    </form>
  </dialog.Dialog>
}
