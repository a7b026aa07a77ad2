// The ways of showing and describing a household, which the line and the bag share.
import widgets/dialog
import ../rules/diet { Diet }
import ../rules/household { People }
import ../rules/merge { merge_entry, merge_marks }
import ./toggles { Toggles }

pub data Details { people: People, diets: List<Diet> }

pub fn count_people(people: Int) -> Text { people.with_noun("person", "people") }

pub view DietTags(diets: [Diet]) {
  for diet in diets { <span class="diet">{diet.label}</span> }
}

pub view DietToggles(legend: Str, diets: [Diet], on.change: List<Diet>) {
  <Toggles legend={legend} all={Diet.all} chosen={diets} on.change={on.change(value)}>
    view label(diet) { {diet.label} }
  </Toggles>
}

pub view HouseholdDialog(title: Str, latest: Details, on.save: Details, on.close) {
  var opened = latest
  var people: People? = latest.people
  var diets = latest.diets

  fn save() {
    on.save(Details {
      people: merge_entry(@opened.people, @people else return, latest.people),
      diets: merge_marks(Diet.all, @opened.diets, @diets, latest.diets),
    })

    on.close()
  }

  <dialog.Dialog aria-label={title} on.close={on.close()}>
    <form on.submit={save()}>
      <h2>{title}</h2>
      <label>"People" <input inputmode="numeric" required autofocus value={edit @people}/></label>
      <DietToggles legend="Dietary restrictions" diets={@diets} on.change={@diets = value}/>
      <footer>
        <button type="button" on.click={on.close()}>"Cancel"</button>
        <button class="primary">"Save"</button>
      </footer>
    </form>
  </dialog.Dialog>
}
