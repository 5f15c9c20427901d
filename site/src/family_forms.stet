// The forms in which a family signs up, and changes its details.
import calls { Edit }
import editing { Draft }
import form_state
import router
import widgets/dialog
import ../../src/families
import ../../src/state { FamilyDetails }
import ./layout { Field, Shell }

view NewFamilyScreen() at "/family/new" in Shell {
  var draft = Draft<FamilyDetails>.blank()

  <title>"Sign up as a family"</title>
  <hgroup>
    <h1>"Congratulations!"</h1>
    <p>"Three questions, and then you can choose what would help."</p>
  </hgroup>
  <form
    class="card slim"
    edits={edit @draft}
    key={1}
    on.submit={
      await Server.families.sign_up(form)
      router.push("/family")
    }
  >
    <DetailsFields details={edit @draft}/>
    <footer><button class="primary">"Sign up"</button></footer>
  </form>
}

view DetailsScreen() at "/family/details" in Shell {
  live family = await Server.families.mine()
  var draft = Draft.of(@family.details)

  fn save(change: Edit<FamilyDetails>) {
    lost = await Server.families.visits_lost_by(form_state.typed(change).arrival)
    is_sure = lost == 0
      or await dialog.confirm(
        "Cancel this week's visits?",
        detail: "You have {lost.with_noun("planned visit", "planned visits")} this week. A date after today cancels all your planned visits, and changing it back doesn't restore them.",
        accept: "Change the date",
        decline: "Go back",
        is_destructive: true,
      )
    if not is_sure { return }
    await Server.families.change_details(change, may_cancel: lost > 0)
    router.push("/family")
  }

  <title>"Our details"</title>
  <h1>"Our details"</h1>
  <form class="card slim" edits={edit @draft} key={1} on.submit={await save(form)}>
    <DetailsFields details={edit @draft}/>
    <footer>
      <button class="primary">"Save"</button>
      <button type="button" on.click={router.push("/family")}>"Cancel"</button>
    </footer>
  </form>
}

view DetailsFields(edit details: Draft<FamilyDetails>) {
  <Field
    label="Family name"
    hint="What volunteers will call you, such as “The Okafors” or “Maya and Sam”."
    value={edit @details.name}
    required
  />
  <Field
    label="Baby's arrival date"
    hint="Still waiting? Enter the due date, and correct it when the baby comes."
    type="date"
    value={edit @details.arrival}
    required
  />
  <Field
    label="Neighborhood"
    hint="Every volunteer can see this, so leave out your street."
    value={edit @details.neighborhood}
  />
}
