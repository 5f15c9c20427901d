// The forms in which a family signs up, and changes its details.
import editing { Draft }
import router
import widgets/dialog
import ../../src/families
import ../../src/state { FamilyDetails }
import ./layout { Field, Shell }

view NewFamilyScreen() at "/family/new" in Shell {
  var draft = Draft<FamilyDetails>.blank()

  <title>"Sign up as a family"</title>
  <hgroup>
    <h1>"Congratulations!"</h1>
    <p>"Three questions, and then you can choose what would help."</p>
  </hgroup>
  <form
    class="card slim"
    edits={edit @draft}
    key={1}
    on.submit={
      await Server.families.sign_up(form)
      router.push("/family")
    }
  >
    <DetailsFields details={edit @draft}/>
    <footer><button class="primary">"Sign up"</button></footer>
  </form>
}

view DetailsScreen() at "/family/details" in Shell {
  live family = await Server.families.mine()
  var draft = Draft.of(@family.details)

  <title>"Our details"</title>
  <h1>"Our details"</h1>
  <form
    class="card slim"
    edits={edit @draft}
    key={1}
    on.submit={
      await Server.families.change_details(form, may_cancel: false) catch refusal {
        if refusal.code != "cancels_visits" { fail refusal }
        is_sure = await dialog.confirm(
          "Cancel this week's visits?",
          detail: refusal.message,
          accept: "Change the date",
          decline: "Go back",
          is_destructive: true,
        )
        if not is_sure { return }
        await Server.families.change_details(form, may_cancel: true)
      }
      router.push("/family")
    }
  >
    <DetailsFields details={edit @draft}/>
    <footer>
      <button class="primary">"Save"</button>
      <button type="button" on.click={router.push("/family")}>"Cancel"</button>
    </footer>
  </form>
}

view DetailsFields(edit details: Draft<FamilyDetails>) {
  <Field
    label="Family name"
    hint="What volunteers will call you, such as “The Okafors” or “Maya and Sam”."
    value={edit @details.name}
    required
  />
  <Field
    label="Baby's arrival date"
    hint="Still waiting? Enter the due date, and correct it when the baby comes."
    type="date"
    value={edit @details.arrival}
    required
  />
  <Field
    label="Neighborhood"
    hint="Every volunteer can see this, so leave out your street."
    value={edit @details.neighborhood}
  />
}
