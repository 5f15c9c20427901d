// Where a coordinator sets the allowance and the group's time zone.
import editing { Draft }
import text_search
import widgets/combobox
import widgets/toasts
import ../../share/taper { Taper }
import ../../src/allowance
import ./layout { Field, Shell }
import ./taper_chart { TaperChart }
import ./wording

view AllowanceScreen() at "/allowance" in Shell {
  live settings = await Server.allowance.settings()

  <title>"Allowance"</title>
  <hgroup>
    <h1>"Allowance"</h1>
    <p>"The most visits that a family can have in a week, by its baby's age on Monday."</p>
  </hgroup>
  if @settings.is_deferred {
    <p class="alert warning">
      "This allowance begins next Monday, since a family already has more visits this week than it allows."
    </p>
  }
  <div class="columns allowance">
    <div class="wide"><TaperForm saved={@settings.taper}/></div>
    <div><ZoneForm saved={@settings.zone}/></div>
  </div>
}

view TaperForm(saved: Taper) {
  var draft = Draft.of(saved)
  live shown = @draft.value() else saved
  live total = List.filled_by(@shown.length, age => @shown.visits_at(age)).sum()

  <form
    class="card"
    edits={edit @draft}
    key={1}
    on.submit={
      await Server.allowance.set_taper(form)
      toasts.show("The allowance has been saved.", kind: :success)
    }
  >
    <div class="columns" style.--column-width="10rem">
      <Field
        label="Visits a week at first"
        type="number"
        value={edit @draft.first_visits}
        required
      />
      <Field label="Weeks between steps down" type="number" value={edit @draft.step} required/>
      <Field label="Weeks of help in all" type="number" value={edit @draft.length} required/>
    </div>
    <div class="large-chart"><TaperChart taper={@shown}/></div>
    <footer>
      <output class="muted">
        "That's {wording.visits(@total)} in all, from a baby's first Monday on."
      </output>
      <button class="primary">"Save allowance"</button>
    </footer>
  </form>
}

view ZoneForm(saved: Text) {
  var draft = Draft.of(some(saved))
  var search = ""
  live zones = Server.allowance.zones()
  live matches =
    @zones.map(names => names.map(option).filter(it => text_search.contains(it.label, @search)))

  <form
    class="card"
    edits={edit @draft}
    key={1}
    on.submit={
      await Server.allowance.set_zone(form)
      toasts.show("The time zone has been saved.", kind: :success)
    }
  >
    <hgroup>
      <h2>"Time zone"</h2>
      <p>"Each week ends at midnight on Sunday. Type the name of a big city near you."</p>
    </hgroup>
    <combobox.SelectField
      aria-label="Time zone"
      value={edit @draft}
      options={@matches}
      saved={option(saved)}
      on.search={@search = value}
    />
    <footer><button>"Save time zone"</button></footer>
  </form>
}

fn option(zone: Text) -> combobox.Option {
  combobox.Option { value: zone, label: zone.replace("_", " ") }
}
