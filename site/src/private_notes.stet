// A family's private notes, as it edits them and as others read them.
import editing { Draft }
import icons { Icon }
import widgets/toasts
import ../../src/notes { NoteFields }
import ./layout { Field }

pub view NotesForm(saved: NoteFields) {
  var draft = Draft.of(saved)

  <form
    class="card"
    data-never-store=""
    edits={edit @draft}
    key={1}
    on.submit={
      await Server.notes.save(form)
      toasts.show("Your notes have been saved.", kind: :success)
    }
  >
    <hgroup>
      <h2 class="row"><Icon name={icons.lock}/>"Private notes"</h2>
      <p>
        "Only you, the coordinators and a volunteer who is holding one of your chores see these."
      </p>
    </hgroup>
    <Field label="Address" autocomplete="street-address" value={edit @draft.address}/>
    <Field label="Phone" type="tel" autocomplete="tel" value={edit @draft.phone}/>
    <div>
      <label>
        "What a visitor should know"
        <textarea
          rows="3"
          placeholder="Allergies, good times to come, how to get in…"
          value={edit @draft.text}
        ></textarea>
      </label>
    </div>
    <footer><button>"Save notes"</button></footer>
  </form>
}

// Draws nothing once the reader may no longer see them.
pub view FamilyNotes(family_id: Str) {
  live answer = Server.notes.of_family(family_id)

  if @answer is some(some(notes)) {
    <div class="notes">
      <small><Icon name={icons.lock}/>"Private notes"</small>
      if notes == NoteFields {} { <p class="muted">"This family hasn't written any yet."</p> }
      if not notes.address.is_blank() { <p><Icon name={icons.map_pin}/>{notes.address}</p> }
      if not notes.phone.is_blank() { <p><Icon name={icons.phone}/>{notes.phone}</p> }
      if not notes.text.is_blank() { <p><Icon name={icons.notebook_pen}/>{notes.text}</p> }
    </div>
  }
}
