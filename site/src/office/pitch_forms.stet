// The dialogs that add a pitch and edit one.
import editing { Draft }
import widgets/dialog
import /src/pitches { ListedPitch, PitchDetails }
import ../layout { Field, SaveOrCancel }

pub view NewPitchDialog(on.close) {
  var draft = Draft<PitchDetails>.blank()

  <dialog.Dialog aria-label="New pitch" on.close={on.close()}>
    <h2>"New pitch"</h2>
    <form
      edits={edit @draft}
      key="new"
      on.submit={
        _ = await Server.pitches.add(form)
        on.close()
      }
    >
      <PitchFields details={edit @draft}/>
      <SaveOrCancel on.cancel={on.close()}/>
    </form>
  </dialog.Dialog>
}

pub view EditPitchDialog(pitch: ListedPitch, on.close) {
  var draft = Draft.of(pitch.details)

  <dialog.Dialog aria-label="Edit pitch" on.close={on.close()}>
    <h2>"Edit pitch"</h2>
    <form
      edits={edit @draft}
      key={pitch.id}
      on.submit={
        await Server.pitches.update(pitch.id, form)
        on.close()
      }
    >
      <PitchFields details={edit @draft}/>
      <SaveOrCancel on.cancel={on.close()}/>
    </form>
  </dialog.Dialog>
}

view PitchFields(edit details: Draft<PitchDetails>) {
  <Field label="Name" value={edit @details.name} placeholder="Station steps" required autofocus/>
  <Field label="Area" value={edit @details.area} placeholder="City centre"/>
  <div>
    <label>
      "Note for vendors"
      <textarea
        value={edit @details.note}
        placeholder="Where to stand, and when it's busy"
      ></textarea>
    </label>
  </div>
}
