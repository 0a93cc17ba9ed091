// Saving the fleet's records to a file, and loading them from one.
import browser
import icons { Icon }
import json
import uploads
import widgets/dialog
import widgets/toasts
import ../depot
import ../rules/fleet { Fleet }

pub view BackupButtons() {
  <button
    class="outlined"
    on.click={Files.download(File([json.encode(depot.fleet)], "fleet.json"))}
  >
    <Icon name={icons.download}/>"Back up"
  </button>
  <uploads.FileButton
    class="outlined"
    accept=".json"
    multiple={false}
    on.files={for file in value { restore(file) }}
  >
    <Icon name={icons.upload}/>"Restore"
  </uploads.FileButton>
}

action restore(file: File) {
  skip if running

  text =
    await Files.read_text(file) else return toasts.show("That file couldn't be read.", kind: :error)
  fleet = json.decode_strict<Fleet>(text) catch problem {
    return toasts.show("That isn't a backup of a fleet: {problem}", kind: :error)
  }

  contents = "{fleet.batches.size.with_noun("batch", "batches")} and {fleet.bikes.size.with_noun("bike", "bikes")}"
  is_sure = await dialog.confirm(
    "Replace every batch and bike?",
    detail: "The file has {contents}.",
    accept: "Replace them",
    is_destructive: true,
  )
  if not is_sure { return }
  depot.restore(fleet) catch refusal { toasts.show(refusal.message, kind: :error) }
}
