// Saving the fleet's records and the yard to a file, and loading them from one.
import browser
import icons { Icon }
import json
import uploads
import widgets/dialog
import widgets/toasts
import ../bench/casework
import ../rules/backups { Backup }
import ../rules/book { Flaw }
import ../words { listed, tag_name }

pub view BackupButtons() {
  <button
    class="outlined"
    on.click={Files.download(File([json.encode(Backup.of(casework.current_book()))], "fleet.json"))}
  >
    <Icon name={icons.download}/>"Back up"
  </button>
  <uploads.FileButton
    class="outlined"
    accept=".json"
    multiple={false}
    on.files={for file in value { restore(file) }}
  >
    <Icon name={icons.upload}/>"Restore"
  </uploads.FileButton>
}

action restore(file: File) {
  skip if running

  text =
    await Files.read_text(file) else return toasts.show("That file couldn't be read.", kind: :error)
  decoded = json.decode_strict<Backup>(text) catch problem {
    return toasts.show("That isn't a backup of a fleet: {problem}", kind: :error)
  }

  backup = decoded.to_book() catch flaw {
    return toasts.show("That backup can't be restored: {describe_flaw(flaw)}.", kind: :error)
  }

  contents = listed([
    backup.fleet.batches.size.with_noun("batch", "batches"),
    backup.fleet.bikes.size.with_noun("bike", "bikes"),
    backup.wrecks.size.with_noun("tagged wreck", "tagged wrecks"),
  ])
  asked_about = casework.current_book().wrecks
  is_sure = await dialog.confirm(
    "Replace every batch and bike, and the yard?",
    detail: "The file has {contents}. It replaces the whole yard, kept findings too, and clears a tagged wreck from the bench.",
    accept: "Replace them",
    is_destructive: true,
  )
  if not is_sure { return }
  if casework.current_book().wrecks != asked_about {
    return toasts.show("The yard changed in another tab, so nothing was restored.", kind: :warning)
  }

  casework.restore(backup) catch refusal { toasts.show(refusal.message(), kind: :error) }
}

fn describe_flaw(flaw: Flaw) -> Text {
  match flaw {
    :repeated_tag(tag) => "two of its wrecks have the tag {tag_name(tag)}"
    :two_closed_cases(plate) => "it has more than one closed case for bike {plate}"
    :not_recovered(plate) =>
      "it has a closed case for bike {plate}, but doesn't list that bike as recovered"
  }
}
