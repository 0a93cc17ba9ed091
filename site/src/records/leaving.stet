import router

// Has the browser ask before Back, a reload or closing the tab drops what's been entered in a form.
pub view AskBeforeLeaving(has_entries: Bool) {
  task ask {
    run while has_entries

    await router.ask_before_leaving("Leave without saving this record?")
  }
}
