// Keeping the notebook in a file, and starting it again.
import browser
import icons { Icon }
import json
import uploads
import widgets/dialog
import widgets/toasts
import ../rules/notebooks { Notebook, example_notebook }
import ../state
import ./mistakes

pub view BackupButtons() {
  <div class="row">
    <button on.click={download()}><Icon name={icons.download}/>"Download a backup"</button>
    <uploads.FileButton
      accept=".json,application/json"
      multiple={false}
      on.files={for file in value { restore(file) }}
    >
      <Icon name={icons.upload}/>"Open a backup"
    </uploads.FileButton>
    <button class="ghost" on.click={clear_animals()}>"Clear the animals"</button>
    <button class="ghost" on.click={start_over()}>"Back to the example"</button>
  </div>
}

fn download() {
  Files.download(File([json.encode(state.whole_notebook)], "goats-sheep-hay.json"))
}

action restore(file: File) {
  queue if running

  text = await Files.read_text(file)
  notebook = json.try_decode<Notebook>(text else "") else {
    toasts.show("That file isn’t a backup from this page, so nothing was changed.", kind: :error)
    return
  }

  await replace_after_asking("Open this backup?", notebook)
}

action start_over() {
  skip if running

  await replace_after_asking("Go back to the example family?", example_notebook())
}

fn replace_after_asking(question: Str, notebook: Notebook) {
  detail = "It replaces your animals, your figures and all your saved plans."
  if await dialog.confirm(question, detail: detail, accept: "Replace", is_destructive: true) {
    state.replace_notebook(notebook)
    mistakes.forget_all()
  }
}

action clear_animals() {
  skip if running

  detail = "Every count, all household use, the savings and the debt go to 0, ready for your own, and the example’s plans are removed unless you’ve changed them. Your other plans, the other figures and the sliders stay."
  if await dialog.confirm(
    "Clear the animals?",
    detail: detail,
    accept: "Clear",
    is_destructive: true,
  ) {
    state.clear_animals()
  }
}
