// Saves the game to a file, or opens one, as to pass it to another coach.
import browser
import icons { Icon }
import json
import uploads
import widgets/dialog
import ../rules/game { Game }
import ../session
import ./replacing { ask_to_replace }
import ./screens

const warning = "The file's game replaces this one in every tab. To keep a copy, cancel and download this game first."

pub view FilesDialog() {
  var is_unreadable = false

  action open(file: File) {
    restart if running

    text = await Files.read_text(file)
    if text is some(found) and json.try_decode<Game>(found) is some(opened) {
      @is_unreadable = false
      if await ask_to_replace(opened, warning) { screens.close() }
    } else {
      @is_unreadable = true
    }
  }

  <dialog.Dialog aria-label="Save or open a file" on.close={screens.close()}>
    <div class="stack">
      <h2>"Save or open a file"</h2>
      <p>
        "This browser keeps one game. To keep several, or to send one to another coach, use a file."
      </p>
      <button on.click={download()}><Icon name={icons.download}/>"Download this game"</button>
      <uploads.DropZone class="empty" on.files={if value.first() is some(file) { open(file) }}>
        <p>"Drop a game's file here. It replaces the game that's open."</p>
        <uploads.FileButton
          accept=".json"
          multiple={false}
          on.files={if value.first() is some(file) { open(file) }}
        >
          "Choose a file"
        </uploads.FileButton>
      </uploads.DropZone>
      if @is_unreadable {
        <p class="alert danger" role="alert">
          "That isn't a game from this planner, so nothing was changed."
        </p>
      }
    </div>
    <footer><button on.click={screens.close()}>"Close"</button></footer>
  </dialog.Dialog>
}

fn download() {
  Files.download(File([json.encode(session.game)], "{session.game.title}.json"))
}
