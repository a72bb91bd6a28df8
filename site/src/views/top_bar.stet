// The page's name, and what can be done with a whole client.
import icons { Icon }
import uploads
import widgets/dialog
import widgets/menus
import ../commands
import ../desk
import ../dialogs
import ../example
import ../files
import ../saving

pub view TopBar() {
  <header class="bar">
    <p class="name">
      <Icon name={icons.stamp}/>
      <b>"Travel Days Reconciled"</b>
      <span class="wide-only">"A diary, checked against tickets and stamps"</span>
    </p>
    <div class="tools no-print">
      <button
        class="ghost icon"
        aria-label="Undo"
        data-tip="Undo"
        disabled={not commands.history.can_undo()}
        on.click={commands.step_back()}
      >
        <Icon name={icons.undo_2}/>
      </button>
      <button
        class="ghost icon"
        aria-label="Redo"
        data-tip="Redo"
        disabled={not commands.history.can_redo()}
        on.click={commands.step_forward()}
      >
        <Icon name={icons.redo_2}/>
      </button>
      <ClientMenu/>
      <uploads.FileButton
        class="ghost"
        accept=".json"
        multiple={false}
        on.files={for chosen in value { files.open_client(chosen) }}
      >
        <Icon name={icons.folder_open}/>"Open"
      </uploads.FileButton>
      <ExportMenu/>
    </div>
  </header>
}

action ask_to_delete() {
  skip if running

  (id, name) = (saving.client.id, copy desk.file.client)
  detail = "All of this client's records and rulings will be erased from this browser."
  if await dialog.confirm(
    "Delete {name}?",
    detail: detail,
    accept: "Delete",
    is_destructive: true,
  ) {
    commands.delete_client(id)
  }
}

view ClientMenu() {
  <menus.Menu class="ghost">
    view label() { <Icon name={icons.users}/>"Clients" }
    for client in saving.all_clients {
      <menus.RadioItem
        checked={client.id == saving.client.id}
        on.click={commands.open_client(client.id)}
      >
        {client.file.client}
      </menus.RadioItem>
    }
    <hr/>
    <menus.MenuItem on.click={dialogs.open(:new_client)}>"New client…"</menus.MenuItem>
    <menus.MenuItem on.click={commands.add_client(example.dossier())}>
      "Add the example"
    </menus.MenuItem>
    <menus.MenuItem on.click={ask_to_delete()}>"Delete this client…"</menus.MenuItem>
  </menus.Menu>
}

view ExportMenu() {
  <menus.Menu class="ghost">
    view label() { <Icon name={icons.download}/>"Export" }
    <menus.MenuItem on.click={files.download_client()}>"Client file, to open later"</menus.MenuItem>
    <menus.MenuItem disabled={desk.is_blank} on.click={files.download_days()}>
      "This window's days, as CSV"
    </menus.MenuItem>
    <menus.MenuItem disabled={desk.is_blank} on.click={files.download_stays()}>
      "This window's stays, as CSV"
    </menus.MenuItem>
    <menus.MenuItem on.click={Window.print()}>"Print the report"</menus.MenuItem>
  </menus.Menu>
}
