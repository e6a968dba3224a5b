// The page's title, and the buttons that act on the whole worksheet.
import icons { Icon }
import uploads
import widgets/menus
import ../worksheet
import ./help { Help }
import ./replacing
import ./sheet_files

pub view Masthead() {
  var shows_help = false

  <header class="masthead">
    <hgroup>
      <h1>"Towel Construction Worksheet"</h1>
      <p>"From the buyer's size and weight to loom settings and yarn."</p>
    </hgroup>
    <div class="actions">
      <button class="ghost" disabled={not worksheet.can_undo} on.click={worksheet.undo()}>
        <Icon name={icons.undo_2}/><span>"Undo"</span>
      </button>
      <button class="ghost" disabled={not worksheet.can_redo} on.click={worksheet.redo()}>
        <Icon name={icons.redo_2}/><span>"Redo"</span>
      </button>
      <menus.Menu class="ghost">
        view label() { <Icon name={icons.file_plus}/><span>"New"</span> }
        <menus.MenuItem on.click={replacing.clear_styles()}>
          "No styles, with these looms"
        </menus.MenuItem>
        <menus.MenuItem on.click={replacing.open_sample()}>"The sample worksheet"</menus.MenuItem>
      </menus.Menu>
      <uploads.FileButton
        class="ghost"
        accept=".json"
        multiple={false}
        on.files={for file in value { sheet_files.open_file(file) }}
      >
        <Icon name={icons.folder_open}/><span>"Open"</span>
      </uploads.FileButton>
      <button class="ghost" on.click={sheet_files.save_file()}>
        <Icon name={icons.download}/><span>"Save"</span>
      </button>
      <button class="ghost" on.click={Window.print()}>
        <Icon name={icons.printer}/><span>"Print"</span>
      </button>
      <button class="ghost" on.click={@shows_help = true}>
        <Icon name={icons.book_open}/><span>"Help"</span>
      </button>
    </div>
  </header>
  if @shows_help { <Help on.close={@shows_help = false}/> }
}
