import widgets/dialog
import widgets/toasts
import ./rules/sheet { Sheet }
import ./sample
import ./views/in_stock
import ./views/masthead { Masthead }
import ./views/replacing
import ./views/reports { Reports }
import ./views/style_grid { StyleGrid }
import ./views/style_toolbar
import ./views/undo_keys
import ./worksheet

// Only Lock and F4 set or clear a lock, so no other handler can unlock a cell to change it.
claim never uses Sheet.set_locked except [style_toolbar.toggle_locks, sample.sample_sheet]

// Only typing in its field sets a yarn's stock, and only New clears it.
claim never uses Sheet.set_stock except [in_stock.enter_stock]
claim never uses Sheet.clear_stock except [replacing.emptied]

view Page() {
  <div class="page" on.keydown={undo_keys.press(event)}>
    <Masthead/>
    <main>
      if worksheet.was_unreadable {
        <p class="alert warning" role="alert">
          "The worksheet that was saved in this browser couldn't be read, so this is the sample."
        </p>
      }
      <StyleGrid/>
      <Reports/>
    </main>
    <toasts.ToastList/>
  </div>

  // This is outside the page, so that the keys for Undo don't change the sheet behind a question.
  <dialog.ConfirmDialog/>
}
