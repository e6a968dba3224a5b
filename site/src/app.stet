import widgets/toasts
import ./views/style_grid { StyleGrid }

view Page() {
  <div class="page">
    <header class="masthead">
      <hgroup>
        <h1>"Towel Construction Worksheet"</h1>
        <p>"From the buyer's size and weight to loom settings and yarn."</p>
      </hgroup>
    </header>
    <main><StyleGrid/></main>
    <toasts.ToastList/>
  </div>
}
