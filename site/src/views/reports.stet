// The tabs under the grid.
import widgets/tabs
import ./loom_card { LoomCard }
import ./mill { Mill }
import ./shared_warps { SharedWarps }
import ./style_cursor
import ./yarn_order { YarnOrder }

table Report | label: Str {
  card       | "Loom card"
  order      | "Yarn order"
  warps      | "Shared warps"
  mill       | "Looms and allowances"
}

pub view Reports() {
  var report = Report.card

  <section class="reports" aria-label="Reports">
    <tabs.Tabs
      id="reports"
      aria-label="Reports"
      items={Report.all}
      selected={@report}
      on.select={@report = value}
    >
      view label(tab) { {tab.label} }
    </tabs.Tabs>
    <tabs.Panel id="reports">
      match @report {
        :card => if style_cursor.plan is some(plan) {
          <LoomCard plan={plan}/>
        } else {
          <p class="empty">"Add a style, and its loom settings will be here."</p>
        }
        :order => <YarnOrder/>
        :warps => <SharedWarps/>
        :mill => <Mill/>
      }
    </tabs.Panel>
  </section>
}
