// The frame of the page: a bar along the top, the diagram, and a panel of figures beside it.
import site
import extra/panes { Pane, Panes }
import widgets/shortcuts
import widgets/toasts
import widgets/tooltips
import ./commands
import ./editing
import ./screen
import ./state
import ./views/balance_bar { BalanceBar }
import ./views/diagram { Diagram }
import ./views/entry_form { EntryForm }
import ./views/help { Help }
import ./views/legend { Legend }
import ./views/panel { Panel }
import ./views/save_notices { SaveNotices }
import ./views/top_bar { TopBar }
import ./views/unread_notices { UnreadNotices }

// A boat is out of range for days, so the browser keeps a copy of the page.
const config = site.Config { offline: site.Offline { files: ["icon.svg"] } }

const side_by_side = [
  Pane { label: "Diagram", least: 360 },
  Pane { label: "Figures", size: 430, least: 320 },
]

const stacked = [Pane { label: "Diagram", least: 120 }, Pane { label: "Figures", least: 120 }]

view Page() {
  var listener = shortcuts.Listener()

  <div
    class="app"
    on.keydown={if @listener.press(event, commands.all) is some(action) { commands.run(action) }}
  >
    <TopBar/>
    <SaveNotices/>
    <UnreadNotices/>
    <main>
      <Panes
        key={screen.is_narrow}
        panes={if screen.is_narrow { stacked } else { side_by_side }}
        is_stacked={screen.is_narrow}
      >
        view pane(index) {
          if index == 0 { <Stage/> } else { <Panel/> }
        }
      </Panes>
    </main>
    if editing.form is some(form) { <EntryForm form={form}/> }
    if commands.shows_help { <Help/> }
    <toasts.ToastList/>
    <tooltips.Tooltips/>
  </div>
}

view Stage() {
  <div class="stage">
    <BalanceBar/>
    <div class="canvas"><Diagram key={state.sheet_id}/></div>
    <Legend/>
  </div>
}
