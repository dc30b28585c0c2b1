// The panel of figures beside the diagram.
import widgets/tabs
import ../selection { Tab }
import ./details { Details }
import ./outline { Outline }
import ./totals_panel { TotalsPanel }

pub view Panel() {
  <aside class="panel">
    <tabs.Tabs
      id="panel"
      aria-label="Figures"
      items={Tab.all}
      selected={selection.tab}
      on.select={selection.show(value)}
    >
      view label(tab) { {tab.label} }
    </tabs.Tabs>
    <tabs.Panel id="panel" class="panel-body" key={(selection.tab, selection.focus)}>
      match selection.tab {
        :totals => <TotalsPanel/>
        :details => <Details/>
        :outline => <Outline/>
      }
    </tabs.Panel>
  </aside>
}
