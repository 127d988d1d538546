// The tables under the chart.
import widgets/tabs
import ./lineup_table { LineupTable }
import ./pair_table { PairTable }
import ./player_table { PlayerTable }

table Report | label: Str {
  lineups    | "Lineups"
  players    | "Players"
  pairs      | "Pairs"
}

pub view Reports() {
  var report = Report.lineups

  <section class="panel stack" aria-label="Totals">
    <tabs.Tabs
      id="reports"
      aria-label="Totals"
      items={Report.all}
      selected={@report}
      on.select={@report = value}
    >
      view label(item) { {item.label} }
    </tabs.Tabs>
    <tabs.Panel id="reports">
      match @report {
        :lineups => <LineupTable/>
        :players => <PlayerTable/>
        :pairs => <PairTable/>
      }
    </tabs.Panel>
  </section>
}
