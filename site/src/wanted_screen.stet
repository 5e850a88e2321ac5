// The moves that members are waiting for, which show a coordinator whom to recruit.
import extra/data_table { DataTable }
import ../../src/overview
import ./layout { Shell }

const columns = [
  data_table.column("from", "From"),
  data_table.column("to", "To"),
  data_table.column("waiting", "Waiting"),
  data_table.column("mentor_count", "Mentors"),
]

view WantedScreen() at "/wanted" in Shell {
  live wanted = await Server.overview.wanted()
  live table = data_table.table(@wanted, it => it.id, columns)

  <title>"Wanted moves"</title>
  <header>
    <hgroup>
      <h1>"Wanted moves"</h1>
      <p>"How many members are waiting for each move, and how many listed mentors have made it."</p>
    </hgroup>
  </header>
  if @wanted.is_empty() {
    <p class="empty">"Nobody is waiting for a move."</p>
  } else {
    <DataTable table={@table} label="Wanted moves"/>
  }
}
