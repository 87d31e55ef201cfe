// The user's record against each of their rivals.
import extra/data_table
import ../../src/rivalries { Rivalry }

pub view RivalryTable(rows: List<Rivalry>) {
  live columns = [
    data_table.column("name", "Rival"),
    data_table.column("games", "Games"),
    data_table.column("my_wins", "You won"),
    data_table.column("their_wins", "They won"),
  ]
  live table = data_table.table(rows, row => row.id, @columns, default_sort: "-games")

  <h2>"Head to head"</h2>
  <data_table.Table table={@table} label="Head to head" cards={false}/>
  if @table.page_count > 1 { <data_table.Footer table={@table}/> }
}
