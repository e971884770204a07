// Every announced count of an election, with a column for each scrutiny.
import fields
import extra/data_table
import ../../src/counts { Count, Result }

// `cells` has a text for each scrutiny. A monk could be called "Blank", so his id has a prefix.
data Row { id: Text, name: Text, cells: List<Text>, is_total: Bool = false }

Row is fields.Fields

// More would run off a sheet of paper.
const scrutinies_per_table = 6

pub view VotesTables(results: List<Result>) {
  live names = voted_for(results)

  for i, part in results.chunks(scrutinies_per_table) key i {
    <VotesTable names={@names} results={part}/>
  }
  <p class="muted">
    "A dash means that he wasn't on that ballot. Names that never got a vote are left out."
    if results.any(past => past.count is none) { " An empty column is a count that was set aside." }
  </p>
}

// A scrutiny's column is known by its place in `results`.
view VotesTable(names: List<Text>, results: List<Result>) {
  live columns = [data_table.column("name", "Name", sortable: false)] + List.filled_by(
    results.size,
    i => data_table.column("{i}", "Scrutiny {results[i].number}", numeric: true, has_data: false),
  )
  live votes = data_table.table(rows(names, results), row => row.id, @columns, data_table.Query {
    page_size: 1_000,
  })

  <data_table.Table
    table={@votes}
    label="Votes from scrutiny {results[0].number}"
    cards={false}
    class="votes-table pin-first"
  >
    view cell(row, field) {
      text = if field.to_int() is some(place) { row.cells[place] } else { row.name }
      <span class.total={row.is_total}>{text}</span>
    }
  </data_table.Table>
}

fn rows(names: [Text], results: [Result]) -> List<Row> {
  monks = names.map(name => Row {
    id: "monk {name}",
    name,
    cells: cells(results, count => votes_of(count, name)),
  })

  monks + [
    total("Blank", cells(results, count => "{count.blank}")),
    total("Ballots cast", cells(results, count => "{count.ballots}")),
    total("Needed to elect", cells(results, count => if count.majority.is_a_share {
      "{count.needed}"
    } else {
      "Most"
    })),
  ]
}

fn total(name: Str, cells: List<Text>) -> Row { Row { id: name, name, cells, is_total: true } }

fn cells(results: [Result], cell: fn(Count) -> Text) -> List<Text> {
  results.map(past => if past.count is some(count) { cell(count) } else { "" })
}

fn votes_of(count: Count, name: Str) -> Text {
  if count.lines.first_where(line => line.name == name) is some(line) {
    "{line.votes}"
  } else {
    "–"
  }
}

// Those who led in the latest count come first.
fn voted_for(results: [Result]) -> List<Text> {
  var names = List<Text>()
  for _, past in reverse results {
    count = past.count else continue
    for line in count.lines {
      if line.votes > 0 and not names.has(line.name) { names.push(line.name) }
    }
  }

  names
}
