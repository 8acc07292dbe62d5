// A table of the elections so far, for comparing one experiment with another.
import fields
import extra/data_table { column }
import ../life/chronicle { Result }
import ./session

data Row {
  number: Int,
  quorum: Int,
  butts: Text,
  home: Text,
  verdict: Text,
  seconds: Int,
  stepped_in: Text,
}

Row is fields.Fields

fn row_for(past: Result) -> Row {
  (home, verdict) = match (past.outcome, past.missed) {
    (:chosen(site), some(best)) =>
      (site.title, "The {best.site.name} was better, {best.worth} against {best.against}")
    (:chosen(site), none) => (site.title, "None was better")
    else => ("None", "Starved")
  }

  butts = if past.allows_butting { "On" } else { "Off" }
  Row {
    number: past.number,
    quorum: past.quorum,
    butts,
    home,
    verdict,
    seconds: past.seconds,
    stepped_in: if past.is_steered { "Yes" } else { "No" },
  }
}

pub view Results() {
  live columns = [
    column("number", "Swarm", numeric: true),
    column("quorum", "Quorum", numeric: true),
    column("butts", "Head-butts"),
    column("home", "Home"),
    column("verdict", "Verdict"),
    column("seconds", "Seconds", numeric: true),
    column("stepped_in", "Stepped in"),
  ]
  live rows = session.current.chronicle.results.map(row_for)
  live table = data_table.table(
    @rows,
    row => "{row.number}",
    @columns,
    default_sort: "-number",
    is_paged: false,
  )

  <data_table.Table
    table={@table}
    class="results"
    label="Elections"
    empty="No election has ended yet."
  />
}
