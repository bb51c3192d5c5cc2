// The visits so far, and a table of everything that anyone remembers.
import fields
import extra/data_table
import ../game
import ../rules/hearts { worth }
import ../rules/memories { Memory, memories }
import ../rules/season { Season }
import ../rules/visits { Evidence }
import ../words/names { capitalized, piece_name, tide_number }
import ../words/script { script }
import ./heart_count { Hearts }
import ./notes { Notes }
import ./visit_list { VisitList }

pub data Rumor {
  tide: Int,
  witness: Text,
  deed: Text,
  taken_for: Text,
  credited_to: Text,
  hearts: Int,
}

pub Rumor is fields.Fields

pub view Gossip(on.close) {
  live columns = [
    data_table.column("deed", "Deed"),
    data_table.column("tide", "Tide"),
    data_table.column("witness", "Witness"),
    data_table.column("taken_for", "Taken for"),
    data_table.column("credited_to", "Now credited to"),
    data_table.column("hearts", "Hearts", numeric: true),
  ]
  live rumors = memories(game.season).map(memory => rumor(game.season, memory))
  live table = data_table.table(@rumors, it => "{it.tide}-{it.witness}", @columns)

  <Notes title="Reef gossip" on.close={on.close()}>
    if not game.season.visits.is_empty() { <VisitList on.strike={on.close()}/> }
    <data_table.Table
      table={@table}
      label="Who believes what"
      empty="Nobody has anything on you yet. Pay a visit."
    >
      view cell(row, field) {
        if field == "hearts" {
          <Hearts count={row.hearts}/>
        } else {
          "{@table.cell_text(row, field)}"
        }
      }
    </data_table.Table>
  </Notes>
}

fn rumor(season: Season, memory: Memory) -> Rumor {
  Rumor {
    tide: tide_number(memory.tide),
    witness: memory.witness.label,
    deed: capitalized(script(memory.deed).gossip),
    taken_for: capitalized(memory.taken_for.label),
    credited_to: capitalized(memory.credited_to().label) + reason(memory.evidence),
    hearts: worth(season, memory),
  }
}

fn reason(evidence: Evidence?) -> Text {
  seen = evidence else return ""
  match seen {
    :slip(tide, piece) => ", since the {piece_name(piece)} slipped on tide {tide_number(tide)}"
    :double(tide) => ", since seeing two on tide {tide_number(tide)}"
    :double_at_ball => ", since seeing two at the ball"
  }
}
