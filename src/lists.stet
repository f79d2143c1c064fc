// The two lists that the practice keeps by hand: its form types, and what each client had last
// year.
import csv
import ./catalog { Catalog, Mistake }
import ./checklist { Need }
import ./ledger { Column }
import ./names { Name, Spelling, Spellings }

pub const forms_file = "forms.csv"
pub const last_year_file = "last-year.csv"

pub data Client { preparer: Name, listed: List<Need> = [] }
pub data Lists { types: Catalog, clients: Map<Name, Client>, spellings: Spellings }

data Row { client: Spelling, preparer: Spelling, issuer: Spelling?, form: Spelling }
Row is csv.Csv

pub fn Lists.has(self, column: Column, name: Name) -> Bool {
  match column {
    :client => @clients.has(name)
    :issuer => @clients.any((_, client) => client.listed.any(need => need.issuer == name))
  }
}

pub fn parse(forms_csv: Str, last_year_csv: Str) -> Lists {
  var spellings = Spellings()
  types = catalog.parse(forms_csv, edit spellings) catch e {
    fail Mistake { message: "{forms_file}: {e.message}" }
  }

  clients = parse_clients(last_year_csv, types, edit spellings) catch e {
    fail Mistake { message: "{last_year_file}: {e.message}" }
  }

  Lists { types, clients, spellings }
}

fn parse_clients(text: Str, types: Catalog, edit spellings: Spellings) -> Map<Name, Client> {
  options = csv.RecordOptions { trim_cells: true }
  rows = csv.decode<Row>(text, ',', options) catch e { fail Mistake { message: "{e}" } }

  var clients = Map<Name, Client>()
  for row in rows {
    form_type = types.get(Name(row.form))
      else fail Mistake { message: "{row.form} isn't in {forms_file}" }
    preparer = spellings.learn(row.preparer)
    edit client = clients.get_or_insert(spellings.learn(row.client), Client { preparer })
    if client.preparer != preparer { fail Mistake { message: "{row.client} has two preparers" } }

    issuer = row.issuer.map(spelling => spellings.learn(spelling))
    client.listed.push_unique(Need { original: form_type.original, issuer })
  }

  clients
}
