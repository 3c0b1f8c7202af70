// A table that accounts for every email in the pile.
import fields
import extra/data_table { DataTable, column }
import widgets/dialog

import ../case/sources { Place }
import ../mail/people { short_names }
import ./desk
import ./own_pile

data Row {
  id: Text,
  email: Size,
  label: Text,
  sent: Int,
  sender: Text,
  agents: Text,
  subject: Text,
  verdict: Text,
  why: Text,
}

pub Row is fields.Fields

pub view AllEmails(can_remove: Bool) {
  live rows = List.filled_by(desk.case.emails.size, email => row_for(email))
  live columns = [
    column("label", "Email"),
    column("sent", "Sent", searchable: false),
    column("sender", "From", filter: true, also_shows: ["agents"]),
    column("subject", "Subject"),
    column("verdict", "Verdict", filter: true),
    column("why", "Why", sortable: false),
  ]
  live table =
    data_table.table(@rows, row => row.id, @columns, default_sort: "label", selectable: can_remove)

  <div class="all-emails">
    <DataTable table={@table} label="All emails">
      view cell(row, field) {
        match field {
          "label" => <button
            class="link bates"
            on.click={desk.inspect(Place { email: row.email, position: 0 })}
          >
            {row.label}
          </button>
          "sent" => "{desk.case.emails[row.email].header().when()}"
          "sender" => if row.agents.is_empty() {
            "{row.sender}"
          } else {
            "{row.sender}, sent by {row.agents}"
          }
          "verdict" => <span class="badge" class.primary={desk.case.is_listed[row.email]}>
            {row.verdict}
          </span>
          "why" => <span class="why">{row.why}</span>
          else => "{@table.cell_text(row, field)}"
        }
      }
      view buttons() {
        if can_remove {
          <button
            disabled={@table.selected.is_empty()}
            on.click={if await remove(@table.selected.keys()) { @table.clear_selection() }}
          >
            "Remove selected"
          </button>
        }
      }
    </DataTable>
  </div>
}

fn row_for(email: Size) -> Row {
  found = desk.case.emails[email]
  Row {
    id: found.id,
    email,
    label: found.label,
    sent: found.header().order(),
    sender: found.header().sender.short(),
    agents: short_names(found.header().agents),
    subject: found.header().subject,
    verdict: desk.verdicts[email].word(),
    why: desk.verdicts[email].why(desk.case),
  }
}

// Returns false if she thinks better of it.
fn remove(take ids: List<Text>) -> Bool {
  question = "Remove {ids.size.with_noun("email", "emails")} from this browser?"
  if not await dialog.confirm(question, accept: "Remove", is_destructive: true) { return false }
  for id in ids { own_pile.remove(id) }

  true
}
