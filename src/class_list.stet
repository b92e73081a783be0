// What importing a class list would do. `listing.add` then does it.
import server/backend { User }
import server/members { Members }
import ../share/matching { match_key }
import ./access
import ./listing { NewStudent }
import ./spreadsheet { Findings, Spreadsheet }
import ./state { State, UserName, database }

// `already_there` has their addresses.
pub data ListPreview { to_add: List<NewStudent>, already_there: List<Text>, review: Findings }

export query preview(user: User, class_id: Text, text: Text) -> ListPreview {
  preview_in(database.state(), database.members(), user, class_id, text)
}

pub fn preview_in(
  db: State,
  accounts: Members,
  user: User,
  class_id: Str,
  text: Str,
) -> ListPreview {
  _ = access.taught_class(db, user, class_id)
  var sheet = Spreadsheet.read(text)
  name_column = sheet.needed_column("Name")
  var to_add = List<NewStudent>(), already_there = List<Text>()
  for row in copy sheet.rows {
    // A row with no address still has its name checked, so that all its problems show at once.
    if row.address is some(address) {
      standing = listing.standing(db, accounts, user, class_id, address)
      if standing is :on_roster {
        already_there.push(address)
        continue
      }

      if listing.refusal(standing) is some(reason) {
        sheet.leave_out(row.number, address, reason)
        continue
      }
    }

    column = name_column else continue
    name = UserName.of(row.cell(column)) else {
      sheet.add_problem(row.number, "It needs a name of up to 100 characters.")
      continue
    }

    if row.address is some(email) { to_add.push(NewStudent { name, email }) }
  }

  ListPreview { to_add, already_there, review: sheet.findings(it => match_key(it) == "name") }
}
