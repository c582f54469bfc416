import json
import ./account { rebuild }
import ./ranks { RankChange }
import ./records { Records }
import ./samples { ab, ana, contract, day, minimum, rank }
import ./statement { render }

fn pointed_out(records: Records) -> List<Text> {
  found = rebuild(records).unmatched_ranks
  (found.minimums + found.contracts).map(each => "{each.name}: {each.rank}")
}

test "a minimum for a rank that's spelled another way is pointed out, and changes no figure" {
  var records = ana()
  var union = Minimum { ..records.minimums[0], name: "Union", rank: rank("A.B.") }
  union.terms.monthly_wage = 1500
  records.minimums.push(union)
  account = rebuild(records)
  expect account.settlement.owed.total == 1320
  expect json.encode(account)
    .contains(`"unmatched_ranks":{"minimums":[{"name":"Union","rank":"A.B."}],"contracts":[]}`)
  expect render(account).contains(
    "Union  A.B.  this minimum's rank wasn't served, and no version names it\n"
      + "Check the spelling"
  )
}

test "a version whose rank has no minimum is pointed out, and changes no figure" {
  var records = ana()
  records.contracts[0].rank = rank("Able Seaman")
  account = rebuild(records)
  expect account.settlement.owed.total == 1320
  expect json.encode(account).contains(
    `"unmatched_ranks":{"minimums":[],"contracts":[{"name":"Contract","rank":"Able Seaman"}]}`
  )
  expect render(account)
    .contains("Contract  Able Seaman  this version's rank has no minimum\nCheck the spelling")
}

test "nothing is pointed out if the ranks read the same" {
  var records = ana()
  records.contracts[0].rank = rank(each("AB", " a\u{200B}b"))
  expect pointed_out(records).is_empty()
  expect not render(rebuild(records)).contains(each("RANKS", "spelling"))
}

test "a minimum is matched by a rank that was served on any day" {
  var records = Records { ..ana(), contracts: [] }
  records.minimums += [minimum("Bosun", 1500), minimum("Cook", 1500)]
  records.service.rank_changes = [RankChange { from: day("2026-01-31"), rank: rank("bosun") }]
  expect pointed_out(records) == ["Cook scale: Cook"]

  records.service.rank_changes[0].from = day("2026-01-01")
  expect pointed_out(records) == ["ILO: AB", "Cook scale: Cook"]
}

test "versions and minimums match whatever their dates" {
  var records = ana()
  year = each(2027, 2024)
  other = contract("Other", from: "{year}-01-01", until: "{year}-06-30", post: ab(1200))
  records.contracts.push(Contract { ..other, rank: rank("Bosun") })
  expect pointed_out(records) == ["Other: Bosun"]

  records.minimums.push(minimum("Bosun", 1500, "2030-01-01"))
  expect pointed_out(records).is_empty()
}
