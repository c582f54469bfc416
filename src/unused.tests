// The owner's cases on versions that govern no day, and the edges around them.
import json
import ./account { Account }
import ./samples { ab, anas_contract, contract, until_may }
import ./statement { render }

fn raise(signed: Str) -> Contract {
  contract("Raise", from: "2026-03-01", until: "2026-09-30", signed: signed, post: ab(1500))
}

test "a raise that governs isn't listed" {
  account = until_may(:resigned, [raise("2026-02-20")])
  expect account.settlement.owed.total == 7590
  expect json.encode(account).contains(`"unused_contracts":[]`)
  expect not render(account).contains("NO DAY")
}

test "a raise that's lost to a slip or a reissue is listed, straight after the terms" {
  reissue = contract(
    "Reissue",
    from: "2026-01-01",
    until: "2026-09-30",
    signed: "2026-02-25",
    post: ab(1200),
  )
  versions = each<List<Contract>>([raise("2025-02-20")], [raise("2026-02-20"), reissue])
  signed = versions[0].signed
  account = until_may(:resigned, versions)
  expect account.settlement.owed.total == 6600
  expect json.encode(account).contains(
    `"unused_contracts":[{"name":"Raise","signed":"`
      + "{signed}"
      + `","from":"2026-03-01","until":"2026-09-30"}]`
  )

  sections = render(account).split_text("\n\n").list()
  expect sections[1].starts_with("TERMS\n")
  expect sections[2] == """
    VERSIONS THAT GOVERN NO DAY
    Name   Signed      From        Until
    Raise  {signed}  2026-03-01  2026-09-30
    Check these dates if the version belongs to this voyage.
    """
}

test "a version is listed by itself, and not by its name" {
  namesake = Contract { ..raise("2025-02-20"), name: "Contract" }
  expect until_may(:resigned, [namesake, anas_contract(), namesake]).unused_contracts
      .map(each => each.signed)
    == [namesake.signed, namesake.signed]
}

test "an extension is listed just if it starts after the last day" {
  (from, count) = each(("2026-05-31", 0), ("2026-06-01", 1))
  expect until_may(:resigned, [
    contract("Extension", from: from, until: "2026-09-30", signed: "2026-05-01", post: ab(1200)),
  ]).unused_contracts.size == count
}

test "an unused version's name can't add a line to the statement" {
  forged = "x\nStill owed"
  statement = render(until_may(:resigned, [Contract { ..raise("2025-02-20"), name: forged }]))
  expect statement.contains("NO DAY") and not statement.contains(forged)
}

test "an account that was written without the list still reads" {
  account = until_may(:resigned, [])
  written = json.encode(account).replace(`"unused_contracts":[],`, "")
  expect not written.contains("unused") and json.decode_strict<Account>(written) == account
}
