// The owner's cases on versions that govern no day, and the edges around them.
import json
import ./account { Account, rebuild }
import ./samples { ana_under, first_paper, paper }
import ./statement { render }

fn until_may(versions: [Contract]) -> Account {
  rebuild(ana_under([first_paper()] + versions, "2026-05-31", :resigned))
}

fn raise(signed: Str) -> Contract { paper("Raise", signed, "2026-03-01", 1500) }

test "a raise that governs isn't listed" {
  account = until_may([raise("2026-02-20")])
  expect account.settlement.owed.total == 7590
  expect json.encode(account).contains(`"unused_contracts":[]`)
  expect not render(account).contains("NO DAY")
}

test "a raise that's lost to a slip or a reissue is listed, straight after the terms" {
  reissue = paper("Reissue", "2026-02-25", "2026-01-01")
  versions = each<List<Contract>>([raise("2025-02-20")], [raise("2026-02-20"), reissue])
  signed = versions[0].signed
  account = until_may(versions)
  expect account.settlement.owed.total == 6600
  expect json.encode(account).contains(
    `"unused_contracts":[{"name":"Raise","signed":"`
      + "{signed}"
      + `","from":"2026-03-01","until":"2026-09-30"}]`
  )

  sections = render(account).split_text("\n\n").list()
  expect sections[1].starts_with("TERMS\n")
  expect sections[2] == """
    VERSIONS THAT GOVERN NO DAY
    Name   Signed      From        Until
    Raise  {signed}  2026-03-01  2026-09-30
    Check these dates if the version belongs to this voyage.
    """
}
